// Finds good loadings of a large aircraft by simulated annealing: it makes random changes, keeps
// those that help, and keeps fewer and fewer of those that don't. Floats only steer the search
// here. Whether a loading is safe is decided exactly.
//
// No one cost can put a kilogram of one rank above tonnes of the next, so a round pursues each rank
// in turn.
import random
import ./draft { Draft, Proposal, is_progress }
import ./goal { Goal }
import ./score { Rank, Score, fixed_rank, must_fly_rank }
import ./tactics { Tactics }

type Round {
  goal: Goal,
  tactics: Tactics,
  rng: random.Rng,
  lever_mm: F64,  // turns a moment that's out of balance into kilograms over a limit
  movable: List<Size>,  // the containers that a step chooses among
  moved: List<(Size, Size?)> = [],  // each container that this step has lifted, and where it was
}

// How many other containers a step offers the room that's left.
const refill_tries = [0, 0, 0, 0, 1, 1, 4, 16]

// Worse than any loading whose weight is inside the envelope.
const unflyable_cost = 1e12

// What it costs to be a kilogram short of what's owed. That's far more than breaking a limit does.
const shortfall_cost = 1e4

// Runs one round from an empty draft, and leaves it empty. The same number gives the same round.
pub fn search(edit draft: Draft, edit best: Proposal?, round_number: Size, steps: Int) {
  require draft.cargo_kg == 0
  claim draft.trip == old draft.trip and is_progress(draft.trip, old best, best)

  if draft.max_cargo_kg <= 0 { return }

  // Nothing else counts until all that must fly is safely aboard.
  if best is none and draft.has_required_cargo() {
    goal = Goal.new(draft, draft.least_score, must_fly_rank)
    pursue(edit draft, edit best, goal, round_number, steps)
    if best is none { return }
  }

  var ranks = draft.loadable()
    .map(container => draft.rank(container))
    .filter(rank => rank > must_fly_rank)
    .sorted()
  ranks.dedup()

  // However many priorities have cargo left, they share about twice the steps that one would have.
  unmet_count = ranks.count(rank => unmet_goal(draft, best, rank) is not none)
  for rank in ranks {
    goal = unmet_goal(draft, best, rank) else continue
    pursue(edit draft, edit best, goal, round_number, 2 * steps / (unmet_count + 1))
  }
}

fn unmet_goal(draft: Draft, best: Proposal?, rank: Rank) -> Goal? {
  so_far = best?.score else Score {}
  goal = Goal.new(draft, so_far, rank)
  if goal.is_met(so_far) { none } else { goal }
}

// Starts from what the best loading has of earlier ranks, and leaves the draft empty.
fn pursue(edit draft: Draft, edit best: Proposal?, goal: Goal, round_number: Size, max_steps: Int) {
  claim draft.trip == old draft.trip and is_progress(draft.trip, old best, best)

  tactics = Tactics.for_round(round_number, draft, goal)
  if best is some(found) {
    draft.put_all(places_before(goal.rank, draft, found))
  } else if tactics.skips_fixed {
    for container in draft.loadable() {
      position = draft.choices[container][0]
      if draft.rank(container) == fixed_rank and draft.is_free(position) {
        draft.put(container, position)
      }
    }
  }

  // A close round saves the steps that would have gone to fixed containers.
  loadable = draft.loadable()
  stirred =
    loadable.filter(container => not tactics.skips_fixed or draft.rank(container) != fixed_rank)
  steps = max_steps * stirred.size / loadable.size

  var round = Round {
    goal,
    rng: random.new(round_number),
    tactics,
    lever_mm: lever_mm(draft),
    movable: goal.movable(draft, stirred),
  }

  (owed_kg, average_kg) = (goal.owed_kg(), goal.average_kg)

  // It starts hot enough to move any cargo, and ends cold enough for the goal's to count.
  hot_kg = max(average_kg, loadable.sum(container => draft.weight_kg(container)) / loadable.size)
  var temperature = F64(hot_kg) * tactics.heat
  cooling = (0.015 * (F64(average_kg) / F64(hot_kg))).pow(1.0 / F64(steps))
  if tactics.insists { round.goal.insist_on_beating(best?.score else Score {}) }
  var cost = round.cost(edit draft)
  for step in 0..steps {
    best_kg = owed_kg + (best?.score.kg_by_rank[goal.rank] else 0)
    room_kg = draft.max_cargo_kg - best_kg
    gain_kg = match tactics.reach {
      :unlimited => room_kg
      :near_best if best is not none => average_kg
      :near_best | :rising => goal.heaviest_kg + room_kg * step / steps
    }

    max_kg = best_kg + min(gain_kg, room_kg)
    temperature *= cooling
    luck = 1.0 - round.rng.float()
    round.change(edit draft)
    if draft.cargo_kg <= max_kg
        and round.cost_within(edit draft, cost, temperature, luck) is some(new_cost) {
      cost = new_cost
      if not draft.offer(edit best) { continue }
      if goal.is_met(draft.score) { break }
      if tactics.insists {
        round.goal.insist_on_beating(draft.score)
        cost = round.cost(edit draft)
      }
    } else {
      draft.restore(round.moved)
    }
  }

  for container in loadable { draft.lift(container) }
}

// The same loading, with only the containers of earlier ranks than this.
fn places_before(rank: Rank, draft: Draft, found: Proposal) -> List<Size?> {
  List.filled_by(found.places.size, container => {
    if draft.rank(container) < rank { found.places[container] } else { none }
  })
}

// About how far a container can be moved to correct the balance.
fn lever_mm(draft: Draft) -> F64 {
  empty_cg_mm = draft.trip.empty.cg_mm
  positions = draft.trip.positions
  max(
    F64(positions.sum(position => (position.arm_mm - empty_cg_mm).abs())) / F64(positions.size),
    1.0,
  )
}

fn Round.cost(self, edit draft: Draft) -> F64 {
  slack = draft.slack() else return unflyable_cost - F64(draft.cargo_kg)
  @weight_cost(draft) + @tactics.penalty * F64(max(-slack, 0)) / @lever_mm
}

fn Round.weight_cost(self, draft: Draft) -> F64 {
  @tactics.penalty * F64(draft.overload_kg)
    - F64(draft.score.kg_by_rank[@goal.rank])
    + shortfall_cost * F64(@goal.shortfall_kg(draft.score))
    + @tactics.ballast_cost * F64(@goal.ballast_kg(draft.score))
}

// Returns the draft's cost, if the change is to be kept. Most are refused on weight alone, which
// saves working out their balance.
fn Round.cost_within(self, edit draft: Draft, old_cost: F64, temperature: F64, luck: F64) -> F64? {
  if is_too_costly(@weight_cost(draft), old_cost, temperature, luck) { return none }
  cost = @cost(edit draft)
  if is_too_costly(cost, old_cost, temperature, luck) { none } else { cost }
}

// The last test decides. The others only save its logarithm, which is between 0 and -1 / `luck`.
fn is_too_costly(cost: F64, old_cost: F64, temperature: F64, luck: F64) -> Bool {
  cost > old_cost
    and (cost > old_cost + temperature / luck or cost > old_cost - temperature * luck.ln())
}

// Unloads a container, or puts one somewhere and finds room for those that were in its way.
fn Round.change(edit self, edit draft: Draft) {
  @moved.clear()
  container = @movable[@rng.below(@movable.size)]
  old_place = draft.places[container]
  @lift(edit draft, container)
  if @rng.below(16) != 0 {
    position = draft.choices[container][@rng.below(draft.choices[container].size)]
    while draft.blocker_of(position) is some(blocker) { @lift(edit draft, blocker) }
    draft.put(container, position)

    // In an exchange, they get the room that it left. Sent anywhere, they'd spoil a packed load.
    vacated = if @tactics.exchanges and @rng.below(4) == 0 { old_place } else { none }
    for i in 1..@moved.size {
      displaced = @moved[i].0
      if vacated is some(place) and draft.room_at(displaced, place) is some(room) {
        draft.put(displaced, room)
      } else {
        @put_anywhere(edit draft, displaced)
      }
    }
  }

  // Others may be able to use the room that was made. A pallet can leave room for several.
  for _ in 0..refill_tries[@rng.below(refill_tries.size)] {
    other = @movable[@rng.below(@movable.size)]
    if draft.places[other] is none {
      @lift(edit draft, other)
      @put_anywhere(edit draft, other)
    }
  }
}

fn Round.lift(edit self, edit draft: Draft, container: Size) {
  if not @moved.any(((earlier, _)) => earlier == container) {
    @moved.push((container, draft.places[container]))
  }

  draft.lift(container)
}

// Leaves the container off if none of its choices is free.
fn Round.put_anywhere(edit self, edit draft: Draft, container: Size) {
  choices = draft.choices[container]
  start = @rng.below(choices.size)
  position = choices[start..].first_where(choice => draft.is_free(choice))
    else choices[..start].first_where(choice => draft.is_free(choice))
    else return
  draft.put(container, position)
}
