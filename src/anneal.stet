// Finds good loadings of a large aircraft by simulated annealing: it makes random changes, keeps
// those that help, and keeps fewer and fewer of those that don't. Floats only steer the search
// here. Whether a loading is safe is decided exactly.
//
// No one cost can put a kilogram of one rank above tonnes of the next, so a round pursues each rank
// in turn.
import random
import ./draft { Draft, Proposal, is_progress }
import ./goal { Goal }
import ./score { Rank, Score, fixed_rank, must_fly_rank }
import ./tactics { Tactics }

// One round's work on one goal.
type Pursuit {
  goal: Goal,
  tactics: Tactics,
  rng: random.Rng,
  steps: Int,
  lever_mm: F64,  // turns a moment that's out of balance into kilograms over a limit
  movable: List<Size>,  // the containers that a step chooses among
  moved: List<(Size, Size?)> = [],  // each container that this step has lifted, and where it was
}

// What's left of a round's heat at its end. That's too cold to give up a whole container of the
// goal's, but still lets containers of nearly the same weight take each other's places.
const last_heat_share = 0.015

// One step in this many only unloads. That's how a draft sheds weight, but it loses cargo and is
// nearly always refused, so it's rare.
const unload_odds = 16

// Where the tactics allow exchanges, one move in this many is one. An exchange keeps a load packed
// as it is, so most moves are left to find other ways to pack it.
const exchange_odds = 4

// How many other containers a step offers the room that's left.
const refill_tries = [0, 0, 0, 0, 1, 1, 4, 16]

// Worse than any loading whose weight is inside the envelope.
const unflyable_cost = 1e12

// What it costs to be a kilogram short of what's owed. That's far more than breaking a limit does.
const shortfall_cost = 1e4

// Runs one round from an empty draft, and leaves it empty. The same number gives the same round.
pub fn search(edit draft: Draft, edit best: Proposal?, round_number: Size, steps: Int) {
  require draft.cargo_kg == 0
  claim draft.trip == old draft.trip and is_progress(draft.trip, old best, best)

  if draft.max_cargo_kg <= 0 { return }

  // Nothing else counts until all that must fly is safely aboard.
  if best is none and draft.has_required_cargo() {
    goal = Goal.new(draft, draft.least_score, must_fly_rank)
    pursue(edit draft, edit best, goal, round_number, steps)
    if best is none { return }
  }

  var ranks = draft.loadable()
    .map(container => draft.rank(container))
    .filter(rank => rank > must_fly_rank)
    .sorted()
  ranks.dedup()

  // However many priorities have cargo left, they share about twice the steps that one would have.
  unmet_count = ranks.count(rank => unmet_goal(draft, best, rank) is not none)
  for rank in ranks {
    goal = unmet_goal(draft, best, rank) else continue
    pursue(edit draft, edit best, goal, round_number, 2 * steps / (unmet_count + 1))
  }
}

fn unmet_goal(draft: Draft, best: Proposal?, rank: Rank) -> Goal? {
  so_far = best?.score else Score {}
  goal = Goal.new(draft, so_far, rank)
  if goal.is_met(so_far) { none } else { goal }
}

// Anneals toward one goal, and leaves the draft empty.
fn pursue(edit draft: Draft, edit best: Proposal?, goal: Goal, round_number: Size, max_steps: Int) {
  claim draft.trip == old draft.trip and is_progress(draft.trip, old best, best)

  tactics = Tactics.for_round(round_number, draft, goal)
  if best is some(found) {
    draft.put_all(places_before(goal.rank, draft, found))
  } else if tactics.skips_fixed {
    put_fixed(edit draft)
  }

  var pursuit = Pursuit.new(draft, goal, tactics, random.new(round_number), max_steps)
  pursuit.run(edit draft, edit best)
  for container in draft.loadable() { draft.lift(container) }
}

// The same loading, with only the containers of earlier ranks than this.
fn places_before(rank: Rank, draft: Draft, found: Proposal) -> List<Size?> {
  List.filled_by(found.places.size, container => {
    if draft.rank(container) < rank { found.places[container] } else { none }
  })
}

// Leaves off a fixed container if an earlier one is in its way.
fn put_fixed(edit draft: Draft) {
  for container in draft.loadable() {
    position = draft.choices[container][0]
    if draft.rank(container) == fixed_rank and draft.is_free(position) {
      draft.put(container, position)
    }
  }
}

// If fixed containers are skipped, their share of the steps is saved.
fn Pursuit.new(
  draft: Draft,
  goal: Goal,
  tactics: Tactics,
  take rng: random.Rng,
  max_steps: Int,
) -> Pursuit {
  loadable = draft.loadable()
  chosen =
    loadable.filter(container => not (tactics.skips_fixed and draft.rank(container) == fixed_rank))
  Pursuit {
    goal,
    tactics,
    rng,
    steps: max_steps * chosen.size / loadable.size,
    lever_mm: lever_mm(draft),
    movable: goal.movable(draft, chosen),
  }
}

// About how far a container can be moved to correct the balance.
fn lever_mm(draft: Draft) -> F64 {
  empty_cg_mm = draft.trip.empty.cg_mm
  positions = draft.trip.positions
  max(
    F64(positions.sum(position => (position.arm_mm - empty_cg_mm).abs())) / F64(positions.size),
    1.0,
  )
}

// Changes the draft until the goal is met or the steps run out, and offers each change that's kept.
fn Pursuit.run(edit self, edit draft: Draft, edit best: Proposal?) {
  claim draft.trip == old draft.trip and is_progress(draft.trip, old best, best)

  (first_temperature, cooling) = @cooling_schedule(draft)
  owed_kg = @goal.owed_kg()
  if @tactics.insists { @goal.insist_on_beating(best?.score else Score {}) }
  var temperature = first_temperature, cost = @cost(edit draft)
  for step in 0..@steps {
    temperature *= cooling
    luck = 1.0 - @rng.float()
    @change(edit draft)
    if draft.cargo_kg <= @reach_kg(draft, best, owed_kg, step)
        and @cost_within(edit draft, cost, temperature, luck) is some(new_cost) {
      cost = new_cost
      if not draft.offer(edit best) { continue }
      if @goal.is_met(draft.score) { return }
      if @tactics.insists {
        @goal.insist_on_beating(draft.score)
        cost = @cost(edit draft)
      }
    } else {
      draft.restore(@moved)
    }
  }
}

// Returns the first temperature, and what each step multiplies it by. It starts hot enough to move
// any cargo, and ends cold enough for the goal's to count.
fn Pursuit.cooling_schedule(self, draft: Draft) -> (F64, F64) {
  loadable = draft.loadable()
  hot_kg =
    max(@goal.average_kg, loadable.sum(container => draft.weight_kg(container)) / loadable.size)
  whole_fall = last_heat_share * (F64(@goal.average_kg) / F64(hot_kg))
  (F64(hot_kg) * @tactics.heat, whole_fall.pow(1.0 / F64(@steps)))
}

// The most cargo that this step may try.
fn Pursuit.reach_kg(self, draft: Draft, best: Proposal?, owed_kg: Int, step: Int) -> Int {
  best_kg = owed_kg + (best?.score.kg_by_rank[@goal.rank] else 0)
  room_kg = draft.max_cargo_kg - best_kg
  gain_kg = match @tactics.reach {
    :unlimited => room_kg
    :near_best if best is not none => @goal.average_kg
    :near_best | :rising => @goal.heaviest_kg + room_kg * step / @steps
  }

  best_kg + min(gain_kg, room_kg)
}

fn Pursuit.cost(self, edit draft: Draft) -> F64 {
  slack = draft.slack() else return unflyable_cost - F64(draft.cargo_kg)
  @weight_cost(draft) + @tactics.penalty * F64(max(-slack, 0)) / @lever_mm
}

fn Pursuit.weight_cost(self, draft: Draft) -> F64 {
  @tactics.penalty * F64(draft.overload_kg)
    - F64(draft.score.kg_by_rank[@goal.rank])
    + shortfall_cost * F64(@goal.shortfall_kg(draft.score))
    + @tactics.ballast_cost * F64(@goal.ballast_kg(draft.score))
}

// Returns the draft's cost, if the change is to be kept. Most are refused on weight alone, which
// saves working out their balance.
fn Pursuit.cost_within(
  self,
  edit draft: Draft,
  old_cost: F64,
  temperature: F64,
  luck: F64,
) -> F64? {
  if is_too_costly(@weight_cost(draft), old_cost, temperature, luck) { return none }
  cost = @cost(edit draft)
  if is_too_costly(cost, old_cost, temperature, luck) { none } else { cost }
}

// The last test decides. The others only save its logarithm, which is between 0 and -1 / `luck`.
fn is_too_costly(cost: F64, old_cost: F64, temperature: F64, luck: F64) -> Bool {
  cost > old_cost
    and (cost > old_cost + temperature / luck or cost > old_cost - temperature * luck.ln())
}

// Unloads a container, or puts one somewhere and finds room for those that were in its way.
fn Pursuit.change(edit self, edit draft: Draft) {
  @moved.clear()
  container = @movable[@rng.below(@movable.size)]
  old_place = draft.places[container]
  @lift(edit draft, container)
  if @rng.below(unload_odds) != 0 {
    position = draft.choices[container][@rng.below(draft.choices[container].size)]
    while draft.blocker_of(position) is some(blocker) { @lift(edit draft, blocker) }
    draft.put(container, position)

    // In an exchange, they get the room that it left. Sent anywhere, they'd spoil a packed load.
    vacated = if @tactics.exchanges and @rng.below(exchange_odds) == 0 { old_place } else { none }
    for i in 1..@moved.size {
      displaced = @moved[i].0
      if vacated is some(place) and draft.room_at(displaced, place) is some(room) {
        draft.put(displaced, room)
      } else {
        @put_anywhere(edit draft, displaced)
      }
    }
  }

  // Others may be able to use the room that was made. A pallet can leave room for several.
  for _ in 0..refill_tries[@rng.below(refill_tries.size)] {
    other = @movable[@rng.below(@movable.size)]
    if draft.places[other] is none {
      @lift(edit draft, other)
      @put_anywhere(edit draft, other)
    }
  }
}

fn Pursuit.lift(edit self, edit draft: Draft, container: Size) {
  if not @moved.any(((earlier, _)) => earlier == container) {
    @moved.push((container, draft.places[container]))
  }

  draft.lift(container)
}

// Leaves the container off if none of its choices is free.
fn Pursuit.put_anywhere(edit self, edit draft: Draft, container: Size) {
  choices = draft.choices[container]
  start = @rng.below(choices.size)
  position = choices[start..].first_where(choice => draft.is_free(choice))
    else choices[..start].first_where(choice => draft.is_free(choice))
    else return
  draft.put(container, position)
}
