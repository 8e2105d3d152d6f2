// Finds the safe plan that follows the instructions, and carries the most weight of each priority
// in turn.
import ./anneal
import ./centering
import ./draft { Draft, Proposal, is_progress }
import ./exhaustive
import ./proofs/loading { is_allowed, total }
import ./plan { Plan, placements_of }
import ./polish
import ./proofs/ranking { is_better, wrongs_nobody }
import ./trip { Trip }

// `is_final` says that no safe plan is better, or if there's no plan, that none exists.
pub type Outcome { pub readonly trip: Trip, pub readonly plan: Plan?, pub readonly is_final: Bool }
  claim if @plan is some(plan) { plan.trip == @trip }
  claim if @is_final { is_best(@trip, @plan) }

  // However short the search, nothing is left that could take a less urgent container's position.
  claim if @plan is some(plan) {
    any places: List<Size?> {
      is_allowed(@trip, places)
        and plan.placements == placements_of(@trip, places)
        and wrongs_nobody(@trip, places)
    }
  }

  // With no instructions, the best plan is the heaviest.
  claim if @is_final and not @trip.has_instructions() and @plan is some(plan) { is_heaviest(plan) }

// Whether no safe loading that follows the instructions is better than the plan, or if there's no
// plan, none exists.
pub spec fn is_best(trip: Trip, plan: Plan?) -> Bool {
  every places: List<Size?> {
    if is_allowed(trip, places) {
      plan is some(found) and not is_better(placements_of(trip, places), found.placements)
    }
  }
}

// Whether no safe loading has more cargo, whatever the instructions.
pub spec fn is_heaviest(plan: Plan) -> Bool {
  every places: List<Size?> {
    if loading.is_safe_loading(plan.trip, places) {
      total(plan.trip, places, :kg) <= plan.placements.sum(placed => placed.container.weight_kg)
    }
  }
}

// How much work the search may do. It's counted in steps and not in time, so that the same files
// always give the same plan.
pub data Budget { rounds: Size, steps_per_round: Int, exhaustive_steps: Int }

pub fn Budget.for_effort(effort: Int) -> Budget {
  Budget { rounds: 12 * effort, steps_per_round: 1_000_000, exhaustive_steps: 20_000_000 * effort }
}

pub fn find_plan(trip: Trip, budget: Budget) -> Outcome {
  claim result.trip == trip

  var draft = Draft.new(trip), best: Proposal? = none

  // A small flight is settled at once, in at most 12 million steps, so effort can't change its
  // plan. For a larger one, what annealing finds lets the second exhaustive search skip far more.
  first_steps = if trip.is_small() {
    budget.exhaustive_steps
  } else {
    budget.exhaustive_steps / 100
  }

  var is_final = exhaustive.search(edit draft, edit best, first_steps)
  if not is_final {
    for round in 0..budget.rounds {
      invariant draft.trip == trip and is_progress(trip, none, best)

      anneal.search(edit draft, edit best, round, budget.steps_per_round)
    }

    is_final = exhaustive.search(edit draft, edit best, budget.exhaustive_steps)
  }

  polish.improve(edit draft, edit best)
  proposal = best else return Outcome { trip, plan: none, is_final }
  places = if is_final and trip.is_small() {
    centering.best_balanced(trip, proposal)
  } else {
    proposal.places
  }

  plan = Plan.checked(trip, places) else panic("the search proposed an unsafe loading")
  prove proposal.score.worth() == total(trip, places, :worth)
  proof {
    if is_final { ranking.worthiest_wrongs_nobody(trip, places) }
  }

  prove every rival: List<Size?> {
    if is_allowed(trip, rival) and is_better(placements_of(trip, rival), plan.placements) {
      total(trip, rival, :worth) > proposal.score.worth()
    }
  } by {
    ranking.better_is_worthier(trip, rival, places)
  }

  prove if not trip.has_instructions()
      and loading.nothing_beats(trip, :worth, proposal.score.worth()) {
    is_heaviest(plan)
  } by {
    worthiest_is_heaviest(plan, places)
  }

  Outcome { trip, plan, is_final: is_final or proposal.score == draft.top_score }
}

proof fn worthiest_is_heaviest(plan: Plan, places: [Size?]) {
  require not plan.trip.has_instructions(), plan.placements == placements_of(plan.trip, places)
  require loading.nothing_beats(plan.trip, :worth, total(plan.trip, places, :worth))
  claim is_heaviest(plan)

  spec trip = plan.trip
  prove every rival: List<Size?> {
    if loading.is_safe_loading(trip, rival) { total(trip, rival, :kg) <= total(trip, places, :kg) }
  } by {
    ranking.plain_is_allowed(trip, rival)
    ranking.plain_worth(trip, rival)
    ranking.plain_worth(trip, places)
  }

  prove total(trip, places, :kg) == plan.placements.sum(placed => placed.container.weight_kg)
}
