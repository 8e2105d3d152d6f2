// Finds the safe plan that follows the instructions, and carries the most weight of each priority
// in turn.
part proofs/search

import ./anneal
import ./causes { Cause }
import ./centering
import ./draft { Draft, Proposal, is_progress }
import ./exhaustive
import ./plan { Plan, placements_of }
import ./polish
import ./proofs/loading { is_allowed, total }
import ./proofs/ranking { is_better, wrongs_nobody }
import ./trip { Trip }

pub type Outcome {
  pub readonly trip: Trip,
  pub readonly plan: Plan?,
  pub readonly is_final: Bool,  // no safe plan is better, or if there's no plan, none exists
  pub readonly causes: List<Cause> = [],  // of having no plan
}
  claim if @plan is some(plan) { plan.trip == @trip }
  claim if @is_final { is_best(@trip, @plan) }

  // However short the search, nothing is left that could take a less urgent container's position.
  claim if @plan is some(plan) {
    any places: List<Size?> {
      is_allowed(@trip, places)
        and plan.placements == placements_of(@trip, places)
        and wrongs_nobody(@trip, places)
    }
  }

  // With no instructions, the best plan is the heaviest.
  claim if @is_final and not @trip.has_instructions() and @plan is some(plan) { is_heaviest(plan) }

// Whether no safe loading that follows the instructions is better than the plan, or if there's no
// plan, none exists.
pub spec fn is_best(trip: Trip, plan: Plan?) -> Bool {
  every places: List<Size?> {
    if is_allowed(trip, places) {
      plan is some(found) and not is_better(placements_of(trip, places), found.placements)
    }
  }
}

// Whether no safe loading has more cargo, whatever the instructions.
pub spec fn is_heaviest(plan: Plan) -> Bool {
  every places: List<Size?> {
    if loading.is_safe_loading(plan.trip, places) {
      total(plan.trip, places, :kg) <= plan.placements.sum(placed => placed.container.weight_kg)
    }
  }
}

// How much work the search may do. It's counted in steps and not in time, so that the same files
// always give the same plan.
pub data Budget { rounds: Size, steps_per_round: Int, exhaustive_steps: Int }

pub fn Budget.for_effort(effort: Int) -> Budget {
  Budget { rounds: 12 * effort, steps_per_round: 1_000_000, exhaustive_steps: 20_000_000 * effort }
}

pub fn find_plan(trip: Trip, budget: Budget) -> Outcome {
  claim result.trip == trip

  if trip.is_small() { plan_small(trip, budget) } else { plan_large(trip, budget) }
}

// The first exhaustive search gets the whole budget. It needs at most 12 million steps, so effort
// can't change the plan, and only a test's budget is too short to settle it.
fn plan_small(trip: Trip, budget: Budget) -> Outcome {
  claim result.trip == trip

  (best, is_final) = find_loading(trip, budget, first_steps: budget.exhaustive_steps)
  proposal = best else return without_plan(trip, is_final)
  if not is_final { return with_plan(trip, proposal.places, is_final) }
  places = centering.best_balanced(trip, proposal)
  proof ranking.worthiest_wrongs_nobody(trip, places)
  with_plan(trip, places, is_final)
}

// The first exhaustive search is brief, since what annealing finds lets the second skip far more.
fn plan_large(trip: Trip, budget: Budget) -> Outcome {
  claim result.trip == trip

  (best, is_final) = find_loading(trip, budget, first_steps: budget.exhaustive_steps / 100)
  proposal = best else return without_plan(trip, is_final)
  with_plan(trip, proposal.places, is_final)
}

// Returns the best loading that it finds, and whether a better one is ruled out. It searches
// exhaustively for `first_steps`, and if that doesn't finish, anneals and then tries again.
fn find_loading(trip: Trip, budget: Budget, first_steps: Int) -> (Proposal?, Bool) {
  claim if result.0 is some(found) {
    found.score.worth() == total(trip, found.places, :worth)
      and is_sound(trip, found.places, result.1)
  } else if result.1 {
    is_best(trip, none)
  }

  var draft = Draft.new(trip), best: Proposal? = none
  var has_finished = exhaustive.search(edit draft, edit best, first_steps)
  if not has_finished {
    for round in 0..budget.rounds {
      invariant draft.trip == trip and is_progress(trip, none, best)

      anneal.search(edit draft, edit best, round, budget.steps_per_round)
    }

    has_finished = exhaustive.search(edit draft, edit best, budget.exhaustive_steps)
  }

  polish.improve(edit draft, edit best)
  is_final = has_finished or best?.score == draft.top_score
  (best, is_final)
}

fn with_plan(trip: Trip, places: [Size?], is_final: Bool) -> Outcome {
  proved require is_sound(trip, places, is_final)
  claim result.trip == trip

  plan = Plan.checked(trip, places) else panic("the search proposed an unsafe loading")
  proof {
    if is_final { worthiest_is_best(plan, places) }
  }

  Outcome { trip, plan, is_final }
}

fn without_plan(trip: Trip, is_final: Bool) -> Outcome {
  proved require if is_final { is_best(trip, none) }

  Outcome { trip, plan: none, is_final, causes: causes.of_no_plan(trip) }
}
