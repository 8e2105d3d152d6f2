// What each round of annealing does in its own way. No one setting suits every flight, so the
// rounds take turns. Changing any figure here changes the plans that large flights get.
import ./draft { Draft }
import ./goal { Goal }

// How one round goes after one goal.
pub data Tactics {
  penalty: F64,       // what a kilogram over a limit costs, in kilograms of cargo
  heat: F64,          // the first temperature, as a share of an average container's weight
  ballast_cost: F64,  // what a kilogram of a later rank than the goal's costs
  insists: Bool,      // whether it's costly to have no more than the best loading has
  reach: Reach,
  skips_fixed: Bool = false,  // whether fixed containers start aboard, and get no steps
  exchanges: Bool = false,    // whether a container that's in the way may get the mover's old place
}

// How heavy a loading a round may try. Where balance limits the load, a much heavier one that's
// only just unsafe can cost less than any safe one, and a round that can reach it never comes back.
pub type Reach =
  | unlimited
  | rising     // from the heaviest container more than the best loading, to any weight by the end
  | near_best  // an average container more than the best loading, or `rising` until there is one

// A row for each round. With more effort, they start again from the top.
//
// Some flights need to pass through unsafe loadings freely, and others need to be kept from them,
// so the penalty and the heat vary. If ballast were free, it would stay in the way of the cargo
// that's sought. But then cargo that needs a lot of it doesn't pay, so some rounds insist on more.
table Turn | penalty: F64 | heat: F64 | ballast_cost: F64 | insists: Bool | reach: Reach
    | frees_ballast: Bool {
  first    | 1.5  | 0.3  | 0.5 | false | :unlimited | true
  second   | 4.0  | 0.12 | 0.1 | true  | :unlimited | true
  third    | 12.0 | 0.3  | 1.0 | false | :unlimited | false
  fourth   | 1.5  | 0.12 | 0.5 | true  | :unlimited | false
  fifth    | 4.0  | 0.3  | 0.5 | false | :rising    | true
  sixth    | 12.0 | 0.12 | 0.1 | true  | :rising    | true
  seventh  | 1.5  | 0.3  | 1.0 | false | :rising    | false
  eighth   | 4.0  | 0.12 | 0.5 | true  | :rising    | false
  ninth    | 12.0 | 0.3  | 0.5 | false | :near_best | true
  tenth    | 1.5  | 0.12 | 0.1 | true  | :near_best | true
  eleventh | 4.0  | 0.3  | 1.0 | false | :near_best | false
  twelfth  | 12.0 | 0.12 | 0.5 | true  | :near_best | false
}

// Rounds are numbered from 0.
pub fn Tactics.for_round(round_number: Size, draft: Draft, goal: Goal) -> Tactics {
  turn = Turn.all[round_number % Turn.all.size]
  broad = Tactics {
    penalty: turn.penalty,
    heat: turn.heat,
    ballast_cost: turn.ballast_cost,
    insists: turn.insists and goal.has_ballast and not goal.is_first_plan(),
    reach: turn.reach,
  }

  if round_number == 0 or not draft.has_required_cargo() { return broad }

  // Cargo that can't be left may be safe only with nearly all the rest as ballast, packed toward
  // one end. So if the first round doesn't settle such a flight, the others look closely, and some
  // take any amount of ballast to get a plan at all.
  close = Tactics { ..broad, skips_fixed: true, exchanges: true }
  if turn.frees_ballast and goal.is_first_plan() {
    Tactics { ..close, ballast_cost: 0.0, reach: :unlimited }
  } else {
    close
  }
}
