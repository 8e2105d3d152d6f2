// The load sheet that the command prints.
import unicode { Align }
import ./balance { Burn, Load }
import ./margins { Direction, least_safe_fuel_kg, margin_mm, tightest_fuel_kg, weight_margin_kg }
import ./plan { Placement, Plan, cargo_kg, cargo_kg_in, load_of }
import ./proofs/loading
import ./reasons
import ./search { Outcome }
import ./trip { Container, Trip }
import ./units { Kg, Unit }

pub fn for_outcome(outcome: Outcome, unit: Unit) -> Text {
  plan = outcome.plan else return for_no_plan(outcome, unit)
  heading = "Load plan for {plan.trip.flight} on {plan.trip.aircraft}\n"
    + "{summary(plan, unit)} {verdict(outcome)}\n"
    + closed_line(plan.trip)
    + closed_floor_warnings(plan)

  join_sections([
    heading,
    placements(plan, unit),
    left_behind(plan.trip, plan.left_behind, unit, left => reasons.why_left(plan, left, unit)),
    stretches(plan, unit),
    balance(plan.trip.burn, load_of(plan.trip, plan.placements), unit),
  ])
}

// Says whether a better plan might exist.
fn verdict(outcome: Outcome) -> Str {
  // Only these sentences may be printed while one does.
  claim search.is_best(outcome.trip, outcome.plan)
    or result == "Nothing is left behind."
    or result == "More --effort might find a plan that carries more weight."
    or result == "More --effort might find a better plan."
    or result
      == "The search found no loading that keeps the aircraft inside its envelope. More --effort might."
    or result == "The search found no safe plan that follows the instructions. More --effort might."

  claim if result == "No safe plan carries more weight." {
    outcome.plan is some(plan) and search.is_heaviest(plan)
  }

  claim if result == "No loading keeps the aircraft inside its envelope." {
    every places: List<Size?> { not loading.is_safe_loading(outcome.trip, places) }
  }

  claim if result == "No safe plan follows the instructions." { outcome.plan is none }
  claim (result == "Nothing is left behind.")
    == (outcome.plan is some(plan) and plan.left_behind.is_empty())

  if outcome.plan is some(plan) and plan.left_behind.is_empty() { return "Nothing is left behind." }
  search_verdict(outcome.trip.has_instructions(), outcome.plan is not none, outcome.is_final)
}

table search_verdict(has_instructions: Bool, has_plan: Bool, is_final: Bool) -> Str {
  false | true  | true  => "No safe plan carries more weight."
  false | true  | false => "More --effort might find a plan that carries more weight."
  false | false | true  => "No loading keeps the aircraft inside its envelope."
  false | false | false => "The search found no loading that keeps the aircraft inside its envelope. More --effort might."
  true  | true  | true  => "No safe plan follows the instructions better."
  true  | true  | false => "More --effort might find a better plan."
  true  | false | true  => "No safe plan follows the instructions."
  true  | false | false => "The search found no safe plan that follows the instructions. More --effort might."
}

// The title of a sheet with no plan, and its reason for leaving each container.
fn no_plan_words(outcome: Outcome) -> (Str, Str) {
  require outcome.plan is none

  // Only these words may be printed while a plan exists.
  claim search.is_best(outcome.trip, none) or result == ("NO PLAN FOUND", "no plan was found")

  if outcome.is_final {
    ("NO SAFE PLAN", "there is no plan")
  } else {
    ("NO PLAN FOUND", "no plan was found")
  }
}

fn for_no_plan(outcome: Outcome, unit: Unit) -> Text {
  (trip, (title, why)) = (outcome.trip, no_plan_words(outcome))
  var heading = "{title} for {trip.flight} on {trip.aircraft}\n"
  for cause in outcome.causes {
    heading.add(reasons.why_no_plan(cause, unit))
    heading.push('\n')
  }

  heading.add("{verdict(outcome)}\n")
  join_sections([heading, left_behind(trip, trip.containers, unit, _ => why)])
}

fn join_sections(take sections: List<Text>) -> Text {
  sections.retain(section => not section.is_empty())
  sections.join("\n")
}

fn summary(plan: Plan, unit: Unit) -> Text {
  total = plan.trip.containers.size.with_noun("container", "containers")
  cargo = unit.weight_text(cargo_kg(plan.placements))
  "Loaded {plan.placements.size} of {total}, {cargo}."
}

fn closed_line(trip: Trip) -> Text {
  if trip.closed_positions.is_empty() { return "" }
  "Closed positions: {trip.closed_positions.join(", ")}.\n"
}

// A position that overlaps a closed one stays open, but it may have been the floor that's damaged.
fn closed_floor_warnings(plan: Plan) -> Text {
  closed = plan.trip.closed_positions.map(name => plan.trip.position_named(name))
  var text = ""
  for Placement { container, position } in nose_to_tail(plan) {
    for other in closed {
      if position.blocks(other) {
        text.add(
          "WARNING: {container.id} is in {position.name}, which overlaps closed position {other.name}.\n"
        )
      }
    }
  }

  text
}

fn nose_to_tail(plan: Plan) -> List<Placement> {
  plan.placements.sorted_by(placed => (placed.position.arm_mm, placed.position.name[..]))
}

fn placements(plan: Plan, unit: Unit) -> Text {
  has_instructions = plan.trip.has_instructions()
  rows = nose_to_tail(plan).map(placed => {
    (position, container) = (placed.position, placed.container)
    row([position.name, container.id] + details(container, has_instructions), [
      position.arm_mm,
      unit.nearest(container.weight_kg),
      unit.nearest(position.max_kg),
      unit.rounded_down(position.max_kg - container.weight_kg),
    ])
  })

  columns = of_words(["Position", "Container"] + detail_titles(has_instructions))
    + of_numbers(["Arm mm", "Weight {unit.symbol}", "Limit {unit.symbol}", "Margin {unit.symbol}"])
  tabulate(columns, rows)
}

fn left_behind(
  trip: Trip,
  containers: [Container],
  unit: Unit,
  why: fn(Container) -> Text,
) -> Text {
  has_instructions = trip.has_instructions()
  rows = containers.map(container => {
    words = [container.id] + details(container, has_instructions)
    words + [unit.nearest(container.weight_kg).with_commas(), why(container)]
  })

  columns = of_words(["Left behind"] + detail_titles(has_instructions))
    + of_numbers(["Weight {unit.symbol}"])
    + of_words(["Why"])
  tabulate(columns, rows)
}

// The columns that follow a container's id, in both tables.
fn detail_titles(has_instructions: Bool) -> List<Text> {
  if has_instructions { ["Size", "Instruction"] } else { ["Size"] }
}

fn details(container: Container, has_instructions: Bool) -> List<Text> {
  if has_instructions { [container.size, instruction(container)] } else { [container.size] }
}

fn instruction(container: Container) -> Text {
  if container.position is not none { return "fixed" }
  if container.must_fly { "must fly" } else { "priority {container.priority}" }
}

fn stretches(plan: Plan, unit: Unit) -> Text {
  rows = plan.trip.stretches.map(stretch => {
    kg = cargo_kg_in(stretch, plan.placements)
    row(
      [stretch.name],
      [
        stretch.from_mm,
        stretch.to_mm,
        unit.nearest(kg),
        unit.nearest(stretch.max_kg),
        unit.rounded_down(stretch.max_kg - kg),
      ],
    )
  })

  columns = of_words(["Stretch"])
    + of_numbers(["From mm", "To mm"])
    + of_numbers(["Cargo {unit.symbol}", "Limit {unit.symbol}", "Margin {unit.symbol}"])
  tabulate(columns, rows)
}

fn balance(burn: Burn, load: Load, unit: Unit) -> Text {
  columns = of_words(["Balance"])
    + of_numbers(["Fuel {unit.symbol}", "Total {unit.symbol}"])
    + of_numbers(["CG mm", "Forward margin mm", "Aft margin mm"])
  var text = tabulate(columns, [
    balance_row("Takeoff", burn, load, burn.takeoff_kg, unit),
    balance_row("Landing", burn, load, burn.landing_kg, unit),
  ])

  text.add("\nThe center of gravity stays inside the envelope from takeoff to landing.\n")
  for direction in Direction.all {
    mm = margin_mm(burn, load, direction).with_commas()
    fuel = unit.weight_text(tightest_fuel_kg(burn, load, direction))
    text.add("The least {direction} margin is {mm} mm, with about {fuel} of fuel aboard.\n")
  }

  margin = unit.label(unit.rounded_down(weight_margin_kg(burn, load)))
  text.add("At its center of gravity, takeoff is {margin} under the envelope's limit.\n")
  text + reserve(burn, load, unit)
}

// Says how far a flight that holds or diverts could burn into its reserve.
fn reserve(burn: Burn, load: Load, unit: Unit) -> Text {
  fuel_kg = least_safe_fuel_kg(burn, load)
  extent = "down to {unit.label(unit.rounded_up(fuel_kg))} of fuel"
  if fuel_kg == burn.fuel.least_kg() {
    "The aircraft stays inside the envelope {extent}, where the fuel table ends.\n"
  } else {
    "WARNING: the aircraft stays inside the envelope only {extent}.\n"
  }
}

fn balance_row(name: Str, burn: Burn, load: Load, fuel_kg: Kg, unit: Unit) -> List<Text> {
  forward_mm = margin_mm(burn.at(fuel_kg), load, :forward)
  aft_mm = margin_mm(burn.at(fuel_kg), load, :aft)
  row(
    [name],
    [
      unit.nearest(fuel_kg),
      unit.nearest(load.kg + fuel_kg),
      burn.rounded_cg_mm(load, fuel_kg),
      forward_mm,
      aft_mm,
    ],
  )
}

fn row(words: [Text], numbers: [Int]) -> List<Text> {
  words + numbers.map(number => number.with_commas())
}

type Column { title: Text, align: Align }

fn of_words(titles: [Text]) -> List<Column> { titles.map(title => Column { title, align: :left }) }

fn of_numbers(titles: [Text]) -> List<Column> {
  titles.map(title => Column { title, align: :right })
}

// A table with no rows is left out.
fn tabulate(columns: [Column], take rows: List<List<Text>>) -> Text {
  if rows.is_empty() { return "" }
  rows.insert(0, columns.map(column => column.title))
  unicode.format_table(rows, columns.map(column => column.align))
}
