// Reads a printed load sheet as a planner would, and checks each line of it against the models. It
// calls none of the program's code, and sees only the text.
import ./geometry { can_rise, sides_passed, stays_inside }
import ./model { Chart }
import ./trip { Container, Trip }

// A sheet, and the loading that its table of positions gives.
pub data Audit { chart: Chart, trip: Trip, sheet: Text, places: List<Int?>, kg: Int, moment: Int }

pub fn Audit.new(chart: Chart, trip: Trip, sheet: Str) -> Audit {
  loaded = rows(sheet, "Position")
  places: List<Int?> = trip.containers.map(container => {
    row = try loaded.first_where(cells => cells[1] == container.id)
    trip.positions.find_where(position => position.name == row[0]) else panic("no such position")
  })

  (kg, moment) = model.weigh(trip, places) else panic("the sheet breaks a structural limit")
  Audit { chart, trip, sheet, places, kg, moment }
}

// Returns the cells of the table whose heading starts with `title`, without that heading.
pub fn rows(sheet: Str, title: Str) -> List<List<Text>> {
  section = sheet.split_text("\n\n").first_where(part => part.starts_with(title)) else return []
  section.lines()[1..].map(line => cells_of(line))
}

pub fn cells_of(line: Str) -> List<Text> {
  line.split_text("  ").map(cell => "{cell.trim()}").filter(cell => not cell.is_empty())
}

pub fn number(cell: Str) -> Int { cell.replace(",", "").to_int() else panic("not a number") }

fn cells(words: [Text], numbers: [Int]) -> List<Text> { words + numbers.map(n => n.with_commas()) }

// Returns the words after `start` in the line that begins with it.
pub fn Audit.words_after(self, start: Str) -> List<Text> {
  line = @sheet.lines().first_where(line => line.starts_with(start)) else panic("no such line")
  line[start.size..].words().map(word => "{word}")
}

// A container's cells in either table.
pub fn Audit.words_for(self, container: Container) -> List<Text> {
  if not model.has_instructions(@trip) { return [container.id, container.size] }
  instruction: Text = match (container.position, container.must_fly) {
    (some(_), _) => "fixed"
    (none, true) => "must fly"
    (none, false) => "priority {container.priority}"
  }

  [container.id, container.size, instruction]
}

pub fn Audit.check_weights(self) {
  var loaded = List<List<Text>>(), left = List<List<Text>>(), cargo = List<(Int, Int)>()
  for i, container in @trip.containers {
    kg = container.weight_kg
    if @places[i] is some(at) {
      position = @trip.positions[at]
      figures = [position.arm_mm, kg, position.max_kg, position.max_kg - kg]
      loaded.push(cells([position.name] + @words_for(container), figures))
      cargo.push((kg, position.arm_mm))
    } else {
      left.push(cells(@words_for(container), [kg]))
    }
  }

  expect rows(@sheet, "Position")
    == loaded.sorted_by(row => (number(row[row.size - 4]), row[0][..]))
  expect rows(@sheet, "Left behind").map(row => copy row[..row.size - 1]) == left
  expect rows(@sheet, "Stretch") == @trip.stretches.map(stretch => {
    kg = cargo.sum(((kg, mm)) => if stretch.from_mm <= mm <= stretch.to_mm { kg } else { 0 })
    cells([stretch.name], [stretch.from_mm, stretch.to_mm, kg, stretch.max_kg, stretch.max_kg - kg])
  })

  expect model.follows_instructions(@trip, @places)
  @check_closings()

  summary = @words_after("Loaded ")
  expect [0, 2, 4].map(at => number(summary[at]))
    == [loaded.size, @trip.containers.size, @kg - @trip.empty.weight_kg]

  margin_kg = number(@words_after("At its center of gravity, takeoff is ")[0])
  takeoff = model.point_at(@chart, @kg, @moment, @chart.takeoff_kg, 1)
  expect margin_kg >= 0 and can_rise(@chart.outline, takeoff, margin_kg)
  expect not can_rise(@chart.outline, takeoff, margin_kg + 1)
}

// The heading ends with the closed positions, and then each container that's over one of them.
fn Audit.check_closings(self) {
  closed = @trip.closed_positions
  var lines = List<Text>()
  if not closed.is_empty() { lines.push("Closed positions: {closed.join(", ")}.") }
  for row in rows(@sheet, "Position") {
    for name in closed {
      if lists_overlap(@trip, row[0], name) or lists_overlap(@trip, name, row[0]) {
        lines.push("WARNING: {row[1]} is in {row[0]}, which overlaps closed position {name}.")
      }
    }
  }

  expect @sheet.cut_text("\n\n").0.lines()[2..].map(line => "{line}") == lines
}

fn lists_overlap(trip: Trip, name: Str, other: Str) -> Bool {
  trip.positions.any(
    position => position.name == name and position.overlaps.any(listed => listed == other)
  )
}

pub fn Audit.check_balance(self) {
  expect stays_inside(@chart, @kg, @moment)

  printed = rows(@sheet, "Balance")
  expect printed.size == 2
  for i, (name, fuel_kg) in [("Takeoff", @chart.takeoff_kg), ("Landing", @chart.landing_kg)] {
    row = printed[i]
    expect row[..3] == cells([name], [fuel_kg, @kg + fuel_kg])
    point = model.point_at(@chart, @kg, @moment, fuel_kg, 1)
    expect 2 * (number(row[3]) * point.mm_scale - point.mm).abs() <= point.mm_scale

    instant = Chart { ..@chart, takeoff_kg: fuel_kg, landing_kg: fuel_kg }
    @check_margin(instant, -1, number(row[4]), fuel_kg)
    @check_margin(instant, 1, number(row[5]), fuel_kg)
  }

  for (direction, sign) in [("forward", -1), ("aft", 1)] {
    words = @words_after("The least {direction} margin is ")
    @check_margin(@chart, sign, number(words[0]), number(words[4]))
  }

  @check_reserve()
}

// The burn can go on down to the fuel that the last line names, and no further.
fn Audit.check_reserve(self) {
  line = @sheet.lines().last() else panic("a sheet has lines")
  fuel_kg = number(line.words().first_where(word => word[0].is_digit()) else panic("no figure"))
  expect stays_inside(Chart { ..@chart, landing_kg: fuel_kg }, @kg, @moment)

  figure = fuel_kg.with_commas()
  if fuel_kg == @chart.table[0].fuel_kg {
    expect line
      == "The aircraft stays inside the envelope down to {figure} kg of fuel, where the fuel table ends."
  } else {
    expect line
      == "WARNING: the aircraft stays inside the envelope only down to {figure} kg of fuel."
    expect @chart.table[0].fuel_kg < fuel_kg <= @chart.landing_kg
    expect not stays_inside(Chart { ..@chart, landing_kg: fuel_kg - 1 }, @kg, @moment)
  }
}

// The center of gravity can move by the margin, and at about `tightest_kg` of fuel, no further.
fn Audit.check_margin(self, chart: Chart, sign: Int, margin_mm: Int, tightest_kg: Int) {
  expect margin_mm >= 0 and chart.landing_kg <= tightest_kg <= chart.takeoff_kg
  for eighths in 1..=8 {
    expect stays_inside(Chart { ..chart, shift_mm: sign * margin_mm * eighths / 8 }, @kg, @moment)
  }

  // At exactly the weight of a step, the margin may stop short (NOTES.md).
  level_corners = chart.outline.count(corner => corner.weight_kg == @kg + tightest_kg)
  if chart.landing_kg == chart.takeoff_kg and level_corners > 2 { return }

  // One more millimeter leaves the outline, unless it jumps both sides of a narrow notch.
  tightest = around(chart, tightest_kg)
  too_far = Chart { ..tightest, shift_mm: sign * (margin_mm + 1) }
  expect not stays_inside(too_far, @kg, @moment)
    or sides_passed(tightest, @kg, @moment, -sign) - sides_passed(too_far, @kg, @moment, -sign) >= 2
}

// The part of the burn that's within a kilogram of this much fuel.
pub fn around(chart: Chart, fuel_kg: Int) -> Chart {
  Chart {
    ..chart,
    takeoff_kg: min(fuel_kg + 1, chart.takeoff_kg),
    landing_kg: max(fuel_kg - 1, chart.landing_kg),
  }
}

pub fn Audit.highest_kg(self) -> Int {
  @chart.outline.map(corner => corner.weight_kg).max() else panic("there are corners")
}
