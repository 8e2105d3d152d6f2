// Checks that what a printed sheet says about the containers that it leaves behind is true.
import ./audit { Audit, around, number, rows }
import ./geometry { stays_inside, strays }
import ./model
import ./trip { Container, Position, Trip }

// The kinds of reason and of cause, so that a test can tell which ones it has seen.
pub type ReasonKind =
  | unknown_size
  | too_heavy_for_size
  | all_filled
  | all_closed_or_filled
  | overloads(stretch: Text)
  | over_highest_weight
  | too_far_forward
  | too_far_aft

pub type CauseKind =
  | closed
  | wrong_size
  | too_weak
  | taken
  | overload
  | nowhere
  | no_room
  | too_heavy
  | too_light
  | too_far_forward
  | too_far_aft

// Returns each reason's kind. One with several obstacles counts as its last.
pub fn check_reasons(printed: Audit) -> List<ReasonKind> {
  rows(printed.sheet, "Left behind").map(row => {
    container =
      printed.trip.containers.first_where(left => left.id == row[0]) else panic("no such id")
    check_reason(printed, container, row[row.size - 1])
  })
}

fn check_reason(printed: Audit, container: Container, reason: Str) -> ReasonKind {
  sized = printed.trip.positions.filter(position => position.sizes.has(container.size))
  strong = sized.filter(position => position.max_kg >= container.weight_kg)
  open = strong.filter(position => not printed.trip.closed_positions.has(position.name))
  free = open.filter(position => is_free(printed, position))
  if sized.is_empty() {
    expect reason == "no position accepts this size"
    :unknown_size
  } else if strong.is_empty() {
    most_kg = sized.map(position => position.max_kg).max() else panic("there's a position")
    expect reason == "positions for this size take at most {most_kg.with_commas()} kg"
    :too_heavy_for_size
  } else if free.is_empty() and open != strong {
    expect reason == "every position that could take it is closed, filled or overlapped"
    :all_closed_or_filled
  } else if free.is_empty() {
    expect reason == "every position that could take it is filled or overlapped"
    :all_filled
  } else {
    check_obstacles(printed, container, free, reason)
    last_obstacle(reason)
  }
}

fn last_obstacle(reason: Str) -> ReasonKind {
  obstacle = reason.split_text(" it would ").last() else panic("there's an obstacle")
  if obstacle.strip_prefix("overload stretch ") is some(name) { return :overloads(name) }
  if obstacle.starts_with("put takeoff ") { return :over_highest_weight }
  if obstacle.ends_with("too far aft") { :too_far_aft } else { :too_far_forward }
}

fn is_free(printed: Audit, position: Position) -> Bool {
  printed.places.filter_map(place => place).map(at => printed.trip.positions[at]).all(filled => {
    filled != position
      and not filled.overlaps.has(position.name)
      and not position.overlaps.has(filled.name)
  })
}

// Each clause is true of the positions that it names or counts, and they add up to the free ones.
fn check_obstacles(printed: Audit, container: Container, free: [Position], reason: Str) {
  var named = List<Text>(), counted = 0
  for clause in reason.split_text("; ") {
    (places, some(obstacle)) = clause.cut_text(" it would ") else panic("a clause has two parts")
    stopped = free.filter(position => is_true(printed, container, position, obstacle))
    var others = 0
    for name in places.trim_prefix("in ").split_text(" or ") {
      if name.strip_suffix(" other free positions") is some(count) {
        others = number(count)
      } else {
        expect stopped.any(position => position.name == name) and not named.has("{name}")
        named.push(name)
      }
    }

    expect stopped.size > others
    counted += others
  }

  expect named.size + counted == free.size
  expect free.all(position => reason.split_text("; ").any(clause => {
    is_true(printed, container, position, clause.cut_text(" it would ").1 else "")
  }))
}

// Whether this is what would happen with the container added in this position.
fn is_true(printed: Audit, container: Container, position: Position, obstacle: Str) -> Bool {
  kg = printed.kg + container.weight_kg
  moment = printed.moment + container.weight_kg * position.arm_mm
  over_kg = kg + printed.chart.takeoff_kg - printed.highest_kg()
  if obstacle == "put takeoff {over_kg.with_commas()} kg over the envelope's highest weight" {
    return over_kg > 0
  }

  for (direction, sign) in [("forward", -1), ("aft", 1)] {
    if obstacle == "take the center of gravity too far {direction}" {
      return strays(printed.chart, kg, moment, sign)
    }
  }

  // `check_weights` has checked these rows.
  rows(printed.sheet, "Stretch").any(row => {
    obstacle == "overload stretch {row[0]}"
      and number(row[1]) <= position.arm_mm <= number(row[2])
      and container.weight_kg > number(row[5])
  })
}

// Checks a sheet with no plan. Returns the kind of each cause that it gives.
pub fn check_no_plan(printed: Audit) -> List<CauseKind> {
  gave_up = printed.sheet.contains("More --effort might")
  expect printed.sheet.starts_with(if gave_up { "NO PLAN FOUND for " } else { "NO SAFE PLAN for " })
  why: Text = if gave_up { "no plan was found" } else { "there is no plan" }
  expect rows(printed.sheet, "Left behind") == printed.trip.containers.map(container => {
    printed.words_for(container) + [container.weight_kg.with_commas(), why]
  })

  fixed = printed.trip.containers.filter_map(container => {
    position = try printed.trip.positions.first_where(known => container.position == known.name)
    (container, position)
  })

  kg = printed.kg + fixed.sum(((container, _)) => container.weight_kg)
  moment =
    printed.moment + fixed.sum(((container, position)) => container.weight_kg * position.arm_mm)
  conflicts = conflicts_in(printed.trip, fixed)
  heading = printed.sheet.cut_text("\n\n").0.lines()
  causes = heading[1..heading.size - 1].map(line => "{line}")
  var kinds = conflicts.map(((kind, _)) => kind)
  if conflicts.is_empty() and not model.has_room(printed.trip) {
    expect causes == ["There isn't room for all the containers that must fly."]
    kinds.push(:no_room)
  } else if stays_inside(printed.chart, kg, moment) {
    expect model.has_instructions(printed.trip) and causes == conflicts.map(((_, line)) => line)
  } else {
    expect causes[..causes.size - 1] == conflicts.map(((_, line)) => line)
    opening = if fixed.is_empty() { "With no cargo, " } else { "With only the fixed containers, " }
    kinds.push(check_breach(printed, printed.words_after(opening), kg, moment))
  }

  kinds
}

// Returns the kind and the line of each cause that doesn't involve the envelope, in order.
fn conflicts_in(trip: Trip, fixed: [(Container, Position)]) -> List<(CauseKind, Text)> {
  var found = List<(CauseKind, Text)>()
  for i, (container, position) in fixed {
    var faults = List<(CauseKind, Text)>()
    if trip.closed_positions.has(position.name) { faults.push((:closed, "is closed")) }
    if not position.sizes.has(container.size) {
      faults.push((:wrong_size, "doesn't accept its size"))
    }

    if position.max_kg < container.weight_kg {
      faults.push((:too_weak, "takes at most {position.max_kg.with_commas()} kg"))
    }

    for (other, at) in fixed[..i] {
      if at == position or at.overlaps.has(position.name) or position.overlaps.has(at.name) {
        faults.push((:taken, "is filled or overlapped by {other.id}"))
      }
    }

    (kind, fault) = faults.first() else continue
    found.push((kind, "{container.id} can't go in {position.name}, which {fault}."))
  }

  for stretch in trip.stretches {
    inside = fixed.filter(((_, at)) => stretch.from_mm <= at.arm_mm <= stretch.to_mm)
    kg = inside.sum(((container, _)) => container.weight_kg)
    if kg <= stretch.max_kg { continue }
    by_kg = (kg - stretch.max_kg).with_commas()
    found.push((:overload, "The fixed containers overload stretch {stretch.name} by {by_kg} kg."))
  }

  for container in trip.containers.filter(listed => listed.must_fly and listed.position is none) {
    takers =
      trip.positions.filter(at => at.sizes.has(container.size) and at.max_kg >= container.weight_kg)
    if takers.all(at => trip.closed_positions.has(at.name)) {
      found.push((:nowhere, "No open position accepts {container.id}, which must fly."))
    }
  }

  found
}

fn check_breach(printed: Audit, words: [Text], kg: Int, moment: Int) -> CauseKind {
  chart = printed.chart
  lowest_kg = chart.outline.map(corner => corner.weight_kg).min() else panic("there are corners")
  match words[0][..] {
    "takeoff" => {
      over_kg = kg + chart.takeoff_kg - printed.highest_kg()
      expect over_kg > 0 and number(words[3]) == over_kg
      :too_heavy
    }
    "landing" => {
      under_kg = lowest_kg - kg - chart.landing_kg
      expect under_kg > 0 and number(words[2]) == under_kg
      :too_light
    }
    else => {
      expect words[7] == "forward" or words[7] == "aft"
      sign = if words[7] == "aft" { 1 } else { -1 }
      expect strays(around(chart, number(words[10])), kg, moment, sign)
      if sign > 0 { :too_far_aft } else { :too_far_forward }
    }
  }
}
