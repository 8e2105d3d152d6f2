// One flight of one aircraft: all that a plan is made from.
import unicode
import ./balance { Burn }
import ./units { Kg, Mm, PositiveKg }

// Names are compared exactly and printed on the load sheet, so they can't hide anything.
pub type Name = Text
  where is_name(it), "must be visible text on one line, with no space at either end",
    it.chars.all(is_seen), "has an invisible character or an unusual space, so type it again"

fn is_name(text: Str) -> Bool {
  not text.is_empty()
    and unicode.trim(text) == text
    and not text.chars.any(c => c.is_unsafe_to_print())
}

const blank_braille = '\u{2800}'

// The plain space counts, and no other kind does, since they all look alike.
fn is_seen(c: Char) -> Bool {
  unicode.is_printable(c) and not unicode.is_default_ignorable(c) and c != blank_braille
}

// 1 is the most urgent.
pub type Priority = Int where 1 <= it <= 9

pub const usual_priority = 5

pub data Container {
  id: Name,
  size: Name,
  weight_kg: PositiveKg,
  position: Name? = none,  // where it's fixed
  must_fly: Bool = false,
  priority: Priority = usual_priority,  // counts only if it may be left
}

pub fn Container.may_be_left(self) -> Bool { @position is none and not @must_fly }

pub data Position {
  name: Name,
  arm_mm: Mm,
  max_kg: Kg,
  sizes: List<Name>,
  overlaps: List<Name> = [],
}

// A cumulative limit on the cargo in part of the fuselage.
pub data Stretch { name: Name, from_mm: Mm, to_mm: Mm, max_kg: Kg }
  where from_mm <= to_mm, "has a from_mm that's aft of its to_mm"

pub data EmptyAircraft { weight_kg: PositiveKg, cg_mm: Mm }

pub data Trip {
  aircraft: Name,
  flight: Name,
  empty: EmptyAircraft,
  positions: List<Position>,
  stretches: List<Stretch>,
  burn: Burn,
  containers: List<Container>,
  closed_positions: List<Name> = [],
}

pub fn Trip.has_instructions(self) -> Bool {
  not @closed_positions.is_empty()
    or @containers.any(
      container => not container.may_be_left() or container.priority != usual_priority
    )
}

// Whether it's quick to try every loading.
pub fn Trip.is_small(self) -> Bool { @containers.size <= 10 and @positions.size <= 7 }

pub fn Trip.position_named(self, name: Name) -> Position {
  @positions.first_where(known => known.name == name) else panic("an unknown position is refused")
}

pub fn Trip.is_closed(self, position: Position) -> Bool { @closed_positions.has(position.name) }

// Whether the instructions let the container go there.
pub fn Trip.permits(self, container: Container, position: Position) -> Bool {
  not @is_closed(position) and (container.position is none or container.position == position.name)
}

pub fn Position.accepts(self, container: Container) -> Bool {
  @sizes.has(container.size) and container.weight_kg <= @max_kg
}

// Whether filling one rules out the other. It's enough for either to list the other as an overlap.
pub fn Position.blocks(self, other: Position) -> Bool {
  @name == other.name or @overlaps.has(other.name) or other.overlaps.has(@name)
}

pub fn Stretch.includes(self, position: Position) -> Bool { @from_mm <= position.arm_mm <= @to_mm }
