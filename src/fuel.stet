// The table that turns a quantity of fuel into the fuel's balance point.
import ./segment { Segment }
import ./units { Kg, Mm }

pub data Entry { fuel_kg: Kg, arm_mm: Mm }

// Each leg joins one entry to the next.
pub type Table { pub readonly legs: List<Segment> } where not legs.is_empty()
  // No quantity of fuel has two balance points.
  claim every j, b in @legs {
    every a in @legs[..j] {
      a.high_kg < b.low_kg or (a.high_kg == b.low_kg and a.high_mm == b.low_mm)
    }
  }

  // There's no gap between two legs.
  claim every i in 1..@legs.size { @legs[i - 1].high_kg == @legs[i].low_kg }

pub spec fn Table.joins(self, entries: [Entry]) -> Bool {
  @legs.size == entries.size - 1 and every i, leg in @legs {
    leg.low_kg == entries[i].fuel_kg
      and leg.low_mm == entries[i].arm_mm
      and leg.high_kg == entries[i + 1].fuel_kg
      and leg.high_mm == entries[i + 1].arm_mm
  }
}

pub type TableError = too_few_entries | out_of_order(Entry)

// The entries aren't sorted here, since one that's out of order is more likely a typing mistake.
pub fn Table.new(entries: [Entry]) -> Table {
  claim if succeeds { result.joins(entries) }

  if entries.size < 2 { fail TableError.too_few_entries }
  var legs = List<Segment>()
  for i in 0..entries.size - 1 {
    (low, high) = (entries[i], entries[i + 1])
    if high.fuel_kg <= low.fuel_kg { fail TableError.out_of_order(high) }
    legs.push(Segment {
      low_kg: low.fuel_kg,
      low_mm: low.arm_mm,
      high_kg: high.fuel_kg,
      high_mm: high.arm_mm,
    })
  }

  Table { legs }
}

pub fn Table.least_kg(self) -> Kg { @legs[0].low_kg }

pub fn Table.most_kg(self) -> Kg { @legs[@legs.size - 1].high_kg }

// Returns the leg that continues above this quantity, or the last leg for a full tank.
pub fn Table.leg_from(self, fuel_kg: Kg) -> Segment {
  claim @legs.has(result)
  claim if @least_kg() <= fuel_kg <= @most_kg() { result.low_kg <= fuel_kg <= result.high_kg }

  @legs[@legs[..@legs.size - 1].partition_point(leg => leg.high_kg <= fuel_kg)]
}
