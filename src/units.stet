// Weights are whole kilograms and distances are whole millimeters, so that every comparison with a
// limit is exact. The ranges are well beyond any aircraft, and keep the balance sums within 128
// bits.

pub const max_kg = 1_000_000
pub const max_mm = 200_000

pub type Kg = Int where 0 <= it <= max_kg
pub type PositiveKg = Int where 1 <= it <= max_kg

// A distance aft of the aircraft's datum. It's negative ahead of the datum.
pub type Mm = Int where -max_mm <= it <= max_mm

// What a sheet's weights are printed in. Everything is worked out in kilograms, whichever it is.
pub table Unit | symbol: Str | micrograms: Int {
  kilograms    | "kg"        | 1_000_000_000
  pounds       | "lb"        | 453_592_370
}

// Converts a weight to the nearest whole number of this unit.
pub fn Unit.nearest(self, kg: Int) -> Int {
  claim if self is :kilograms { result == kg }
  claim if self is :pounds { -scaled_pound < 2 * scaled_excess(result, kg) < scaled_pound }

  Int((micrograms_in(kg) + @micrograms / 2).floor_div(@micrograms))
}

// Converts a figure that mustn't be overstated, such as a margin.
pub fn Unit.rounded_down(self, kg: Int) -> Int {
  claim if self is :kilograms { result == kg }
  claim if self is :pounds { -scaled_pound < scaled_excess(result, kg) <= 0 }

  Int(micrograms_in(kg).floor_div(@micrograms))
}

// Converts a figure that mustn't be understated, such as the least fuel that's safe.
pub fn Unit.rounded_up(self, kg: Int) -> Int {
  claim if self is :kilograms { result == kg }
  claim if self is :pounds { 0 <= scaled_excess(result, kg) < scaled_pound }

  -@rounded_down(-kg)
}

// Writes an amount that's already in this unit, as in "2,161 lb".
pub fn Unit.label(self, amount: Int) -> Text { "{amount.with_commas()} {@symbol}" }

// Converts a weight to the nearest whole number of this unit, and writes it for a sentence.
pub fn Unit.weight_text(self, kg: Int) -> Text { @label(@nearest(kg)) }

// A total can be far above `max_kg`, since a flight may fix any number of containers.
fn micrograms_in(kg: Int) -> i128 { i128(kg) * Unit.kilograms.micrograms }

// The claims give the pound again, as 0.45359237 kg times 100,000,000, so that they don't share a
// slip with the table.
const scaled_pound = 45_359_237

// How much heavier `lb` is than `kg`, on that scale.
spec fn scaled_excess(lb: Int, kg: Int) -> Int { lb * scaled_pound - kg * 100_000_000 }
