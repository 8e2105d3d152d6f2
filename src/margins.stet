// Measures how near a load comes to the envelope's edges, and finds where an unsafe one leaves it.
import ./balance { Burn, Clearance, Load, Margins, Stage, center_of_gravity }
import ./envelope { Band, encloses }
import ./fraction { Fraction, whole }
import ./units { Kg, max_mm }

// No load keeps this margin, since the envelope's edges are both within `max_mm` of the datum.
pub const impossible_margin_mm = 2 * max_mm + 1

pub type Direction = forward | aft

// A way of being outside the envelope.
pub type Breach =
  | too_heavy(by_kg: Int)
  | too_light(by_kg: Int)
  | off_balance(Direction, fuel_kg: Int)

pub fn Direction.margins(self, mm: Int) -> Margins {
  match self {
    :forward => Margins { forward_mm: mm }
    :aft => Margins { aft_mm: mm }
  }
}

// Returns the least distance to the edge in this direction during the burn, rounded down.
pub fn margin_mm(burn: Burn, load: Load, direction: Direction) -> Int {
  require burn.keeps(load)
  claim result >= 0
  claim if direction is :forward {
    burn.is_inside_throughout(load, Margins { forward_mm: result })
  }

  claim if direction is :aft { burn.is_inside_throughout(load, Margins { aft_mm: result }) }

  // The center of gravity could be moved by any part of the margin, and stay inside the outline.
  claim every shift_mm: Fraction {
    if (direction is :forward and shift_mm.is_between(-result, 0))
        or (direction is :aft and shift_mm.is_between(0, result)) {
      burn.stays_in_outline(load, shift_mm)
    }
  } by {
    // Either way, the moved point is still in the same band.
    if direction is :forward {
      balance.bands_lie_in_outline(burn, load, Margins { forward_mm: result }, shift_mm)
    } else {
      balance.bands_lie_in_outline(burn, load, Margins { aft_mm: result }, shift_mm)
    }
  }

  var kept = 0, too_wide = impossible_margin_mm
  while too_wide - kept > 1 {
    middle = (kept + too_wide) / 2
    if burn.keeps(load, direction.margins(middle)) { kept = middle } else { too_wide = middle }
  }

  kept
}

// Returns about how much fuel is aboard when the margin in this direction is least. Margins that
// round to the same millimeter aren't told apart.
pub fn tightest_fuel_kg(burn: Burn, load: Load, direction: Direction) -> Int {
  too_wide = direction.margins(margin_mm(burn, load, direction) + 1)
  some(:off_balance(_, fuel_kg)) =
    breach(burn, load, too_wide) else panic("the margin is the widest")
  fuel_kg
}

// Returns how much heavier takeoff could be at the same center of gravity, rounded down.
pub fn weight_margin_kg(burn: Burn, load: Load) -> Int {
  require burn.keeps(load)
  claim result >= 0

  // Takeoff could be heavier by any part of the margin, and stay inside the outline.
  claim any leg in burn.fuel.legs {
    takeoff_kg = load.kg + burn.takeoff_kg
    cg_mm = center_of_gravity(load, leg, whole(burn.takeoff_kg))
    leg.low_kg <= burn.takeoff_kg <= leg.high_kg and every kg: Fraction {
      if kg.is_between(takeoff_kg, takeoff_kg + result) {
        encloses(burn.envelope.outline, kg, cg_mm)
      }
    }
  }

  from_kg = load.kg + burn.takeoff_kg
  burn.envelope.ceiling_kg(from_kg, burn.exact_cg_mm(load, burn.takeoff_kg)) - from_kg
}

// Returns the least fuel that the aircraft could burn down to without ever leaving the envelope.
pub fn least_safe_fuel_kg(burn: Burn, load: Load) -> Kg {
  require burn.keeps(load)
  claim burn.fuel.least_kg() <= result <= burn.landing_kg
  claim Burn { ..burn, landing_kg: result }.stays_in_outline(load, whole(0))

  // With any less, it would be outside the outline at some moment.
  claim every less_kg in burn.fuel.least_kg()..result {
    not Burn { ..burn, landing_kg: less_kg }.stays_in_outline(load, whole(0))
  }

  // Each try is of a whole part of the burn, so it can't jump an unsafe middle.
  var kept_kg = burn.landing_kg, too_little_kg = burn.fuel.least_kg() - 1
  while kept_kg - too_little_kg > 1 {
    middle_kg = (kept_kg + too_little_kg) / 2
    further = Burn { ..burn, takeoff_kg: kept_kg, landing_kg: middle_kg }
    if further.keeps(load) { kept_kg = middle_kg } else { too_little_kg = middle_kg }
  }

  kept_kg
}

// Returns the worst way in which the load fails to keep these margins, or none if it keeps them.
pub fn breach(burn: Burn, load: Load, margins: Margins = Margins {}) -> Breach? {
  if burn.headroom_kg(load.kg) < 0 { return :too_heavy(-burn.headroom_kg(load.kg)) }
  if burn.missing_kg(load.kg) > 0 { return :too_light(burn.missing_kg(load.kg)) }

  var worst: Breach? = none, worst_mm = 0.0
  for stage in burn.stages(load.kg) {
    bands = burn.envelope.bands.filter(band => stage.is_spanned_by(band, load.kg))

    // Beside a notch, where the stage is furthest from one band may well be inside another.
    part = if bands.size > 1 { worst_kilogram(stage, bands, load, margins) } else { stage }
    (forward, aft) = nearest_band(part, bands, load, margins)
    for (direction, clearance) in [(Direction.forward, forward), (Direction.aft, aft)] {
      clear_mm = F64(clearance.moment) / F64(load.kg + clearance.fuel_kg)
      if clear_mm < worst_mm {
        worst = :off_balance(direction, clearance.fuel_kg)
        worst_mm = clear_mm
      }
    }
  }

  worst
}

// Returns the clearances from the band that the stage comes nearest to staying in.
fn nearest_band(
  stage: Stage,
  bands: [Band],
  load: Load,
  margins: Margins,
) -> (Clearance, Clearance) {
  bands
      .map(band => stage.clearances(band, load, margins))
      .max_by(((forward, aft)) => min(forward.moment, aft.moment))
    else panic("a band spans each stage")
}

// Keeps halving the stage. If it stays in no band, then nor does the part that's returned.
fn worst_kilogram(stage: Stage, bands: [Band], load: Load, margins: Margins) -> Stage {
  var part = stage
  while part.to_kg - part.from_kg > 1 {
    middle_kg = (part.from_kg + part.to_kg) / 2
    halves = [Stage { ..part, to_kg: middle_kg }, Stage { ..part, from_kg: middle_kg }]
    part = halves.min_by(half => {
      (forward, aft) = nearest_band(half, bands, load, margins)
      min(forward.moment, aft.moment)
    }) else panic("there are two halves")
  }

  part
}
