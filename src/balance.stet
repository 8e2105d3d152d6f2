// Decides whether the center of gravity stays inside the envelope for the whole fuel burn.
//
// The burn is cut into stages at each entry of the fuel table and each corner of the envelope.
// Within a stage, the moment between the center of gravity and an edge is a quadratic in the fuel
// that's left, so its lowest value can be found exactly, without sampling.
part proofs/balance, proofs/one_band

import ./envelope { Band, Envelope, encloses }
import ./fraction { Fraction, whole }
import ./fuel
import ./quadratic { Parabola, Quadratic }
import ./segment { ExactMm, Segment }
import ./units { Kg, max_kg }

pub data Burn { envelope: Envelope, fuel: fuel.Table, takeoff_kg: Kg, landing_kg: Kg }
  where fuel.least_kg() <= landing_kg <= takeoff_kg <= fuel.most_kg()

// The aircraft and its cargo, without fuel. A moment is a weight times its distance, in kg·mm.
pub data Load { kg: Int, moment: Int }

// Distances from the center of gravity to the envelope's edges.
pub data Margins { forward_mm: Int = 0, aft_mm: Int = 0 }

// The part of the burn with `from_kg` to `to_kg` of fuel aboard.
pub data Stage { from_kg: Kg, to_kg: Kg, leg: Segment }
  where from_kg <= to_kg and leg.spans(from_kg, to_kg)

// The weighted average position of the load and the fuel.
pub spec fn center_of_gravity(load: Load, leg: Segment, fuel_kg: Fraction) -> Fraction {
  whole(load.moment).plus(fuel_kg.times(leg.mm_at(fuel_kg))).over(whole(load.kg).plus(fuel_kg))
}

pub spec fn is_in_band(band: Band, total_kg: Fraction, cg_mm: Fraction, margins: Margins) -> Bool {
  total_kg.is_between(band.low_kg, band.high_kg)
    and band.forward.mm_at(total_kg).plus(whole(margins.forward_mm)).is_at_most(cg_mm)
    and cg_mm.is_at_most(band.aft.mm_at(total_kg).plus(whole(-margins.aft_mm)))
}

pub spec fn Burn.is_inside_at(self, load: Load, margins: Margins, fuel_kg: Fraction) -> Bool {
  any leg in @fuel.legs {
    fuel_kg.is_between(leg.low_kg, leg.high_kg) and any band in @envelope.bands {
      is_in_band(band, whole(load.kg).plus(fuel_kg), center_of_gravity(load, leg, fuel_kg), margins)
    }
  }
}

pub spec fn Burn.is_inside_throughout(self, load: Load, margins: Margins) -> Bool {
  every fuel_kg: Fraction {
    if fuel_kg.is_between(@landing_kg, @takeoff_kg) { @is_inside_at(load, margins, fuel_kg) }
  }
}

// Whether the center of gravity, moved aft by `shift_mm`, is inside the user's own outline for the
// whole burn. Unlike `is_inside_throughout`, this doesn't depend on how the outline was cut up.
pub spec fn Burn.stays_in_outline(self, load: Load, shift_mm: Fraction) -> Bool {
  every fuel_kg: Fraction {
    if fuel_kg.is_between(@landing_kg, @takeoff_kg) {
      any leg in @fuel.legs {
        fuel_kg.is_between(leg.low_kg, leg.high_kg)
          and is_enclosed(self, load, shift_mm, leg, fuel_kg)
      }
    }
  }
}

spec fn is_enclosed(
  burn: Burn,
  load: Load,
  shift_mm: Fraction,
  leg: Segment,
  fuel_kg: Fraction,
) -> Bool {
  total_kg = whole(load.kg).plus(fuel_kg)
  cg_mm = center_of_gravity(load, leg, fuel_kg)
  total_kg.top > 0 and encloses(burn.envelope.outline, total_kg, cg_mm.plus(shift_mm))
}

// Whether the center of gravity is inside the envelope, by these margins, from takeoff to landing.
pub fn Burn.keeps(self, load: Load, margins: Margins = Margins {}) -> Bool {
  claim if result { @is_inside_throughout(load, margins) }
  claim if result and margins == Margins {} { @stays_in_outline(load, whole(0)) } by {
    bands_lie_in_outline(self, load, margins, whole(0))
  }

  // No safe load is refused.
  claim if margins == Margins {} and @stays_in_outline(load, whole(0)) { result }

  proof outline_limits_weight(self, load)
  if not @allows_weight(load.kg) { return false }
  stages = @stages(load.kg)
  for stage in stages {
    proof outline_means_one_band(self, load, stage)
    if not stage.stays_in_any(@envelope.bands, load, margins) { return false }
  }

  proof stages_make_up_burn(self, stages, load, margins)
  true
}

// The one moment of the burn when this much fuel is aboard.
pub fn Burn.at(self, fuel_kg: Kg) -> Burn {
  Burn { ..self, takeoff_kg: fuel_kg, landing_kg: fuel_kg }
}

pub fn Burn.exact_cg_mm(self, load: Load, fuel_kg: Kg) -> ExactMm {
  require @landing_kg <= fuel_kg <= @takeoff_kg
  claim any leg in @fuel.legs {
    leg.low_kg <= fuel_kg <= leg.high_kg
      and result.fraction() == center_of_gravity(load, leg, whole(fuel_kg))
  }

  leg = @fuel.leg_from(fuel_kg)
  cg_mm = ExactMm {
    top: i128(load.moment) * leg.run() + leg.scaled_mm_at(fuel_kg) * fuel_kg,
    bottom: i128(load.kg + fuel_kg) * leg.run(),
  }

  prove cg_mm.fraction() == center_of_gravity(load, leg, whole(fuel_kg))
  cg_mm
}

// The center of gravity to the nearest millimeter. It's for display, and nothing is decided by it.
pub fn Burn.rounded_cg_mm(self, load: Load, fuel_kg: Kg) -> Int {
  cg_mm = @exact_cg_mm(load, fuel_kg)
  Int((2 * cg_mm.top + cg_mm.bottom).floor_div(2 * cg_mm.bottom))
}

// How far under the envelope's highest corner the aircraft is at takeoff. No load can be heavier by
// more, but this isn't a margin, since the outline may end far lower at this center of gravity.
pub fn Burn.headroom_kg(self, load_kg: Int) -> Int {
  @envelope.heaviest_kg() - load_kg - @takeoff_kg
}

// How far under the bottom of the envelope the aircraft is at landing.
pub fn Burn.missing_kg(self, load_kg: Int) -> Int {
  @envelope.lightest_kg() - load_kg - @landing_kg
}

pub fn Burn.allows_weight(self, load_kg: Int) -> Bool {
  @headroom_kg(load_kg) >= 0 and @missing_kg(load_kg) <= 0
}

// Returns the stages, starting from the landing. A flight that burns no fuel has one.
pub fn Burn.stages(self, load_kg: Int) -> List<Stage> {
  claim every fuel_kg: Fraction {
    if fuel_kg.is_between(@landing_kg, @takeoff_kg) { is_covered(result, fuel_kg) }
  }

  claim every stage in result { @has_stage(stage, load_kg) }

  var stages = List<Stage>(), from_kg = @landing_kg
  loop {
    invariant every fuel_kg: Fraction {
      if fuel_kg.is_between(@landing_kg, from_kg) and not stages.is_empty() {
        is_covered(stages, fuel_kg)
      }
    }

    leg = @fuel.leg_from(from_kg)
    var to_kg = min(leg.high_kg, @takeoff_kg)
    if @envelope.next_corner_kg(load_kg + from_kg) is some(corner_kg) {
      to_kg = min(to_kg, corner_kg - load_kg)
    }

    stages.push(Stage { from_kg, to_kg, leg })
    if to_kg == @takeoff_kg { return stages }
    from_kg = to_kg
  }
}

// Whether this is a part of the burn that passes no entry of the fuel table and no corner.
pub spec fn Burn.has_stage(self, stage: Stage, load_kg: Int) -> Bool {
  @fuel.legs.has(stage.leg)
    and @landing_kg <= stage.from_kg
    and stage.to_kg <= @takeoff_kg
    and every band in @envelope.bands {
      if load_kg + stage.from_kg < band.high_kg { load_kg + stage.to_kg <= band.high_kg }
    }
}

spec fn is_covered(stages: [Stage], fuel_kg: Fraction) -> Bool {
  any stage in stages { fuel_kg.is_between(stage.from_kg, stage.to_kg) }
}

pub fn Stage.is_spanned_by(self, band: Band, load_kg: Int) -> Bool {
  band.spans(load_kg + @from_kg, load_kg + @to_kg)
}

spec fn Stage.is_inside(self, bands: [Band], load: Load, margins: Margins) -> Bool {
  every fuel_kg: Fraction {
    if fuel_kg.is_between(@from_kg, @to_kg) {
      any band in bands {
        is_in_band(
          band,
          whole(load.kg).plus(fuel_kg),
          center_of_gravity(load, @leg, fuel_kg),
          margins,
        )
      }
    }
  }
}

// Whether the whole stage is in this one band.
pub spec fn Stage.clears(self, band: Band, load: Load) -> Bool {
  band.low_kg <= load.kg + @from_kg
    and load.kg + @to_kg <= band.high_kg
    and every fuel_kg: Fraction {
      if fuel_kg.is_between(@from_kg, @to_kg) {
        moment_curve(band.forward, 0, load, @leg).scaled_at(fuel_kg) >= 0
          and moment_curve(band.aft, 0, load, @leg).scaled_at(fuel_kg) <= 0
      }
    }
}

fn Stage.stays_in_any(self, bands: [Band], load: Load, margins: Margins) -> Bool {
  claim if result { @is_inside(bands, load, margins) }
  claim if margins == Margins {} and (any band in bands { @clears(band, load) }) { result }

  for band in bands {
    if @stays_in(band, load, margins) { return true }
  }

  false
}

fn Stage.stays_in(self, band: Band, load: Load, margins: Margins) -> Bool {
  claim if result {
    every fuel_kg: Fraction {
      if fuel_kg.is_between(@from_kg, @to_kg) {
        is_in_band(
          band,
          whole(load.kg).plus(fuel_kg),
          center_of_gravity(load, @leg, fuel_kg),
          margins,
        )
      }
    }
  }

  claim if margins == Margins {} and @clears(band, load) { result }

  if not @is_spanned_by(band, load.kg) { return false }
  forward = moment_aft_of(band.forward, margins.forward_mm, load, @leg)
  aft = moment_aft_of(band.aft, -margins.aft_mm, load, @leg).negated()
  forward.lowest(@from_kg, @to_kg) >= 0 and aft.lowest(@from_kg, @to_kg) >= 0
}

// How near a stage comes to one edge of a band. `moment` is how much the load's moment could change
// toward that edge, and is negative if the stage is past it. It's least at about `fuel_kg`.
pub data Clearance { moment: Int, fuel_kg: Int }

// Returns the clearances from the forward edge and the aft edge.
pub fn Stage.clearances(self, band: Band, load: Load, margins: Margins) -> (Clearance, Clearance) {
  // Neither rules out a moment that would keep the stage in the band.
  claim every moment: Int {
    if margins == Margins {} and @clears(band, Load { ..load, moment }) {
      load.moment - result.0.moment <= moment <= load.moment + result.1.moment
    }
  } by {
    clearances_bound_moment(self, band, load, moment, result.0.moment, result.1.moment)
  }

  forward = moment_aft_of(band.forward, margins.forward_mm, load, @leg)
  aft = moment_aft_of(band.aft, -margins.aft_mm, load, @leg).negated()
  (@clearance(forward, band.forward), @clearance(aft, band.aft))
}

fn Stage.clearance(self, scaled_moment: Quadratic, edge: Segment) -> Clearance {
  claim @falls_below(scaled_moment.exact(), (result.moment + 1) * (edge.run() * @leg.run()))

  lowest = scaled_moment.lowest(@from_kg, @to_kg)
  moment = Int(lowest.floor_div(edge.run() * @leg.run()))
  proof falls_below_more(
    self,
    scaled_moment.exact(),
    lowest + 1,
    (moment + 1) * (edge.run() * @leg.run()),
  )
  Clearance { moment, fuel_kg: scaled_moment.lowest_place(@from_kg, @to_kg) }
}

// The whole aircraft's moment about the point that's `offset_mm` aft of the edge, as a function of
// the fuel aboard. It's multiplied by both segments' runs, so that nothing has to be divided.
fn moment_aft_of(edge: Segment, offset_mm: Int, load: Load, leg: Segment) -> Quadratic {
  claim every fuel_kg: Fraction {
    pivot_mm = edge.mm_at(whole(load.kg).plus(fuel_kg)).plus(whole(offset_mm))
    center_of_gravity(load, leg, fuel_kg).scaled_excess_over(pivot_mm)
      == fuel_kg.bottom * fuel_kg.bottom * result.scaled_at(fuel_kg)
  }

  claim result.exact() == moment_curve(edge, offset_mm, load, leg)

  (edge_run, leg_run) = (i128(edge.run()), i128(leg.run()))
  pivot = edge.scaled_mm_at(load.kg) + edge_run * offset_mm
  moment = Quadratic {
    a: edge_run * leg.rise() - leg_run * edge.rise(),
    b: edge_run * leg.scaled_mm_at(0) - leg_run * (pivot + i128(edge.rise()) * load.kg),
    c: edge_run * leg_run * load.moment - leg_run * pivot * load.kg,
  }

  prove every fuel_kg: Fraction {
    pivot_mm = edge.mm_at(whole(load.kg).plus(fuel_kg)).plus(whole(offset_mm))
    center_of_gravity(load, leg, fuel_kg).scaled_excess_over(pivot_mm)
      == fuel_kg.bottom * fuel_kg.bottom * moment.scaled_at(fuel_kg)
  } by {
    curve_is_moment(edge, offset_mm, load, leg, fuel_kg)
  }

  moment
}
