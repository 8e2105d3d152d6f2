// Why the check's answer about the bands is also the answer about the outline.
part of balance

proof fn stages_make_up_burn(burn: Burn, stages: [Stage], load: Load, margins: Margins) {
  require every fuel_kg: Fraction {
    if fuel_kg.is_between(burn.landing_kg, burn.takeoff_kg) { is_covered(stages, fuel_kg) }
  }

  require every stage in stages {
    burn.fuel.legs.has(stage.leg) and stage.is_inside(burn.envelope.bands, load, margins)
  }

  claim burn.is_inside_throughout(load, margins)
}

pub proof fn bands_lie_in_outline(burn: Burn, load: Load, margins: Margins, shift_mm: Fraction) {
  require burn.is_inside_throughout(load, margins)
  require shift_mm.is_between(-margins.forward_mm, margins.aft_mm)
  claim burn.stays_in_outline(load, shift_mm)

  prove every fuel_kg: Fraction, leg: Segment, band: Band {
    if is_in_band(
      band,
      whole(load.kg).plus(fuel_kg),
      center_of_gravity(load, leg, fuel_kg),
      margins,
    ) and burn.envelope.bands.has(band) {
      is_enclosed(burn, load, shift_mm, leg, fuel_kg)
    }
  } by {
    spec (total_kg, cg_mm) = (whole(load.kg).plus(fuel_kg), center_of_gravity(load, leg, fuel_kg))
    cg_is_proper(load, leg, fuel_kg)
    shift_stays_in_band(band, total_kg, cg_mm, margins, shift_mm)
    prove cg_mm.plus(shift_mm).bottom > 0
    prove envelope.any_holds(burn.envelope.bands, total_kg, cg_mm.plus(shift_mm))
  }
}

proof fn cg_is_proper(load: Load, leg: Segment, fuel_kg: Fraction) {
  require fuel_kg.bottom > 0, whole(load.kg).plus(fuel_kg).top > 0
  claim center_of_gravity(load, leg, fuel_kg).bottom > 0
}

proof fn shift_stays_in_band(
  band: Band,
  kg: Fraction,
  mm: Fraction,
  margins: Margins,
  shift_mm: Fraction,
) {
  require is_in_band(band, kg, mm, margins), mm.bottom > 0
  require shift_mm.is_between(-margins.forward_mm, margins.aft_mm)
  claim band.holds(kg, mm.plus(shift_mm))

  shift_keeps_order(
    band.forward.mm_at(kg),
    band.aft.mm_at(kg),
    mm,
    margins.forward_mm,
    margins.aft_mm,
    shift_mm,
  )
}

proof fn shift_keeps_order(
  low: Fraction,
  high: Fraction,
  x: Fraction,
  below: Int,
  above: Int,
  shift: Fraction,
) {
  require low.bottom > 0, high.bottom > 0, x.bottom > 0, shift.is_between(-below, above)
  require low.plus(whole(below)).is_at_most(x), x.is_at_most(high.plus(whole(-above)))
  claim x.plus(shift).scaled_excess_over(low) >= 0, x.plus(shift).scaled_excess_over(high) <= 0

  prove x.plus(shift).scaled_excess_over(low)
    == -low.plus(whole(below)).scaled_excess_over(x) * shift.bottom
      + (shift.top + below * shift.bottom) * (x.bottom * low.bottom)
  prove x.plus(shift).scaled_excess_over(high)
    == x.scaled_excess_over(high.plus(whole(-above))) * shift.bottom
      - (above * shift.bottom - shift.top) * (x.bottom * high.bottom)
}

spec fn Stage.falls_below(self, f: Parabola, limit: Int) -> Bool {
  any x: Fraction {
    x.is_between(@from_kg, @to_kg) and f.scaled_at(x) < limit * x.bottom * x.bottom
  }
}

proof fn falls_below_more(stage: Stage, f: Parabola, limit: Int, higher: Int) {
  require stage.falls_below(f, limit), limit <= higher
  claim stage.falls_below(f, higher)
}

proof fn clearances_bound_moment(
  stage: Stage,
  band: Band,
  load: Load,
  moment: Int,
  forward: Int,
  aft: Int,
) {
  require Int.min_value() <= moment <= Int.max_value()
  require stage.clears(band, Load { ..load, moment })
  require stage.falls_below(
    moment_curve(band.forward, 0, load, stage.leg),
    (forward + 1) * (band.forward.run() * stage.leg.run()),
  )
  require stage.falls_below(
    moment_curve(band.aft, 0, load, stage.leg).negated(),
    (aft + 1) * (band.aft.run() * stage.leg.run()),
  )
  claim load.moment - forward <= moment <= load.moment + aft

  spec (leg, moved) = (stage.leg, Load { ..load, moment })
  prove every x: Fraction {
    if x.is_between(stage.from_kg, stage.to_kg)
        and moment_curve(band.forward, 0, load, leg).scaled_at(x)
          < (forward + 1) * (band.forward.run() * leg.run()) * x.bottom * x.bottom {
      load.moment - forward <= moment
    }
  } by {
    moment_lifts_curve(band.forward, load, moved, leg, x, forward + 1)
  }

  prove every x: Fraction {
    if x.is_between(stage.from_kg, stage.to_kg)
        and moment_curve(band.aft, 0, load, leg).negated().scaled_at(x)
          < (aft + 1) * (band.aft.run() * leg.run()) * x.bottom * x.bottom {
      moment <= load.moment + aft
    }
  } by {
    moment_lifts_curve(band.aft, moved, load, leg, x, aft + 1)
  }
}

proof fn moment_lifts_curve(
  edge: Segment,
  a: Load,
  b: Load,
  leg: Segment,
  x: Fraction,
  change: Int,
) {
  require a.kg == b.kg, x.bottom > 0
  require moment_curve(edge, 0, a, leg).scaled_at(x) - moment_curve(edge, 0, b, leg).scaled_at(x)
    < change * (edge.run() * leg.run()) * x.bottom * x.bottom
  claim a.moment - b.moment < change

  spec scale = edge.run() * leg.run() * x.bottom * x.bottom
  prove scale > 0
  prove moment_curve(edge, 0, a, leg).scaled_at(x) - moment_curve(edge, 0, b, leg).scaled_at(x)
    == (a.moment - b.moment) * scale
}

// What `moment_aft_of` works out, with no limit on its numbers.
spec fn moment_curve(edge: Segment, offset_mm: Int, load: Load, leg: Segment) -> Parabola {
  (pivot, arm) = (line_of(edge, load.kg, offset_mm), line_of(leg, 0, 0))
  Parabola {
    a: pivot.run * arm.rise - arm.run * pivot.rise,
    b: pivot.run * arm.start - arm.run * (pivot.start + pivot.rise * load.kg),
    c: pivot.run * arm.run * load.moment - arm.run * pivot.start * load.kg,
  }
}

spec fn line_of(segment: Segment, start_kg: Int, offset_mm: Int) -> Line {
  (run, rise) = (segment.high_kg - segment.low_kg, segment.high_mm - segment.low_mm)
  Line {
    run,
    start: segment.low_mm * run + rise * (start_kg - segment.low_kg) + run * offset_mm,
    rise,
  }
}

proof fn curve_is_moment(
  edge: Segment,
  offset_mm: Int,
  load: Load,
  leg: Segment,
  fuel_kg: Fraction,
) {
  claim center_of_gravity(load, leg, fuel_kg)
      .scaled_excess_over(edge.mm_at(whole(load.kg).plus(fuel_kg)).plus(whole(offset_mm)))
    == fuel_kg.bottom * fuel_kg.bottom * moment_curve(edge, offset_mm, load, leg).scaled_at(fuel_kg)

  cross_multiply(
    load,
    fuel_kg,
    leg.mm_at(fuel_kg),
    line_of(leg, 0, 0),
    edge.mm_at(whole(load.kg).plus(fuel_kg)).plus(whole(offset_mm)),
    line_of(edge, load.kg, offset_mm),
    moment_curve(edge, offset_mm, load, leg),
  )
}

// The distance (start + rise·x) / run, where x is the fuel aboard.
spec data Line { run: Int, start: Int, rise: Int }

spec fn Line.gives(self, x: Fraction, mm: Fraction) -> Bool {
  mm.bottom == @run * x.bottom and mm.top == @start * x.bottom + @rise * x.top
}

// The algebra behind `moment_aft_of`, with each segment reduced to three numbers.
proof fn cross_multiply(
  load: Load,
  x: Fraction,
  arm_mm: Fraction,
  arm: Line,
  pivot_mm: Fraction,
  pivot: Line,
  moment: Parabola,
) {
  require arm.gives(x, arm_mm), pivot.gives(x, pivot_mm)
  require moment.a == pivot.run * arm.rise - arm.run * pivot.rise
  require moment.b == pivot.run * arm.start - arm.run * (pivot.start + pivot.rise * load.kg)
  require moment.c == pivot.run * arm.run * load.moment - arm.run * pivot.start * load.kg
  claim whole(load.moment)
      .plus(x.times(arm_mm))
      .over(whole(load.kg).plus(x))
      .scaled_excess_over(pivot_mm)
    == x.bottom * x.bottom * moment.scaled_at(x)
}
