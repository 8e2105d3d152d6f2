// Why the check's answer about the bands is also the answer about the outline.
part of balance

proof fn stages_make_up_burn(burn: Burn, stages: [Stage], load: Load, margins: Margins) {
  require every fuel_kg: Fraction {
    if fuel_kg.is_between(burn.landing_kg, burn.takeoff_kg) { is_covered(stages, fuel_kg) }
  }

  require every stage in stages {
    burn.fuel.legs.has(stage.leg) and stage.is_inside(burn.envelope.bands, load, margins)
  }

  claim burn.is_inside_throughout(load, margins)

  prove every stage in stages {
    every fuel_kg: Fraction {
      if fuel_kg.is_between(stage.from_kg, stage.to_kg) {
        burn.is_inside_at(load, margins, fuel_kg)
      }
    }
  } by {
    prove fuel_kg.is_between(stage.leg.low_kg, stage.leg.high_kg)
  }
}

pub proof fn bands_lie_in_outline(burn: Burn, load: Load, margins: Margins, shift_mm: Fraction) {
  require burn.is_inside_throughout(load, margins)
  require shift_mm.is_between(-margins.forward_mm, margins.aft_mm)
  claim burn.stays_in_outline(load, shift_mm)

  prove every fuel_kg: Fraction, leg: Segment, band: Band {
    if is_in_band(
      band,
      whole(load.kg).plus(fuel_kg),
      center_of_gravity(load, leg, fuel_kg),
      margins,
    ) and burn.envelope.bands.has(band) {
      is_enclosed(burn, load, shift_mm, leg, fuel_kg)
    }
  } by {
    spec (total_kg, cg_mm) = (whole(load.kg).plus(fuel_kg), center_of_gravity(load, leg, fuel_kg))
    cg_is_proper(load, leg, fuel_kg)
    shift_stays_in_band(band, total_kg, cg_mm, margins, shift_mm)
    prove cg_mm.plus(shift_mm).bottom > 0
    prove envelope.any_holds(burn.envelope.bands, total_kg, cg_mm.plus(shift_mm))
  }
}

proof fn cg_is_proper(load: Load, leg: Segment, fuel_kg: Fraction) {
  require fuel_kg.bottom > 0, whole(load.kg).plus(fuel_kg).top > 0
  claim center_of_gravity(load, leg, fuel_kg).bottom > 0
}

proof fn shift_stays_in_band(
  band: Band,
  kg: Fraction,
  mm: Fraction,
  margins: Margins,
  shift_mm: Fraction,
) {
  require is_in_band(band, kg, mm, margins), mm.bottom > 0
  require shift_mm.is_between(-margins.forward_mm, margins.aft_mm)
  claim band.holds(kg, mm.plus(shift_mm))

  shift_keeps_order(
    band.forward.mm_at(kg),
    band.aft.mm_at(kg),
    mm,
    margins.forward_mm,
    margins.aft_mm,
    shift_mm,
  )
}

proof fn shift_keeps_order(
  low: Fraction,
  high: Fraction,
  x: Fraction,
  below: Int,
  above: Int,
  shift: Fraction,
) {
  require low.bottom > 0, high.bottom > 0, x.bottom > 0, shift.is_between(-below, above)
  require low.plus(whole(below)).is_at_most(x), x.is_at_most(high.plus(whole(-above)))
  claim x.plus(shift).scaled_excess_over(low) >= 0, x.plus(shift).scaled_excess_over(high) <= 0

  prove x.plus(shift).scaled_excess_over(low)
    == -low.plus(whole(below)).scaled_excess_over(x) * shift.bottom
      + (shift.top + below * shift.bottom) * (x.bottom * low.bottom)
  prove x.plus(shift).scaled_excess_over(high)
    == x.scaled_excess_over(high.plus(whole(-above))) * shift.bottom
      - (above * shift.bottom - shift.top) * (x.bottom * high.bottom)
}
