// Why a burn that stays inside the outline stays in one band for the whole of each stage. So the
// check, which looks for such a band, refuses no safe load.
part of balance

pub proof fn outline_limits_weight(burn: Burn, load: Load) {
  claim if burn.stays_in_outline(load, whole(0)) {
    burn.envelope.lightest_kg() <= load.kg + burn.landing_kg
      and load.kg + burn.takeoff_kg <= burn.envelope.heaviest_kg()
  }

  if burn.stays_in_outline(load, whole(0)) {
    is_in_a_band(burn, load, whole(burn.landing_kg))
    is_in_a_band(burn, load, whole(burn.takeoff_kg))
    prove every band in burn.envelope.bands {
      burn.envelope.lightest_kg() <= band.low_kg and band.high_kg <= burn.envelope.heaviest_kg()
    }
  }
}

spec fn holds_load(band: Band, load: Load, leg: Segment, fuel_kg: Fraction) -> Bool {
  band.holds(whole(load.kg).plus(fuel_kg), center_of_gravity(load, leg, fuel_kg))
}

proof fn is_in_a_band(burn: Burn, load: Load, fuel_kg: Fraction) {
  require burn.stays_in_outline(load, whole(0)),
    fuel_kg.is_between(burn.landing_kg, burn.takeoff_kg)
  claim any leg in burn.fuel.legs {
    fuel_kg.is_between(leg.low_kg, leg.high_kg)
      and any band in burn.envelope.bands { holds_load(band, load, leg, fuel_kg) }
  }

  prove every leg in burn.fuel.legs {
    if is_enclosed(burn, load, whole(0), leg, fuel_kg) {
      any band in burn.envelope.bands { holds_load(band, load, leg, fuel_kg) }
    }
  }
}

// Strictly inside a stage, only the stage's own leg of the fuel table applies.
proof fn middle_is_in_a_band(burn: Burn, load: Load, stage: Stage, fuel_kg: Fraction) {
  require burn.stays_in_outline(load, whole(0)), burn.has_stage(stage, load.kg)
  require fuel_kg.bottom > 0, fuel_kg.room_in(stage.from_kg, stage.to_kg) > 0
  claim any band in burn.envelope.bands { holds_load(band, load, stage.leg, fuel_kg) }

  is_in_a_band(burn, load, fuel_kg)
  prove every leg in burn.fuel.legs {
    if fuel_kg.is_between(leg.low_kg, leg.high_kg) { leg == stage.leg }
  }
}

proof fn offset_is_curve(edge: Segment, load: Load, leg: Segment, fuel_kg: Fraction) {
  claim edge.offset(whole(load.kg).plus(fuel_kg), center_of_gravity(load, leg, fuel_kg))
    == fuel_kg.bottom * fuel_kg.bottom * moment_curve(edge, 0, load, leg).scaled_at(fuel_kg)

  curve_is_moment(edge, 0, load, leg, fuel_kg)
}

pub proof fn outline_means_one_band(burn: Burn, load: Load, stage: Stage) {
  require burn.has_stage(stage, load.kg)
  claim if burn.stays_in_outline(load, whole(0)) {
    any band in burn.envelope.bands { stage.clears(band, load) }
  }

  if not burn.stays_in_outline(load, whole(0)) { return }
  if stage.from_kg == stage.to_kg {
    is_in_a_band(burn, load, whole(stage.from_kg))
    prove every leg in burn.fuel.legs {
      every band in burn.envelope.bands {
        if leg.low_kg <= stage.from_kg <= leg.high_kg
            and holds_load(band, load, leg, whole(stage.from_kg)) {
          stage.clears(band, load)
        }
      }
    } by {
      instant_clears(stage, band, load, leg)
    }
  } else {
    spec start = Fraction { top: 2 * stage.from_kg + 1, bottom: 2 }
    middle_is_in_a_band(burn, load, stage, start)
    prove every band in burn.envelope.bands {
      if holds_load(band, load, stage.leg, start) { stage.clears(band, load) }
    } by {
      first_band_clears(burn, load, stage, band)
    }
  }
}

// A stage that burns no fuel may be where two legs meet.
proof fn instant_clears(stage: Stage, band: Band, load: Load, leg: Segment) {
  require stage.from_kg == stage.to_kg, holds_load(band, load, leg, whole(stage.from_kg))
  require leg == stage.leg
    or (leg.high_kg == stage.from_kg == stage.leg.low_kg and leg.high_mm == stage.leg.low_mm)
    or (leg.low_kg == stage.from_kg == stage.leg.high_kg and leg.low_mm == stage.leg.high_mm)
  claim stage.clears(band, load)

  offset_is_curve(band.forward, load, leg, whole(stage.from_kg))
  offset_is_curve(band.aft, load, leg, whole(stage.from_kg))
  prove every fuel_kg: Fraction {
    if fuel_kg.is_between(stage.from_kg, stage.to_kg) {
      moment_curve(band.forward, 0, load, stage.leg).scaled_at(fuel_kg) >= 0
        and moment_curve(band.aft, 0, load, stage.leg).scaled_at(fuel_kg) <= 0
    }
  } by {
    same_sign(band.forward, load, leg, stage.leg, stage.from_kg, fuel_kg)
    same_sign(band.aft, load, leg, stage.leg, stage.from_kg, fuel_kg)
  }
}

proof fn same_sign(edge: Segment, load: Load, a: Segment, b: Segment, kg: Int, same_kg: Fraction) {
  require same_kg.bottom > 0, same_kg.top == kg * same_kg.bottom
  require a == b
    or (a.high_kg == kg == b.low_kg and a.high_mm == b.low_mm)
    or (a.low_kg == kg == b.high_kg and a.low_mm == b.high_mm)
  claim (moment_curve(edge, 0, load, a).scaled_at(whole(kg)) >= 0)
    == (moment_curve(edge, 0, load, b).scaled_at(same_kg) >= 0)
  claim (moment_curve(edge, 0, load, a).scaled_at(whole(kg)) <= 0)
    == (moment_curve(edge, 0, load, b).scaled_at(same_kg) <= 0)

  spec (f, g) = (moment_curve(edge, 0, load, a), moment_curve(edge, 0, load, b))
  prove f.scaled_at(whole(kg)) * (b.high_kg - b.low_kg)
    == g.scaled_at(whole(kg)) * (a.high_kg - a.low_kg)
  prove g.scaled_at(same_kg) == g.scaled_at(whole(kg)) * (same_kg.bottom * same_kg.bottom)
}

// The band that the stage is in after half a kilogram is the one that it stays in.
proof fn first_band_clears(burn: Burn, load: Load, stage: Stage, band: Band) {
  require burn.stays_in_outline(load, whole(0)), burn.has_stage(stage, load.kg)
  require burn.envelope.bands.has(band), stage.from_kg < stage.to_kg
  require holds_load(band, load, stage.leg, Fraction { top: 2 * stage.from_kg + 1, bottom: 2 })
  claim stage.clears(band, load)

  spec (from_kg, to_kg, k) = (stage.from_kg, stage.to_kg, max_kg * max_kg)
  spec ahead = moment_curve(band.forward, 0, load, stage.leg).negated()
  spec behind = moment_curve(band.aft, 0, load, stage.leg)
  prove band.low_kg <= load.kg + from_kg and load.kg + to_kg <= band.high_kg
  prove every x: Fraction {
    if x.bottom > 0 and x.room_in(from_kg, to_kg) > 0 {
      (if ahead.scaled_at(x) > 0 {
        k * ahead.scaled_at(x) >= x.room_in(from_kg, to_kg) * x.bottom
      })
        and (if behind.scaled_at(x) > 0 {
          k * behind.scaled_at(x) >= x.room_in(from_kg, to_kg) * x.bottom
        })
    }
  } by {
    never_just_outside(burn, load, stage, band, x)
  }

  offset_is_curve(band.forward, load, stage.leg, Fraction { top: 2 * from_kg + 1, bottom: 2 })
  offset_is_curve(band.aft, load, stage.leg, Fraction { top: 2 * from_kg + 1, bottom: 2 })
  prove every x: Fraction {
    if x.is_between(from_kg, to_kg) {
      moment_curve(band.forward, 0, load, stage.leg).scaled_at(x) >= 0 and behind.scaled_at(x) <= 0
    }
  } by {
    quadratic.cannot_jump(ahead, from_kg, to_kg, k, x)
    quadratic.cannot_jump(behind, from_kg, to_kg, k, x)
  }
}

proof fn never_just_outside(burn: Burn, load: Load, stage: Stage, band: Band, x: Fraction) {
  require burn.stays_in_outline(load, whole(0)), burn.has_stage(stage, load.kg)
  require burn.envelope.bands.has(band), x.bottom > 0, x.room_in(stage.from_kg, stage.to_kg) > 0
  require band.low_kg <= load.kg + stage.from_kg, load.kg + stage.to_kg <= band.high_kg
  claim {
    ahead = moment_curve(band.forward, 0, load, stage.leg).negated().scaled_at(x)
    if ahead > 0 {
      max_kg * max_kg * ahead >= x.room_in(stage.from_kg, stage.to_kg) * x.bottom
    }
  }

  claim {
    behind = moment_curve(band.aft, 0, load, stage.leg).scaled_at(x)
    if behind > 0 {
      max_kg * max_kg * behind >= x.room_in(stage.from_kg, stage.to_kg) * x.bottom
    }
  }

  spec (kg, mm) = (whole(load.kg).plus(x), center_of_gravity(load, stage.leg, x))
  spec (room, band_room) =
    (x.room_in(stage.from_kg, stage.to_kg), kg.room_in(band.low_kg, band.high_kg))
  middle_is_in_a_band(burn, load, stage, x)
  prove band_room >= room and kg.top >= x.bottom
  cg_bottom_is_large(load, stage.leg, x)
  if burn.envelope.bands.first_where(other => holds_load(other, load, stage.leg, x))
      is some(other) {
    envelope.bands_keep_apart(burn.envelope.bands, band, other, kg, mm)
  }

  offset_is_curve(band.forward, load, stage.leg, x)
  offset_is_curve(band.aft, load, stage.leg, x)
  cancel_bottoms(
    -band.forward.offset(kg, mm),
    moment_curve(band.forward, 0, load, stage.leg).negated().scaled_at(x),
    x.bottom,
    mm.bottom,
    room,
    band_room,
  )
  cancel_bottoms(
    band.aft.offset(kg, mm),
    moment_curve(band.aft, 0, load, stage.leg).scaled_at(x),
    x.bottom,
    mm.bottom,
    room,
    band_room,
  )
}

proof fn cg_bottom_is_large(load: Load, leg: Segment, x: Fraction) {
  require whole(load.kg).plus(x).top >= x.bottom > 0
  claim center_of_gravity(load, leg, x).bottom >= x.bottom * x.bottom * x.bottom > 0
}

proof fn cancel_bottoms(
  offset: Int,
  value: Int,
  bottom: Int,
  large: Int,
  room: Int,
  more_room: Int,
) {
  require offset == bottom * bottom * value,
    bottom > 0,
    large >= bottom * bottom * bottom,
    0 < room <= more_room
  require if offset > 0 { max_kg * max_kg * offset >= more_room * large }
  claim if value > 0 { max_kg * max_kg * value >= room * bottom }

  prove more_room * large >= room * (bottom * bottom * bottom)
}
