// Why the bands hold just what's inside the outline. A level is the part of the outline between the
// weights of two neighboring corners.
part of envelope

spec fn crosses_level(edge: Segment, low_kg: Int, high_kg: Int) -> Bool {
  edge.low_kg <= low_kg and high_kg <= edge.high_kg
}

// The rule of `encloses`, for just the edges that cross one level.
spec fn is_in_level(
  edges: [Segment],
  low_kg: Int,
  high_kg: Int,
  kg: Fraction,
  mm: Fraction,
) -> Bool {
  kg.is_between(low_kg, high_kg)
    and ((any edge in edges {
      crosses_level(edge, low_kg, high_kg) and edge.offset(kg, mm) == 0
    })
      or edges.count(edge => crosses_level(edge, low_kg, high_kg) and edge.offset(kg, mm) > 0) % 2
        == 1)
}

// Each edge is ahead of all the later ones.
spec fn run_aft(edges: [Segment], low_kg: Int, high_kg: Int) -> Bool {
  every j in 0..edges.size {
    every i in 0..j { edges[i].stays_ahead(edges[j], low_kg, high_kg) }
  }
}

proof fn neighbors_suffice(edges: [Segment], low_kg: Int, high_kg: Int) {
  require every k in 1..edges.size { edges[k - 1].stays_ahead(edges[k], low_kg, high_kg) }
  claim run_aft(edges, low_kg, high_kg)

  if edges.size > 1 {
    spec last = edges.size - 1
    neighbors_suffice(edges[..last], low_kg, high_kg)
    prove every i in 0..last - 1 { edges[i].stays_ahead(edges[last], low_kg, high_kg) } by {
      segment.ahead_is_transitive(edges[i], edges[last - 1], edges[last], low_kg, high_kg)
    }
  }
}

// If the positive numbers come first, their count says where they end.
proof fn positives_come_first(offsets: [Int]) {
  require every j in 0..offsets.size {
    every i in 0..j {
      if offsets[j] > 0 { offsets[i] > 0 }
    }
  }

  claim every i, offset in offsets { (offset > 0) == (i < offsets.count(n => n > 0)) }

  if offsets.size > 0 { positives_come_first(offsets[..offsets.size - 1]) }
}

// Going aft, a point's offsets are positive, then zero, then negative.
proof fn odd_is_between_a_pair(offsets: [Int]) {
  require offsets.size % 2 == 0
  require every j in 0..offsets.size {
    every i in 0..j {
      (if offsets[j] > 0 { offsets[i] > 0 }) and (if offsets[j] >= 0 { offsets[i] >= 0 })
    }
  }

  claim (any k in 0..offsets.size / 2 { offsets[2 * k] >= 0 and offsets[2 * k + 1] <= 0 })
    == (offsets.has(0) or offsets.count(n => n > 0) % 2 == 1)

  positives_come_first(offsets)
  spec count = offsets.count(n => n > 0)
  if not offsets.has(0) and count % 2 == 1 {
    prove offsets[2 * (count / 2)] >= 0 and offsets[2 * (count / 2) + 1] <= 0
  }
}

proof fn pairs_make_up_level(
  edges: [Segment],
  crossed: [Segment],
  bands: [Band],
  low_kg: Int,
  high_kg: Int,
  kg: Fraction,
  mm: Fraction,
) {
  require 0 <= low_kg < high_kg <= max_kg, mm.bottom > 0
  require is_permutation(crossed, edges.filter(edge => crosses_level(edge, low_kg, high_kg)))
  require run_aft(crossed, low_kg, high_kg), crossed.size == 2 * bands.size
  require every k, band in bands {
    band.low_kg == low_kg
      and band.high_kg == high_kg
      and band.forward == crossed[2 * k]
      and band.aft == crossed[2 * k + 1]
  }

  claim any_holds(bands, kg, mm) == is_in_level(edges, low_kg, high_kg, kg, mm)

  if kg.is_between(low_kg, high_kg) {
    spec offsets = crossed.map(edge => edge.offset(kg, mm))
    prove every j in 0..offsets.size {
      every i in 0..j {
        (if offsets[j] > 0 { offsets[i] > 0 }) and (if offsets[j] >= 0 { offsets[i] >= 0 })
      }
    } by {
      segment.aft_of_both(crossed[i], crossed[j], low_kg, high_kg, kg, mm)
    }

    odd_is_between_a_pair(offsets)
    prove offsets.count(n => n > 0) == crossed.count(edge => edge.offset(kg, mm) > 0)
    prove offsets.count(n => n > 0)
      == edges.count(edge => crosses_level(edge, low_kg, high_kg) and edge.offset(kg, mm) > 0)
    prove offsets.has(0) == any edge in edges {
      crosses_level(edge, low_kg, high_kg) and edge.offset(kg, mm) == 0
    }

    prove any_holds(bands, kg, mm)
      == any k in 0..offsets.size / 2 { offsets[2 * k] >= 0 and offsets[2 * k + 1] <= 0 }
  }
}

spec fn are_rising(weights: [PositiveKg]) -> Bool {
  every j in 0..weights.size {
    every i in 0..j { weights[i] < weights[j] }
  }
}

spec fn are_the_corners(weights: [PositiveKg], edges: [Segment]) -> Bool {
  are_rising(weights) and every edge in edges {
    (any w in weights { w == edge.low_kg }) and any w in weights { w == edge.high_kg }
  }
}

proof fn sides_end_at_corners(outline: [Corner], weights: [PositiveKg]) {
  require are_rising(weights), every corner in outline { weights.has(corner.weight_kg) }
  claim are_the_corners(weights, sloping_sides(outline))
}

proof fn levels_make_up_outline(
  outline: [Corner],
  weights: [PositiveKg],
  kg: Fraction,
  mm: Fraction,
) {
  require kg.bottom > 0, are_the_corners(weights, sloping_sides(outline))
  claim encloses(outline, kg, mm) == any k in 1..weights.size {
    is_in_level(sloping_sides(outline), weights[k - 1], weights[k], kg, mm)
  }

  spec edges = sloping_sides(outline)
  prove every k in 1..weights.size {
    if is_in_level(edges, weights[k - 1], weights[k], kg, mm) { encloses(outline, kg, mm) }
  } by {
    crossed_just_above(edges, weights, k, kg, mm)
    crossed_just_below(edges, weights, k, kg, mm)
  }

  if weights.find_where(w => kg.top < w * kg.bottom) is some(above) and above > 0 {
    crossed_just_above(edges, weights, above, kg, mm)
  } else {
    prove every edge in edges { not spans_above(edge, kg) }
  }

  if weights.find_where(w => kg.top <= w * kg.bottom) is some(below) and below > 0 {
    crossed_just_below(edges, weights, below, kg, mm)
  } else {
    prove every edge in edges { not spans_below(edge, kg) }
  }
}

proof fn crossed_just_above(
  edges: [Segment],
  weights: [PositiveKg],
  k: Int,
  kg: Fraction,
  mm: Fraction,
) {
  require 1 <= k < weights.size, are_the_corners(weights, edges)
  claim if kg.is_between(weights[k - 1], weights[k]) and kg.top < weights[k] * kg.bottom {
    is_in_level(edges, weights[k - 1], weights[k], kg, mm) == is_inside_above(edges, kg, mm)
  }

  spec (low_kg, high_kg) = (weights[k - 1], weights[k])
  if kg.is_between(low_kg, high_kg) and kg.top < high_kg * kg.bottom {
    prove every w in weights { w <= low_kg or high_kg <= w }
  }
}

proof fn crossed_just_below(
  edges: [Segment],
  weights: [PositiveKg],
  k: Int,
  kg: Fraction,
  mm: Fraction,
) {
  require 1 <= k < weights.size, are_the_corners(weights, edges)
  claim if kg.is_between(weights[k - 1], weights[k]) and kg.top > weights[k - 1] * kg.bottom {
    is_in_level(edges, weights[k - 1], weights[k], kg, mm) == is_inside_below(edges, kg, mm)
  }

  spec (low_kg, high_kg) = (weights[k - 1], weights[k])
  if kg.is_between(low_kg, high_kg) and kg.top > low_kg * kg.bottom {
    prove every w in weights { w <= low_kg or high_kg <= w }
  }
}

// A point that's in some band isn't just outside another one.
pub proof fn bands_keep_apart(bands: [Band], band: Band, other: Band, kg: Fraction, mm: Fraction) {
  require are_in_order(bands), bands.has(band), bands.has(other), other.holds(kg, mm)
  require kg.room_in(band.low_kg, band.high_kg) > 0, mm.bottom > 0
  claim if band.aft.offset(kg, mm) > 0 {
    max_kg * max_kg * band.aft.offset(kg, mm) >= kg.room_in(band.low_kg, band.high_kg) * mm.bottom
  }

  claim if band.forward.offset(kg, mm) < 0 {
    max_kg * max_kg * -band.forward.offset(kg, mm)
      >= kg.room_in(band.low_kg, band.high_kg) * mm.bottom
  }

  spec (low_kg, high_kg) = (band.low_kg, band.high_kg)
  segment.aft_of_both(band.forward, band.aft, low_kg, high_kg, kg, mm)
  if band.comes_before(other) {
    segment.aft_of_both(band.aft, other.forward, low_kg, high_kg, kg, mm)
  } else if other.comes_before(band) {
    segment.aft_of_both(other.aft, band.forward, low_kg, high_kg, kg, mm)
  }
}

spec fn Band.holds_rise(self, from_kg: Int, to_kg: Int, mm: Fraction) -> Bool {
  every kg: Fraction {
    if kg.is_between(from_kg, to_kg) { @holds(kg, mm) }
  }
}

proof fn band_is_convex(band: Band, from_kg: Int, to_kg: Int, mm: Fraction) {
  require band.holds(whole(from_kg), mm), band.holds(whole(to_kg), mm)
  claim band.holds_rise(from_kg, to_kg, mm)

  prove every kg: Fraction {
    if kg.is_between(from_kg, to_kg) { band.holds(kg, mm) }
  } by {
    segment.keeps_hand(band.forward, from_kg, to_kg, kg, mm)
    segment.keeps_hand(band.aft, from_kg, to_kg, kg, mm)
  }
}
