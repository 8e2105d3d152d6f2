// A slow and obvious version of the spec's rules, which calls none of the program's code.
import ./envelope { Corner }

// Whether the point at weight `kg / kg_scale` and center of gravity `mm / mm_scale` is on the
// outline or inside it. It's inside if a ray toward the nose crosses the outline an odd number of
// times.
pub fn is_in_outline(
  outline: [Corner],
  kg: i128,
  kg_scale: i128,
  mm: i128,
  mm_scale: i128,
) -> Bool {
  var is_inside = false
  for i, a in outline {
    b = outline[(i + 1) % outline.size]
    (a_up, a_aft) = (a.weight_kg * kg_scale - kg, a.cg_mm * mm_scale - mm)
    (b_up, b_aft) = (b.weight_kg * kg_scale - kg, b.cg_mm * mm_scale - mm)
    cross = a_aft * b_up - a_up * b_aft
    if cross == 0 and a_up.sign() * b_up.sign() <= 0 and a_aft.sign() * b_aft.sign() <= 0 {
      return true
    }

    if (a_up > 0) != (b_up > 0) and (cross < 0) == (b_up > a_up) { is_inside = not is_inside }
  }

  is_inside
}
