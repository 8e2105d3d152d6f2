// Tells the search quickly how well balanced a load is. At each weight, the moments that are safe
// for the whole burn form a window, or several if the envelope has a notch.
import ./balance { Burn, Load, Margins }

// It's empty if `low` is above `high`.
data Window { low: Int, high: Int }

pub type Windows { burn: Burn, by_kg: Map<Int, List<Window>> }

pub fn Windows.new(burn: Burn) -> Windows { Windows { burn, by_kg: Map() } }

// Returns how much the load's moment could change either way and still be safe. It's negative for a
// load that's out of balance, and none for one whose weight is outside the envelope.
pub fn Windows.slack(edit self, load: Load) -> Int? {
  if not @burn.allows_weight(load.kg) { return none }
  var best: Int? = none
  for window in @by_kg.get_or_insert_by(load.kg, () => windows_at(@burn, load.kg)) {
    slack = min(load.moment - window.low, window.high - load.moment)
    best = max(best else slack, slack)
  }

  best
}

// If no moment is safe, this returns one empty window, which still shows the search which way to
// go.
fn windows_at(burn: Burn, kg: Int) -> List<Window> {
  var windows: List<Window> = [Window { low: Int.min_value(), high: Int.max_value() }]
  var narrowed = List<Window>()
  for stage in burn.stages(kg) {
    for band in burn.envelope.bands {
      if not stage.is_spanned_by(band, kg) { continue }
      (forward, aft) = stage.clearances(band, Load { kg, moment: 0 }, Margins {})
      for window in windows {
        narrowed.push(Window {
          low: max(window.low, -forward.moment),
          high: min(window.high, aft.moment),
        })
      }
    }

    widest =
      narrowed.max_by(window => window.high - window.low) else panic("a band spans each stage")
    narrowed.retain(window => window.low <= window.high)
    if narrowed.is_empty() { narrowed.push(widest) }
    swap(edit windows, edit narrowed)
    narrowed.clear()
  }

  windows
}
