// Tells the search quickly how well balanced a load is. At each weight, the moments that are safe
// for the whole burn form a window, or several if the envelope has a notch.
import ./balance { Burn, Load, Margins }
import ./fraction { whole }

// It's empty if `low` is above `high`.
pub data Window { low: Int, high: Int }

pub type Windows { pub readonly burn: Burn, by_kg: Map<Int, List<Window>> }
  claim every kg, windows in @by_kg { miss_nothing(windows, @burn, kg) }

// Whether every moment that's safe at this weight is in one of the windows.
spec fn miss_nothing(windows: [Window], burn: Burn, kg: Int) -> Bool {
  every moment: Int {
    if burn.stays_in_outline(Load { kg, moment }, whole(0)) { any_has(windows, moment) }
  }
}

spec fn any_has(windows: [Window], moment: Int) -> Bool {
  any window in windows { window.low <= moment <= window.high }
}

pub fn Windows.new(burn: Burn) -> Windows { Windows { burn, by_kg: Map() } }

// Returns how much the load's moment could change either way and still be safe. It's negative for a
// load that's out of balance, and none for one whose weight is outside the envelope.
pub fn Windows.slack(edit self, load: Load) -> Int? {
  claim @burn == old @burn
  claim if @burn.stays_in_outline(load, whole(0)) { result is some(slack) and slack >= 0 }

  proof balance.outline_limits_weight(@burn, load)
  if not @burn.allows_weight(load.kg) { return none }
  best_slack(@by_kg.get_or_insert_by(load.kg, () => windows_at(@burn, load.kg)), load.moment)
}

pub fn best_slack(windows: [Window], moment: Int) -> Int? {
  claim if any_has(windows, moment) { result is some(slack) and slack >= 0 }

  var best: Int? = none
  for window in windows {
    slack = min(moment - window.low, window.high - moment)
    best = max(best else slack, slack)
  }

  best
}

// If no moment is safe by these margins, this returns one empty window, which still shows the
// search which way to go.
pub fn windows_at(burn: Burn, kg: Int, margins: Margins = Margins {}) -> List<Window> {
  // A verdict rests only on the windows with no margins. The others are just for centering.
  spec has_no_margins = margins == Margins {}
  claim if has_no_margins { miss_nothing(result, burn, kg) }

  var windows: List<Window> = [Window { low: Int.min_value(), high: Int.max_value() }]
  var narrowed = List<Window>()
  for stage in burn.stages(kg) {
    invariant if has_no_margins { miss_nothing(windows, burn, kg) }

    for b, band in burn.envelope.bands {
      invariant every moment: Int {
        if has_no_margins
            and any_has(windows, moment)
            and any done in burn.envelope.bands[..b] { stage.clears(done, Load { kg, moment }) } {
          any_has(narrowed, moment)
        }
      }

      if not stage.is_spanned_by(band, kg) { continue }
      (forward, aft) = stage.clearances(band, Load { kg, moment: 0 }, margins)
      spec before = narrowed
      for w, window in windows {
        invariant every moment: Int {
          if any_has(before, moment)
              or (any_has(windows[..w], moment) and -forward.moment <= moment <= aft.moment) {
            any_has(narrowed, moment)
          }
        }

        narrowed.push(Window {
          low: max(window.low, -forward.moment),
          high: min(window.high, aft.moment),
        })
      }
    }

    prove every moment: Int {
      if has_no_margins and burn.stays_in_outline(Load { kg, moment }, whole(0)) {
        any_has(narrowed, moment)
      }
    } by {
      balance.outline_means_one_band(burn, Load { kg, moment }, stage)
    }

    widest =
      narrowed.max_by(window => window.high - window.low) else panic("a band spans each stage")
    narrowed.retain(window => window.low <= window.high)
    if narrowed.is_empty() { narrowed.push(widest) }
    swap(edit windows, edit narrowed)
    narrowed.clear()
  }

  windows
}
