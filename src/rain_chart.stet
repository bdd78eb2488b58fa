// Draws the panel where each month's rain accumulates.
import markup
import ./almanac { Almanac }
import ./calendar { slot_of }
import ./geometry { Point, Rect }
import ./plot { left_of, slot_width }
import ./rainfall { Month }
import ./station { Depth, Rain }
import ./svg { pixel }
import ./units { Units }

// The labels go above this.
const panel = Rect { left: plot.panel.left, top: 986, right: plot.panel.right, bottom: 1100 }

pub fn draw(almanac: Almanac) -> Html {
  months = rainfall.months(almanac)

  // All the months share one scale, which has a height even where it never rains.
  var deepest: Depth = 0.1
  for month in months {
    deepest = max(deepest, rainfall.measured(month.readings))
    if month.normal is some(normal) { deepest = max(deepest, normal.depth) }
  }

  var parts = months.map(month => draw_month(month, deepest, almanac.units))
  parts.push(svg.rect("ground", Rect { ..panel, top: panel.bottom, bottom: panel.bottom + 2 }))
  parts.push(svg.text("tick", panel.left - 14, panel.bottom - 50, "Rain"))
  parts.push(svg.text("tick", panel.left - 14, panel.bottom - 22, "({almanac.units.depth})"))
  "{parts}"
}

fn y_of(depth: Depth, deepest: Depth) -> Int {
  panel.bottom - pixel(F64(depth) / F64(deepest) * F64(panel.height()))
}

fn draw_month(month: Month, deepest: Depth, units: Units) -> Html {
  left = left_of(slot_of(month.dates.first_day()))
  right = left_of(slot_of(month.dates.last_day()) + 1)
  middle = (left + right) / 2
  var parts = List<Html>()
  for index, reading in month.readings {
    top = y_of(rainfall.measured(month.readings[..index + 1]), deepest)
    x = left + index * slot_width
    class = if reading is none { "rain-missing" } else { "rain" }
    parts.push(svg.rect(class, Rect { left: x, top, right: x + slot_width, bottom: panel.bottom }))
  }

  if not month.readings.is_empty() {
    parts.push(svg.text("rain-total", middle, panel.top - 40, total_text(month.readings, units)))
  }

  if month.normal is some(normal) {
    y = y_of(normal.depth, deepest)
    parts.push(svg.line("rain-normal", Point { x: left + 3, y }, Point { x: right - 3, y }))
    parts.push(
      svg.text("rain-key", middle, panel.top - 15, "normal {figure_text(normal.figure, units)}")
    )
  }

  "{parts}"
}

fn total_text(readings: [Rain?], units: Units) -> Text {
  match rainfall.rounded_total(readings, units) {
    :exact(figure) => figure_text(figure, units)
    :at_least(figure) => "at least {figure_text(figure, units)}"
    :unknown => "no readings"
  }
}

// `figure` has already been rounded, so this only leaves off zeros.
fn figure_text(figure: Depth, units: Units) -> Text { F64(figure).to_fixed(units.depth_places) }

expect total_text([3.456], :us) == "3.46"
expect total_text([87.5], :metric) == "88"
expect total_text([3.459, none], :us) == "at least 3.45"
