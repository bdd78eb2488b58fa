// Draws the picture.
import markup
import time { Date }
import ./almanac { Almanac }
import ./calendar { slot_of }
import ./callouts
import ./geometry { Point, Rect }
import ./plot { Column, Plot, left_of, slot_width, temperature_panel }
import ./rain_chart
import ./remarks { Remark }
import ./station { Degrees }
import ./svg { pixel }

// Every picture has this sheet. It styles the page, both panels, and the parts of a callout, with
// the colors for warm and cold. Both sheets are copied into the picture, so their comments are
// here.
const style: Html = embed "style.html"

// Only a picture with a rain remark has this sheet, which adds what a rain callout needs: the
// colors for wet and dry, a dry spell's shading, and no fill for a leader, since a rain callout's
// bends.
const rain_callout_style: Html = embed "rain_callout_style.html"

const page = Rect { left: 0, top: 0, right: 2048, bottom: 1152 }

// This is under the rain panel, below the reach of any ring or shading.
const rain_note_baseline = page.bottom - 16

// `left_out` counts the remarks that there was no room for.
pub data Picture { source: Text, left_out: Int }

pub fn draw(almanac: Almanac, title: Str, chosen: [Remark]) -> Picture {
  arrangement = callouts.arrange(almanac, chosen)
  view = arrangement.plot

  // Each layer is painted over those before it.
  layers: List<Html> = [
    svg.rect("sky", page),
    heading(almanac, title),
    legend(almanac),
    rain_note(almanac),
    record_range(view),
    normal_range(view),
    grid(view),
    callouts.draw_behind(almanac, arrangement, chosen),
    bars(view),

    // Each panel's callouts come straight after its readings, so that no reading hides its ring.
    callouts.draw(almanac, arrangement, chosen, :temperature),
    rain_chart.draw(arrangement.rain),
    callouts.draw(almanac, arrangement, chosen, :rain),
  ]
  has_rain = chosen.any(remark => remark.measure() is :rain)
  styles: Html = if has_rain { "{style}{rain_callout_style}" } else { style }
  picture: Html = """
    <svg xmlns="http://www.w3.org/2000/svg" width="1920" height="1080" viewBox="0 0 2048 1152">
    <title>{title}</title>
    {styles}{layers}</svg>

    """
  Picture { source: picture.xml(), left_out: chosen.size - arrangement.layout.cards.size }
}

fn heading(almanac: Almanac, title: Str) -> Html {
  // A long title shrinks to fit.
  size = min(56, 56 * temperature_panel.width() / max(svg.text_width(title, 56), 1))
  last = almanac.through
  subtitle = "Daily highs and lows in {almanac.units.scale}, through {calendar.short_date(last)}, {last.year}"
  """
    <text class="title" x="{temperature_panel.left}" y="88" font-size="{size}">{title}</text>
    {svg.text("subtitle", temperature_panel.left, 136, subtitle)}
    """
}

fn legend(almanac: Almanac) -> Html {
  year = almanac.through.year
  entries: List<(Text, Text)> = [
    ("bar", "{year}"),
    ("normal-range", "Normal, {almanac.baseline.first}–{almanac.baseline.last}"),
    ("record-range", "Records, {almanac.history.first}–{almanac.history.last}"),
  ]
  var parts = List<Html>(), right = temperature_panel.right
  for _, (class, words) in reverse entries {
    left = right - svg.text_width(words, 21)
    swatch = Rect {
      left: left - (if class == "bar" { 14 } else { 34 }),
      top: 116,
      right: left - 10,
      bottom: 140,
    }

    parts.push("{svg.rect(class, swatch)}{svg.text("key", left, 136, words)}")
    right = swatch.left - 20
  }

  "{parts}"
}

// The legend's years are the temperatures', so this says when the rain's are fewer.
fn rain_note(almanac: Almanac) -> Html {
  first = almanac.station.first_rain_date() else return ""
  if first > almanac.through or first.year <= almanac.history.first { return "" }
  svg.text("key", temperature_panel.left, rain_note_baseline, "Rain readings from {first.year}")
}

// A date that lacks a record leaves a gap.
fn record_range(view: Plot) -> Html {
  var steps = ""
  for slot, column in view.columns {
    if column.record_high is some(high) and column.record_low is some(low) {
      steps.add(
        "M{left_of(slot)} {pixel(view.y(high))}h{slot_width}V{pixel(view.y(low))}h-{slot_width}z"
      )
    }
  }

  svg.path("record-range", steps)
}

fn normal_range(view: Plot) -> Html {
  var tops = List<Text>(), bottoms = List<Text>()
  for slot, column in view.columns {
    middle = F64(left_of(slot)) + F64(slot_width) / 2.0
    tops.push("{middle} {view.y(column.normal_high).to_fixed(1)}")
    bottoms.push("{middle} {view.y(column.normal_low).to_fixed(1)}")
  }

  svg.path("normal-range", "M{(tops + bottoms.reversed()).join("L")}z")
}

fn grid(view: Plot) -> Html {
  Rect { left, top, right, bottom } = temperature_panel
  var parts = List<Html>()
  for tick in view.ticks() {
    y = pixel(view.y(Degrees(tick)))
    parts.push(svg.line("grid", Point { x: left, y }, Point { x: right, y }))
    parts.push(svg.text("tick", left - 14, y + 8, station.degrees_text(Degrees(tick))))
  }

  for first in calendar.slot_dates().filter(date => date.day == 1) {
    x = left_of(slot_of(first))
    middle = x + time.days_in_month(first.year, first.month) * slot_width / 2
    parts.push(svg.line("grid", Point { x, y: top }, Point { x, y: bottom }))
    parts.push(svg.text("month", middle, bottom + 32, calendar.short_month(first.month)))
  }

  "{parts}"
}

// The part of a bar that's outside the normal range is colored. A lone high or low is a short dash.
fn bars(view: Plot) -> Html {
  var parts = List<Html>()
  for slot, column in view.columns {
    high = (column.day.high else column.day.low) else continue
    low = column.day.low else high
    parts.push(bar(view, "bar", slot, high, low))
    if high > column.normal_high {
      parts.push(bar(view, "warm", slot, high, max(low, column.normal_high)))
    }

    if low < column.normal_low {
      parts.push(bar(view, "cold", slot, min(high, column.normal_low), low))
    }
  }

  "{parts}"
}

fn bar(view: Plot, class: Str, slot: Int, high: Degrees, low: Degrees) -> Html {
  top = pixel(view.y(high))
  bottom = max(pixel(view.y(low)), top + 2)
  svg.rect(class, Rect { left: left_of(slot) + 1, top, right: left_of(slot + 1) - 1, bottom })
}
