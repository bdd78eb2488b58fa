// Draws the panel where each month's rain accumulates.
import markup
import time { Date }
import ./almanac { Almanac }
import ./calendar { Slot, short_month, slot_of }
import ./geometry { Point, Rect }
import ./plot { left_of, slot_width }
import ./rainfall { Month, Normal }
import ./station { Depth, Rain }
import ./svg { pixel, text_width }
import ./units { Units }

// The labels go above this.
const rain_panel = Rect { ..plot.temperature_panel, top: 986, bottom: 1100 }

// A ring stays this far down the panel, and a leader runs along this far above it, so that neither
// touches the labels.
const ring_inset = 6
const track_rise = 5

// A leader keeps this far from a label, and would go `shared_lane_cost` out of its way to keep
// `lane_gap` from another leader.
const label_margin = 4
const lane_gap = 12
const shared_lane_cost = 100

// If the labels run together, a leader goes around December's. The widest that it can be ends less
// than this far past the panel.
const lane_overhang = 30

// A dry spell's shading reaches this far below the ground.
const band_drop = 12

const month_size = 26
const total_size = 22
const normal_size = 19

pub data RainPlot { months: List<Month>, deepest: Depth, units: Units }

pub fn RainPlot.of(almanac: Almanac) -> RainPlot {
  months = rainfall.months(almanac)

  // All the months share one scale, which has a height even where it never rains.
  var deepest: Depth = 0.1
  for month in months {
    deepest = max(deepest, rainfall.measured(month.readings))
    if month.normal is some(normal) { deepest = max(deepest, normal.depth) }
  }

  RainPlot { months, deepest, units: almanac.units }
}

// Returns where a date's ring goes, which is the top of the month's rain so far.
pub fn RainPlot.point(self, date: Date) -> Point {
  so_far = rainfall.measured(@months[date.month - 1].readings[..date.day])
  Point { x: middle_of(date), y: max(y_of(so_far, @deepest), rain_panel.top + ring_inset) }
}

// Returns the x at which a date's leader climbs past the labels: the nearest that's between them.
// `taken` has the other leaders' lanes.
pub fn RainPlot.lane(self, date: Date, taken: [Int]) -> Int {
  labels = @months.map(month => (middle_of_month(month), label_width(month, @units)))

  List
      .filled_by(rain_panel.width() + lane_overhang, index => rain_panel.left + index)
      .filter(x => labels.all(((middle, width)) => (x - middle).abs() > width / 2 + label_margin))
      .min_by(
        x => (x - middle_of(date)).abs()
          + shared_lane_cost * taken.count(other => (x - other).abs() < lane_gap)
      )
    else panic("no label reaches that far")
}

// Returns the corners of a leader, from the date's ring to the foot of its lane.
pub fn RainPlot.track(self, date: Date, lane: Int) -> List<Point> {
  ring = @point(date)
  y = rain_panel.top - track_rise
  [ring, Point { x: ring.x, y }, Point { x: lane, y }]
}

// Returns the area to shade for a run of dates. It shows past the ends of even the tallest column.
pub fn band(first: Slot, last: Slot) -> Rect {
  Rect {
    left: left_of(first),
    top: rain_panel.top - track_rise,
    right: left_of(last + 1),
    bottom: rain_panel.bottom + band_drop,
  }
}

fn middle_of(date: Date) -> Int { left_of(slot_of(date)) + slot_width / 2 }

fn middle_of_month(month: Month) -> Int {
  (left_of(slot_of(month.dates.first_day())) + left_of(slot_of(month.dates.last_day()) + 1)) / 2
}

// Returns the width of the widest label above a month. Its name is centered as in a leap year, so
// that may be up to half a slot off.
fn label_width(month: Month, units: Units) -> Int {
  var width = text_width(short_month(month.dates.month), month_size) + slot_width
  if not month.readings.is_empty() {
    width = max(width, text_width(total_text(month.readings, units), total_size))
  }

  if month.normal is some(normal) {
    width = max(width, text_width(normal_text(normal, units), normal_size))
  }

  width
}

pub fn draw(view: RainPlot) -> Html {
  var parts = view.months.map(month => draw_month(month, view.deepest, view.units))
  ground = Rect { ..rain_panel, top: rain_panel.bottom, bottom: rain_panel.bottom + 2 }
  parts.push(svg.rect("ground", ground))
  parts.push(svg.text("tick", rain_panel.left - 14, rain_panel.bottom - 50, "Rain"))
  parts.push(svg.text("tick", rain_panel.left - 14, rain_panel.bottom - 22, "({view.units.depth})"))
  "{parts}"
}

fn y_of(depth: Depth, deepest: Depth) -> Int {
  rain_panel.bottom - pixel(F64(depth) / F64(deepest) * F64(rain_panel.height()))
}

fn draw_month(month: Month, deepest: Depth, units: Units) -> Html {
  left = left_of(slot_of(month.dates.first_day()))
  right = left_of(slot_of(month.dates.last_day()) + 1)
  middle = middle_of_month(month)
  var parts = List<Html>()
  for index, reading in month.readings {
    top = y_of(rainfall.measured(month.readings[..index + 1]), deepest)
    x = left + index * slot_width
    class = if reading is none { "rain-missing" } else { "rain" }
    parts.push(svg.rect(class, Rect { ..rain_panel, left: x, top, right: x + slot_width }))
  }

  if not month.readings.is_empty() {
    parts.push(
      svg.text("rain-total", middle, rain_panel.top - 40, total_text(month.readings, units))
    )
  }

  if month.normal is some(normal) {
    y = y_of(normal.depth, deepest)
    parts.push(svg.line("rain-normal", Point { x: left + 3, y }, Point { x: right - 3, y }))
    parts.push(svg.text("rain-key", middle, rain_panel.top - 15, normal_text(normal, units)))
  }

  "{parts}"
}

fn total_text(readings: [Rain?], units: Units) -> Text {
  total = rainfall.rounded_total(readings, units) else return "no readings"
  figure = figure_text(total.depth, units)
  if total.is_complete { figure } else { "at least {figure}" }
}

fn normal_text(normal: Normal, units: Units) -> Text {
  "normal {figure_text(normal.figure, units)}"
}

// `figure` has already been rounded, so this only leaves off zeros.
fn figure_text(figure: Depth, units: Units) -> Text { F64(figure).to_fixed(units.depth_places) }

expect total_text([3.456], :us) == "3.46"
expect total_text([87.5], :metric) == "88"
expect total_text([3.459, none], :us) == "at least 3.45"
