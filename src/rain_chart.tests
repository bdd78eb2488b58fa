import random
import time { YearMonth }
import ./fixtures { labels, mild }
import ./station { Day, Rain, Station }

// This model works in whole thousandths, and a step is the gap from one figure to the next.
fn step_in(units: Units) -> Int {
  if units is :us { 10 } else { 1000 }
}

fn figure_of(steps: Int, units: Units) -> Text {
  if units is :us { "{steps / 100}.{(steps % 100).zero_pad(2)}" } else { "{steps}" }
}

fn nearest_to_average(depths: [Int], units: Units) -> Text {
  divisor = depths.size * step_in(units)
  is_past_half = 2 * (depths.sum() % divisor) >= divisor
  figure_of(depths.sum() / divisor + (if is_past_half { 1 } else { 0 }), units)
}

// Spreads `depth` thousandths over two days. A month that isn't complete lacks a third's reading.
fn add_month(edit rows: Map<time.Date, Day>, month: YearMonth, depth: Int, is_complete: Bool) {
  for date in month.first_day().through(month.last_day()) {
    share = if date.day == 1 { depth / 3 } else if date.day == 28 { depth - depth / 3 } else { 0 }
    rain: Rain? = if date.day == 9 and not is_complete { none } else { Rain(Depth.units(share)) }
    rows[date] = Day { ..mild, rain }
  }
}

test "every figure in the rain panel is true to the readings" (seed: Int, units: Units) {
  var rng = random.new(seed), rows = Map<time.Date, Day>()
  var normals = List<Text>(), totals = List<Text>()
  step = step_in(units)
  first_year = 2022 - rng.below(29)
  for month in 1..=12 {
    // Most months stay close to halfway between two figures, where a slip in rounding shows.
    half = (1 + rng.below(500)) * step + step / 2
    spread = if rng.chance(0.75) { 2 } else { step }
    share_complete = if rng.chance(0.5) { 0.75 } else { 0.33 }
    var complete = List<Int>()
    for year in first_year..=2024 {
      depth = half - spread + rng.below(2 * spread)
      is_complete = rng.chance(share_complete)
      add_month(edit rows, YearMonth { year, month }, depth, is_complete)
      if year < 2024 {
        if is_complete { complete.push(depth) }
      } else if is_complete {
        totals.push(nearest_to_average([depth], units))
      } else {
        totals.push("at least {figure_of(depth / step, units)}")
      }
    }

    if complete.size >= (2024 - first_year).ceil_div(3) {
      normals.push("normal {nearest_to_average(complete, units)}")
    }
  }

  picture = draw(RainPlot.of(Almanac.of(Station.of(rows), units))).xml()
  expect labels(picture, "rain-total") == totals
  expect labels(picture, "rain-key") == normals
}
