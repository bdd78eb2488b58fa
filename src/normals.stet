// Smooth normal highs and lows for every date.
import math { tau }
import time { Date }
import ./calendar { Slot, slot_count, slot_of }
import ./station { Degrees, Gauge, Station }

// Each date's average takes in this many days on either side, and needs this many readings.
const pooled_days = 7
const min_readings = 20

// The curves keep up to this many cycles a year, which follows a monsoon but not a lucky week.
const harmonics = 4

pub data Years { first: time.Year, last: time.Year } where first <= last

Years is Shown {
  fn text(self) -> Text { "{@first}-{@last}" }
}

pub Years is FromText {
  misfit = "must be two years, such as 1991-2020"

  fn read(text: Str) -> Years? {
    (before, some(after)) = text.cut('-') else return none
    first = try time.Year.of(try before.to_int())
    last = try time.Year.of(try after.to_int())
    if first <= last { Years { first, last } } else { none }
  }
}

pub data TooFewReadings { years: Years, near: Date }

TooFewReadings is Shown {
  fn text(self) -> LogLine {
    "{@years.first}-{@years.last} has too few readings for a normal near month {@near.month}, day {@near.day}"
  }
}

// `spread` is the standard deviation, which says how surprising a departure from `mean` is.
pub data Normal { mean: Degrees, spread: F64 }

pub type Normals { highs: List<Normal>, lows: List<Normal> }
  claim @highs.size == slot_count and @lows.size == slot_count

pub fn Normals.of(station: Station, years: Years) -> Normals {
  Normals { highs: curve(station, :high, years), lows: curve(station, :low, years) }
}

pub fn Normals.at(self, gauge: Gauge, slot: Slot) -> Normal {
  match gauge {
    :high => @highs[slot]
    :low => @lows[slot]
  }
}

fn readings_by_slot(station: Station, gauge: Gauge, years: Years) -> List<List<F64>> {
  var readings = List.filled(slot_count, List<F64>())
  last = Date { year: years.last, month: 12, day: 31 }
  for date in Date { year: years.first, month: 1, day: 1 }.through(last) {
    value = station.on(date).temperature(gauge) else continue
    readings[slot_of(date)].push(F64(value))
  }

  readings
}

fn curve(station: Station, gauge: Gauge, years: Years) -> List<Normal> {
  readings = readings_by_slot(station, gauge, years)
  var means = List<F64>(), deviations = List<F64>()
  for slot, date in calendar.slot_dates() {
    var pool = List<F64>()
    for near in slot - pooled_days..=slot + pooled_days {
      pool.extend(readings[near.floor_mod(slot_count)])
    }

    if pool.size < min_readings { fail TooFewReadings { years, near: date } }
    mean = pool.sum() / F64(pool.size)
    means.push(mean)
    deviations.push((pool.sum(value => (value - mean).powi(2)) / F64(pool.size)).sqrt())
  }

  smooth_means = smooth(means)
  spreads = smooth(deviations)

  // Where the weather never varies, a fraction of a degree still isn't a surprise.
  List.filled_by(slot_count, slot => Normal {
    mean: hundredths(smooth_means[slot]),
    spread: max(spreads[slot], 1.0),
  })
}

fn hundredths(value: F64) -> Degrees {
  Degrees.units((value * 100.0).round().to_int() else panic("a normal is finite"))
}

// Keeps the first terms of a Fourier series, so December 31 runs into January 1 with no seam.
fn smooth(values: [F64]) -> List<F64> {
  count = F64(values.size)
  var result = List.filled(values.size, values.sum() / count)
  for cycles in 1..=harmonics {
    step = tau * F64(cycles) / count
    var cosine = 0.0, sine = 0.0
    for index, value in values {
      cosine += value * (step * F64(index)).cos() * 2.0 / count
      sine += value * (step * F64(index)).sin() * 2.0 / count
    }

    for index in 0..values.size {
      result[index] += cosine * (step * F64(index)).cos() + sine * (step * F64(index)).sin()
    }
  }

  result
}
