// Adds up each month's rain.
import time { YearMonth }
import ./almanac { Almanac }
import ./station { Depth, Rain }

// A total is only `exact` if no day's reading is missing from it.
pub type Total = exact(Depth) | at_least(Depth) | unknown

pub fn total(readings: [Rain?]) -> Total {
  claim (result is :exact(_)) == every reading in readings { reading is not none }
  claim if result is :exact(depth) | :at_least(depth) { depth == measured(readings) }

  if readings.all(reading => reading is not none) { return :exact(measured(readings)) }
  if readings.any(reading => reading is not none) {
    :at_least(measured(readings))
  } else {
    :unknown
  }
}

// Returns the rain that's known to have fallen.
pub fn measured(readings: [Rain?]) -> Depth { readings.sum(reading => Depth(reading else 0)) }

// `readings` has one for each day so far, so it's empty for a month that hasn't begun.
pub data Month { dates: YearMonth, readings: List<Rain?>, normal: Depth? }

pub fn months(almanac: Almanac) -> List<Month> {
  List.filled_by(12, index => {
    dates = YearMonth { year: almanac.through.year, month: index + 1 }
    Month { dates, readings: readings_in(almanac, dates), normal: normal(almanac, dates.month) }
  })
}

fn readings_in(almanac: Almanac, month: YearMonth) -> List<Rain?> {
  dates = month.first_day().through(month.last_day()).filter(date => date <= almanac.through)
  dates.map(date => almanac.station.on(date).rain)
}

// A month with a missing day is left out, since it would drag the average down.
fn normal(almanac: Almanac, month: time.Month) -> Depth? {
  var totals = List<Depth>()
  for year in almanac.baseline.first..=almanac.baseline.last {
    if total(readings_in(almanac, YearMonth { year, month })) is :exact(depth) {
      totals.push(depth)
    }
  }

  if totals.is_empty() { none } else { totals.sum().div(totals.size, :half_up) }
}
