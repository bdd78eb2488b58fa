// Adds up each month's rain, finds its record, and rounds it to the figures that go on air.
import time { YearMonth }
import ./almanac { Almanac }
import ./records { Record }
import ./station { Depth, Rain }
import ./units { Units }

// The rain that was measured in a month. If a day's reading is missing, more may have fallen.
pub data Total { depth: Depth, is_complete: Bool }

// Returns none if there were days to read, and none of them has a reading.
pub fn total(readings: [Rain?]) -> Total? {
  claim (result?.is_complete == true) == every reading in readings { reading is not none }
  claim if result is some(found) { found.depth == measured(readings) }

  is_complete = readings.all(reading => reading is not none)
  if not is_complete and not readings.any(reading => reading is not none) { return none }
  Total { depth: measured(readings), is_complete }
}

// Returns the rain that's known to have fallen.
pub fn measured(readings: [Rain?]) -> Depth {
  claim result.units
    == readings.sum(reading => if reading is some(depth) { depth.units } else { 0 })

  readings.sum(reading => Depth(reading else 0))
}

// A figure is a whole number of steps, which are hundredths of an inch or whole millimeters.
spec fn step(units: Units) -> Depth {
  match units {
    :us => 0.01
    :metric => 1
  }
}

// Says that `figure` is the nearest one to `sum` thousandths divided by `count`, where an exact
// half goes up.
spec fn is_nearest(figure: Depth, sum: Int, count: Int, units: Units) -> Bool {
  figure % step(units) == 0
    and (figure * 2 - step(units)).units * count
      <= sum * 2
      < (figure * 2 + step(units)).units * count
}

// Returns the total as the picture gives it.
pub fn rounded_total(readings: [Rain?], units: Units) -> Total? {
  claim (result?.is_complete == true) == every reading in readings { reading is not none }
  claim if result is some(Total { depth: figure, is_complete: true }) {
    is_nearest(figure, measured(readings).units, 1, units)
  }

  claim if result is some(Total { depth: figure, is_complete: false }) {
    figure % step(units) == 0 and figure <= measured(readings) < figure + step(units)
  }

  exact = try total(readings)
  rounding: Round = if exact.is_complete { :half_up } else { :down }
  figure = exact.depth.round(units.depth_places, rounding)
    else panic("a month's rain is far from overflowing")
  Total { ..exact, depth: figure }
}

// The picture draws a line at `depth`, and labels it with `figure`. Each is rounded from the exact
// average, since rounding one from the other could carry it past a half.
pub data Normal { depth: Depth, figure: Depth }

fn average(totals: [Depth], units: Units) -> Normal? {
  proved require every depth in totals { depth >= 0 }
  claim (result is none) == totals.is_empty()
  claim if result is some(mean) {
    is_nearest(mean.figure, totals.sum().units, totals.size, units)
  }

  if totals.is_empty() { return none }
  sum = totals.sum()
  figure = sum.div_to_places(totals.size, units.depth_places, :half_up)
    else panic("an average is far from overflowing")
  Normal { depth: sum.div(totals.size, :half_up), figure }
}

// `readings` has one for each day so far, so it's empty for a month that hasn't begun.
pub data Month { dates: YearMonth, readings: List<Rain?>, normal: Normal? }

// Says that `readings` has the station's own reading, or its lack of one, for each day of the month
// up to the last date shown.
spec fn are_readings_of(almanac: Almanac, month: YearMonth, readings: [Rain?]) -> Bool {
  first = month.first_day().day_number()
  last = min(month.last_day().day_number(), almanac.through.day_number())
  readings.size == max(last - first + 1, 0)
    and every index, reading in readings { reading == almanac.station.day(first + index).rain }
}

pub fn months(almanac: Almanac) -> List<Month> {
  claim result.size == 12
  claim every index, month in result {
    month.dates.year == almanac.through.year
      and month.dates.month == index + 1
      and are_readings_of(almanac, month.dates, month.readings)
      and is_normal_of(almanac, month.dates.month, month.normal)
  }

  List.filled_by(12, index => {
    dates = YearMonth { year: almanac.through.year, month: index + 1 }
    Month { dates, readings: readings_in(almanac, dates), normal: normal(almanac, dates.month) }
  })
}

fn readings_in(almanac: Almanac, month: YearMonth) -> List<Rain?> {
  claim are_readings_of(almanac, month, result)

  dates = month.first_day().through(min(month.last_day(), almanac.through))
  dates.map(date => almanac.station.on(date).rain)
}

// Returns the month's rain in thousandths, or none if one of its days has no reading.
pub spec fn complete_total(almanac: Almanac, year: Int, month: time.Month) -> Int? {
  dates = YearMonth { year: try time.Year.of(year), month }
  first = dates.first_day().day_number()
  last = min(dates.last_day().day_number(), almanac.through.day_number())
  readings = range_list(first, last + 1).map(number => almanac.station.day(number).rain)
  if readings.any(reading => reading is none) { return none }
  readings.sum(reading => if reading is some(depth) { depth.units } else { 0 })
}

// Says that the normal is the figure nearest to the average of the complete months in the normal
// years, and that there's one just when at least a third of those years have such a month.
spec fn is_normal_of(almanac: Almanac, month: time.Month, found: Normal?) -> Bool {
  years = range_list(almanac.baseline.first, almanac.baseline.last + 1)
  count = years.count(year => complete_total(almanac, year, month) is not none)
  sum = years.sum(year => complete_total(almanac, year, month) else 0)
  if found is some(mean) {
    3 * count >= years.size and is_nearest(mean.figure, sum, count, almanac.units)
  } else {
    3 * count < years.size
  }
}

// A month with a missing day is left out, since it would drag the average down. It takes a third
// of the years that the legend names, or a few would pass for them all.
fn normal(almanac: Almanac, month: time.Month) -> Normal? {
  claim is_normal_of(almanac, month, result)

  var totals = List<Depth>()
  for year in almanac.baseline.first..almanac.baseline.last + 1 {
    invariant totals.size == range_list(almanac.baseline.first, year)
      .count(past => complete_total(almanac, past, month) is not none)
    invariant totals.sum().units == range_list(almanac.baseline.first, year)
      .sum(past => complete_total(almanac, past, month) else 0)

    if total(readings_in(almanac, YearMonth { year, month })) is some(found) and found.is_complete {
      totals.push(found.depth)
    }
  }

  years = almanac.baseline.last - almanac.baseline.first + 1
  if 3 * totals.size < years { return none }
  average(totals, almanac.units)
}

// Returns the thousandths that were measured in the month, or none if it has no readings at all.
pub spec fn measured_total(almanac: Almanac, year: Int, month: time.Month) -> Int? {
  dates = YearMonth { year: try time.Year.of(year), month }
  first = dates.first_day().day_number()
  last = min(dates.last_day().day_number(), almanac.through.day_number())
  readings = range_list(first, last + 1).map(number => almanac.station.day(number).rain)
  if readings.all(reading => reading is none) { return none }
  readings.sum(reading => if reading is some(depth) { depth.units } else { 0 })
}

// Says that the record is the most that was measured in this month of a year before `year`, that
// none has matched it since, and that the complete months were all counted.
spec fn is_wettest(almanac: Almanac, month: time.Month, year: Int, record: Record) -> Bool {
  first_year = almanac.station.first_row_year()
  record.date.month == month
    and record.date.day == 1
    and first_year <= record.date.year < year
    and measured_total(almanac, record.date.year, month) == record.value.units
    and every past in first_year..year {
      if measured_total(almanac, past, month) is some(units) {
        units < record.value.units or (units == record.value.units and past <= record.date.year)
      }
    }
    and record.count == complete_years(almanac, month, year)
}

spec fn complete_years(almanac: Almanac, month: time.Month, year: Int) -> Int {
  range_list(almanac.station.first_row_year(), year)
    .count(past => complete_total(almanac, past, month) is not none)
}

// Says that no month that holds the record has a missing day.
spec fn is_certain(almanac: Almanac, month: time.Month, year: Int, record: Record) -> Bool {
  every past in almanac.station.first_row_year()..year {
    if measured_total(almanac, past, month) == record.value.units {
      complete_total(almanac, past, month) is not none
    }
  }
}

pub spec fn is_monthly_record(almanac: Almanac, month: time.Month, record: Record) -> Bool {
  is_wettest(almanac, month, almanac.through.year, record)
    and is_certain(almanac, month, almanac.through.year, record)
}

// Returns the month's record from the earlier years. It's dated the first of its month, and counts
// the complete ones. It's none if a month that holds it has a missing day, since more may have
// fallen.
pub fn monthly_record(almanac: Almanac, month: time.Month) -> Record? {
  claim every record: Record {
    (result == record) == is_monthly_record(almanac, month, record)
  }

  var record: Record? = none, is_in_doubt = false
  for year in almanac.station.first_row_year()..almanac.through.year {
    invariant if record is some(held) {
      is_wettest(almanac, month, year, held)
        and is_in_doubt == not is_certain(almanac, month, year, held)
    } else {
      every past in almanac.station.first_row_year()..year {
        measured_total(almanac, past, month) is none
      } and complete_years(almanac, month, year) == 0
    }

    dates = YearMonth { year, month }
    Total { depth, is_complete } = total_in(almanac, dates) else continue
    count = (record?.count else 0) + (if is_complete { 1 } else { 0 })
    if record is some(held) and depth < held.value {
      record = Record { ..held, count }
    } else {
      is_in_doubt = not is_complete or (is_in_doubt and record?.value == depth)
      record = Record { date: dates.first_day(), value: depth, count }
    }
  }

  if is_in_doubt { none } else { record }
}

// Returns the month's rain through the last date shown.
pub fn total_in(almanac: Almanac, month: YearMonth) -> Total? {
  claim if month.first_day().day_number() <= almanac.through.day_number() {
    found = measured_total(almanac, month.year, month.month)
    complete = complete_total(almanac, month.year, month.month)
    if result is some(so_far) {
      found == so_far.depth.units and so_far.is_complete == (complete is not none)
    } else {
      found is none and complete is none
    }
  }

  total(readings_in(almanac, month))
}
