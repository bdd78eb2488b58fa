// This year's readings, with the history to judge them by.
import time { Date }
import ./calendar { new_year, slot_of }
import ./normals { Normals, Years }
import ./records { Extreme }
import ./station { Degrees, Station }
import ./units { Units }

const normal_years = 30

// A reading that's closer than this to normal is normal.
const min_departure: Degrees = 0.05

// The year is the one that `through` is in. No reading after that date counts for anything.
// `history` has the years that the records come from, and `baseline` those that the normals do.
pub data Almanac {
  station: Station,
  units: Units,
  through: Date,
  history: Years,
  baseline: Years,
  normals: Normals,
}

pub table Problem | message: LogLine {
  no_readings     | "there are no temperatures for the year to be shown"
  no_history      | "there are no earlier years to compare with"
  late_baseline   | "the years for normals have to end before the year that's shown"
}

Problem is Shown {
  fn text(self) -> LogLine { @message }
}

// By default, it runs through the last reading in the year of the last temperature, with normals
// from the thirty years before.
pub fn Almanac.of(
  take station: Station,
  units: Units,
  through: Date? = none,
  baseline: Years? = none,
) -> Almanac {
  last = (through else station.last_date_to_show()) else fail Problem.no_readings
  if not new_year(last).through(last).any(date => station.on(date).has_temperature()) {
    fail Problem.no_readings
  }

  // Years with only rain, before any temperature, aren't among the years that the picture names.
  first = station.first_temperature_date() else panic("this year has a temperature")
  years = baseline_for(station, first.year, last.year, baseline)
  normals = Normals.of(station, years)
  history = trimmed(station, Years { first: first.year, last: last.year - 1 })
  Almanac { station, units, through: last, history, baseline: years, normals }
}

fn baseline_for(station: Station, first_year: Int, year: Int, asked: Years?) -> Years {
  first = max(asked?.first else year - normal_years, first_year)
  last = asked?.last else year - 1
  if last >= year { fail Problem.late_baseline }
  if first > last { fail Problem.no_history }
  trimmed(station, Years { first, last })
}

// Leaves off the years at either end that have no temperature, since the picture names the ends.
// If none of them has one they all stay, so that the refusal for too few readings can name them.
fn trimmed(station: Station, years: Years) -> Years {
  var found: Years? = none
  for year in years.first..=years.last {
    dates = Date { year, month: 1, day: 1 }.through(Date { year, month: 12, day: 31 })
    if dates.any(date => station.on(date).has_temperature()) {
      found = Years { first: found?.first else year, last: year }
    }
  }

  found else years
}

// Says that the date is in the year so far.
pub spec fn Almanac.shows(self, date: Date) -> Bool {
  new_year(@through).day_number() <= date.day_number() <= @through.day_number()
}

// Returns the dates of the year so far.
pub fn Almanac.dates(self) -> List<Date> { new_year(@through).through(@through) }

// Returns how many hundredths of a degree a temperature went past normal, or none if it's missing.
pub spec fn exact_departure(almanac: Almanac, extreme: Extreme, date: Date) -> Int? {
  :temperature(gauge) = extreme.measure else return none
  value = try almanac.station.on(date).temperature(gauge)
  normal = almanac.normals.at(gauge, slot_of(date)).mean
  if extreme.side is :warm { value.units - normal.units } else { normal.units - value.units }
}

// What claims mean by "beyond normal": there's a reading, and it's at least 0.05° past normal.
pub spec fn stands_out(almanac: Almanac, extreme: Extreme, date: Date) -> Bool {
  exact_departure(almanac, extreme, date) is some(hundredths) and hundredths >= 5
}

// Returns exactly how far a reading went past normal toward this extreme, or none if it's missing.
// A day's rain has no normal, so it has no departure either.
pub fn Almanac.departure(self, extreme: Extreme, date: Date) -> Degrees? {
  claim result?.units == exact_departure(self, extreme, date)

  :temperature(gauge) = extreme.measure else return none
  value = try @station.on(date).temperature(gauge)
  extreme.side.margin(value, @normals.at(gauge, slot_of(date)).mean)
}

pub fn Almanac.is_beyond_normal(self, extreme: Extreme, date: Date) -> Bool {
  claim result == stands_out(self, extreme, date)

  @departure(extreme, date) is some(departure) and departure >= min_departure
}
