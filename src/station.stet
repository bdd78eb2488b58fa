// A weather station's daily readings.
import time { Date, DayNumber }
import ./calendar { new_year }

// Readings are exact decimals, so that a tie is always seen as one.
pub type Degrees = Decimal(2)
pub type Depth = Decimal(3)

// Records are kept in a type that has room for either kind of reading.
pub type Amount = Depth

pub fn amount_of(degrees: Degrees) -> Amount { Amount.units(10 * degrees.units) }

// The ranges cover the limits of both systems of units.
pub type Temperature = Degrees where -98 <= it <= 150
pub type Rain = Depth where 0 <= it <= 2000

pub fn degrees_text<D: Decimal>(degrees: D) -> Text {
  "{degrees.text().without_trailing_zeros().replace("-", "−")}°"
}

// A reading that is none wasn't taken.
pub data Day { high: Temperature? = none, low: Temperature? = none, rain: Rain? = none }

// The two temperatures that are read each day.
pub type Gauge = high | low

pub fn Day.temperature(self, gauge: Gauge) -> Temperature? {
  match gauge {
    :high => @high
    :low => @low
  }
}

pub fn Day.has_temperature(self) -> Bool { @high is not none or @low is not none }

// `days` has an entry for every day from the day number `start` on, even those with no readings.
pub type Station { pub readonly start: DayNumber, days: List<Day> }

// The station starts with the year of its first row.
pub fn Station.of(rows: Map<Date, Day>) -> Station {
  // Every reading is kept under its own date, and none is made up.
  claim every date: Date { result.on(date) == (rows.get(date) else Day {}) }

  numbers = rows.map((date, _) => date.day_number())
  start = new_year(Date.from_day_number(numbers.min() else 0)).day_number()
  var days = List<Day>()
  for date, day in rows {
    index = date.day_number() - start
    days.grow_to(index + 1, Day {})
    days[index] = day
  }

  Station { start, days }
}

// Returns the readings of the day with this day number. Outside the file, they're all missing.
pub fn Station.day(self, number: Int) -> Day {
  if @start <= number < @start + @days.size { @days[number - @start] } else { Day {} }
}

pub fn Station.on(self, date: Date) -> Day { @day(date.day_number()) }

// Returns the first date that has a high or a low. Many stations measured only rain for decades
// before that.
pub fn Station.first_temperature_date(self) -> Date? {
  index = try @days.find_where(day => day.has_temperature())
  Date.from_day_number(@start + index)
}

// Returns the first date that has a rain reading, even one of no rain.
pub fn Station.first_rain_date(self) -> Date? {
  index = try @days.find_where(day => day.rain is not none)
  Date.from_day_number(@start + index)
}

// Returns the last date with any reading, in the last year that has a high or a low.
pub fn Station.last_date_to_show(self) -> Date? {
  index = try @days.find_last_where(day => day.has_temperature())
  last = Date.from_day_number(@start + index)
  last.through(Date { year: last.year, month: 12, day: 31 }).last_where(date => @on(date) != Day {})
}

// Returns the year of the file's first row, which needn't have any reading.
pub fn Station.first_row_year(self) -> Int {
  claim every date: Date {
    if date.year < result { date.day_number() < @start }
  }

  Date.from_day_number(@start).year
}
