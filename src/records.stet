// Finds records, and says how a reading stands against one.
import time { Date, DayNumber }
import ./station { Amount, Day, Gauge, Station, amount_of }

// Which of a day's readings something goes by. All code that treats rain differently asks this.
pub type Measure = temperature(Gauge) | rain

// A measure as `--about` names it, with highs and lows together.
pub type Topic = rain | temperature

pub fn Measure.topic(self) -> Topic {
  match self {
    :temperature(_) => :temperature
    :rain => :rain
  }
}

pub type Side = warm | cold | wet | dry

// Returns how much further to this side `value` is than `mark`, which is negative if it falls
// short.
pub fn Side.margin<D: Decimal>(self, value: D, mark: D) -> D {
  match self {
    :warm | :wet => value - mark
    :cold | :dry => mark - value
  }
}

// What claims mean by "warmer", "colder" and "wetter". It's kept apart from `margin`, which it
// checks.
pub spec fn exceeds(side: Side, value: Amount, mark: Amount) -> Bool {
  ((side is :warm | :wet) and value > mark) or ((side is :cold | :dry) and value < mark)
}

// The ways that a day can stand out. A day's temperature is its high, and a night's is its low.
pub table Extreme | measure: Measure    | side: Side {
  warm_day        | :temperature(:high) | :warm
  cold_night      | :temperature(:low)  | :cold
  cold_day        | :temperature(:high) | :cold
  warm_night      | :temperature(:low)  | :warm
  wet_day         | :rain               | :wet
}

// Returns the day's reading that this extreme goes by.
pub fn Extreme.reading(self, day: Day) -> Amount? {
  claim result?.units == match self {
    :warm_day | :cold_day => day.high.map(high => 10 * high.units)
    :warm_night | :cold_night => day.low.map(low => 10 * low.units)
    :wet_day => day.rain?.units
  }

  match @measure {
    :temperature(gauge) => amount_of(try day.temperature(gauge))
    :rain => day.rain
  }
}

pub data Reading { date: Date, value: Amount }

pub type Standing = breaks | ties

// Returns none if `value` falls short of the record.
pub fn standing(side: Side, value: Amount, record: Amount) -> Standing? {
  claim (result == :breaks) == exceeds(side, value, record)
  claim (result == :ties) == (value == record)

  margin = side.margin(value, record)
  if margin > 0 { :breaks } else if margin == 0 { :ties } else { none }
}

// The most extreme of `count` readings. If several tie, it's the latest.
pub data Record { date: Date, value: Amount, count: Int }

fn updated(record: Record?, side: Side, date: Date, value: Amount) -> Record {
  held = record else return Record { date, value, count: 1 }
  count = held.count + 1
  if side.margin(value, held.value) >= 0 {
    Record { date, value, count }
  } else {
    Record { ..held, count }
  }
}

// Says that the record is a real reading from an earlier year, with the month and day of `date`,
// that no other such reading exceeds it or has matched it since, and that they were all counted.
pub spec fn is_daily_record(
  station: Station,
  extreme: Extreme,
  date: Date,
  year: Int,
  record: Record,
) -> Bool {
  record.date.month == date.month
    and record.date.day == date.day
    and record.date.year < year
    and extreme.reading(station.on(record.date)) == record.value
    and every past: Date {
      if past.month == date.month
          and past.day == date.day
          and past.year < year
          and extreme.reading(station.on(past)) is some(value) {
        not exceeds(extreme.side, value, record.value)
          and (value != record.value or past.year <= record.date.year)
      }
    }
    and record.count == years_on_file(station, extreme, date, year)
}

// Counts the years before `year` that have a reading for the month and day of `date`.
pub spec fn years_on_file(station: Station, extreme: Extreme, date: Date, year: Int) -> Int {
  range_list(station.first_row_year(), year).count(
    past_year => Date.of(past_year, date.month, date.day) is some(past)
      and extreme.reading(station.on(past)) is not none
  )
}

// Says that the station has no reading for the month and day of `date` in any year before `year`.
spec fn has_no_history(station: Station, extreme: Extreme, date: Date, year: Int) -> Bool {
  every past: Date {
    if past.month == date.month and past.day == date.day and past.year < year {
      extreme.reading(station.on(past)) is none
    }
  }
}

// Returns the record for the month and day of `date`, from the years before `year`.
pub fn daily_record(station: Station, extreme: Extreme, date: Date, year: Int) -> Record? {
  claim if result is some(found) {
    is_daily_record(station, extreme, date, year, found)
  } else {
    has_no_history(station, extreme, date, year)
  }

  // No other record fits that description.
  claim every other: Record {
    if is_daily_record(station, extreme, date, year, other) { result == other }
  }

  var record: Record? = none
  for past_year in station.first_row_year()..year {
    invariant if record is some(held) {
      is_daily_record(station, extreme, date, past_year, held)
    } else {
      has_no_history(station, extreme, date, past_year)
        and years_on_file(station, extreme, date, past_year) == 0
    }

    past = Date.of(past_year, date.month, date.day) else continue
    value = extreme.reading(station.on(past)) else continue
    record = updated(record, extreme.side, past, value)
  }

  record
}

// Says that the record is a real reading from the days `from..to`, that no other exceeds it or
// has matched it since, and that they were all counted.
pub spec fn is_record_between(
  station: Station,
  extreme: Extreme,
  from: Int,
  to: Int,
  record: Record,
) -> Bool {
  from <= record.date.day_number() < to
    and extreme.reading(station.on(record.date)) == record.value
    and every number in from..to {
      if extreme.reading(station.day(number)) is some(value) {
        not exceeds(extreme.side, value, record.value)
          and (value != record.value or number <= record.date.day_number())
      }
    }
    and record.count == days_on_file(station, extreme, from, to)
}

spec fn days_on_file(station: Station, extreme: Extreme, from: Int, to: Int) -> Int {
  range_list(from, to).count(number => extreme.reading(station.day(number)) is not none)
}

// Returns the record among the days with the numbers `from..to`, whatever their dates.
pub fn record_between(station: Station, extreme: Extreme, from: DayNumber, to: Int) -> Record? {
  claim if result is some(found) {
    is_record_between(station, extreme, from, to, found)
  } else {
    every number in from..to { extreme.reading(station.day(number)) is none }
  }

  // No other record fits that description.
  claim every other: Record {
    if is_record_between(station, extreme, from, to, other) { result == other }
  }

  var record: Record? = none
  for number in from..to {
    // The record so far is the record of the days so far.
    invariant if record is some(held) {
      is_record_between(station, extreme, from, number, held)
    } else {
      every past in from..number { extreme.reading(station.day(past)) is none }
        and days_on_file(station, extreme, from, number) == 0
    }

    value = extreme.reading(station.day(number)) else continue
    record = updated(record, extreme.side, Date.from_day_number(number), value)
  }

  record
}

// Says that every day with a number in `from..to` has a reading, and that `value` exceeds them all.
pub spec fn outdoes_every_day(
  station: Station,
  extreme: Extreme,
  value: Amount,
  from: Int,
  to: Int,
) -> Bool {
  every number in from..to {
    extreme.reading(station.day(number)) is some(past) and exceeds(extreme.side, value, past)
  }
}

// Says that `last` has a reading that was as extreme as `value`, and that every day between it and
// `date` has one that wasn't.
spec fn is_last_match(
  station: Station,
  extreme: Extreme,
  date: Date,
  value: Amount,
  last: Date,
) -> Bool {
  last.day_number() < date.day_number()
    and extreme.reading(station.on(last)) is some(past)
    and not exceeds(extreme.side, value, past)
    and outdoes_every_day(station, extreme, value, last.day_number() + 1, date.day_number())
}

// Says that the day before `first` has no reading though an older day has, and that every day from
// `first` up to `date` has one that wasn't as extreme as `value`.
spec fn is_after_last_gap(
  station: Station,
  extreme: Extreme,
  date: Date,
  value: Amount,
  first: Date,
) -> Bool {
  gap = first.day_number() - 1
  gap < date.day_number()
    and extreme.reading(station.day(gap)) is none
    and any number in station.start..gap { extreme.reading(station.day(number)) is not none }
    and outdoes_every_day(station, extreme, value, gap + 1, date.day_number())
}

// The date that "in N years" is counted from, for a day or for a dry spell. It's the date of the
// last one that went as far. If looking back met a missing reading first, which could have hidden
// one, it's a date after that gap, and the years are only "at least" so many.
pub data Since { date: Date, is_at_least: Bool }

pub spec fn is_since(
  station: Station,
  extreme: Extreme,
  date: Date,
  value: Amount,
  since: Since,
) -> Bool {
  if since.is_at_least {
    is_after_last_gap(station, extreme, date, value, since.date)
  } else {
    is_last_match(station, extreme, date, value, since.date)
  }
}

// Goes back from `date` to a reading that was at least as extreme as `value`, or to the day after a
// missing one. It's none if it gets past the oldest reading, since the file's start isn't a gap.
pub fn look_back(station: Station, extreme: Extreme, date: Date, value: Amount) -> Since? {
  claim every since: Since {
    (result == since) == is_since(station, extreme, date, value, since)
  }

  for number in reverse station.start..date.day_number() {
    invariant outdoes_every_day(station, extreme, value, number, date.day_number())

    past = extreme.reading(station.day(number)) else {
      if not has_reading_before(station, extreme, number) { return none }
      return Since { date: Date.from_day_number(number + 1), is_at_least: true }
    }

    if extreme.side.margin(past, value) >= 0 {
      return Since { date: Date.from_day_number(number), is_at_least: false }
    }
  }

  none
}

fn has_reading_before(station: Station, extreme: Extreme, end: Int) -> Bool {
  claim result
    == any number in station.start..end { extreme.reading(station.day(number)) is not none }

  for number in reverse station.start..end {
    if extreme.reading(station.day(number)) is not none { return true }
  }

  false
}
