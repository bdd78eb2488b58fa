// Finds everything true that could be said about the year. Choosing comes later.
import time { Date }
import ./almanac { Almanac }
import ./calendar { new_year }
import ./records {
  Extreme, Reading, Record, Side, Standing, daily_record, exceeds, outdoes_every_day,
  record_between, standing,
}
import ./station { Degrees, Temperature }

// Anything less than these isn't news.
const min_record_years = 5
const min_years_since = 2
const min_streak_days = 7
const min_streak_average: Degrees = 1

// Days in a row whose highs were all above normal, or all below. `departure` is their total.
pub data Streak { first: Date, last: Date, departure: Degrees }

pub fn Streak.days(self) -> Int { time.days_between(@first, @last) + 1 }

pub type Fact =
  | all_time(Standing, Record)
  | daily(Standing, Record)
  | since(Reading)
  | best_of_year(departure: Degrees)
  | streak(Streak)

// A streak's remark has the date and the high of its most unusual day this year.
pub data Remark { date: Date, extreme: Extreme, value: Temperature, fact: Fact }

pub fn whole_years(since: Date, to: Date) -> Int { since.months_until(to) / 12 }

spec fn stands(how: Standing, side: Side, value: Temperature, record: Record) -> Bool {
  match how {
    :breaks => exceeds(side, value, record.value)
    :ties => value == record.value
  }
}

// Says what each fact means, in terms of the station's readings. It says nothing about a streak.
spec fn holds(
  almanac: Almanac,
  extreme: Extreme,
  date: Date,
  value: Temperature,
  fact: Fact,
) -> Bool {
  station = almanac.station
  today = date.day_number()
  match fact {
    :all_time(how, record) => stands(how, extreme.side, value, record)
      and records.is_record_between(station, extreme, station.start, today, record)
    :daily(how, record) => stands(how, extreme.side, value, record)
      and records.is_daily_record(station, extreme, date, date.year, record)
    :since(last) => last.date.day_number() < today
      and station.on(last.date).temperature(extreme.gauge) == last.value
      and not exceeds(extreme.side, value, last.value)
      and outdoes_every_day(station, extreme, value, last.date.day_number() + 1, today)
    :best_of_year(_) => outdoes_the_year(almanac, extreme, date, value)
    :streak(_) => true
  }
}

spec fn outdoes_the_year(
  almanac: Almanac,
  extreme: Extreme,
  date: Date,
  value: Temperature,
) -> Bool {
  today = date.day_number()
  outdoes_every_day(almanac.station, extreme, value, new_year(almanac.through).day_number(), today)
    and outdoes_every_day(
      almanac.station,
      extreme,
      value,
      today + 1,
      almanac.through.day_number() + 1,
    )
}

pub spec fn is_true(almanac: Almanac, remark: Remark) -> Bool {
  almanac.station.on(remark.date).temperature(remark.extreme.gauge) == remark.value
    and holds(almanac, remark.extreme, remark.date, remark.value, remark.fact)
}

// The harm that a slip would do: announcing a record on a day that an earlier one had matched.
pub proof fn a_matched_record_is_never_broken(almanac: Almanac, remark: Remark, past: Date) {
  require is_true(almanac, remark)
  require past.day_number() < remark.date.day_number()
  require almanac.station.on(past).temperature(remark.extreme.gauge) == remark.value
  claim remark.fact is not :all_time(:breaks, _)
  claim if past.month == remark.date.month and past.day == remark.date.day {
    remark.fact is not :daily(:breaks, _)
  }
}

pub fn find(almanac: Almanac) -> List<Remark> {
  claim every remark in result { is_true(almanac, remark) }

  var found = List<Remark>()
  for extreme in Extreme.all {
    best = record_between(
      almanac.station,
      extreme,
      new_year(almanac.through).day_number(),
      almanac.through.day_number() + 1,
    )
    for date in almanac.dates() {
      if not almanac.is_beyond_normal(extreme, date) { continue }
      value = almanac.station.on(date).temperature(extreme.gauge) else panic("it's beyond normal")
      for fact in facts(almanac, extreme, date, value, value == best?.value) {
        found.push(Remark { date, extreme, value, fact })
      }
    }
  }

  found + streaks(almanac, :warm_day) + streaks(almanac, :cold_day)
}

// `is_unbeaten` says that no day this year went further. An all-time record that has already
// fallen again isn't worth a mention.
fn facts(
  almanac: Almanac,
  extreme: Extreme,
  date: Date,
  value: Temperature,
  is_unbeaten: Bool,
) -> List<Fact> {
  proved require new_year(almanac.through).day_number()
    <= date.day_number()
    <= almanac.through.day_number()
  claim every fact in result { holds(almanac, extreme, date, value, fact) }

  station = almanac.station
  var found = List<Fact>()
  if is_unbeaten
      and record_between(station, extreme, station.start, date.day_number()) is some(record)
      and record.count >= min_record_years * 365
      and standing(extreme.side, value, record.value) is some(how) {
    found.push(:all_time(how, record))
  }

  if daily_record(station, extreme, date, date.year) is some(record)
      and record.count >= min_record_years
      and standing(extreme.side, value, record.value) is some(how) {
    found.push(:daily(how, record))
  }

  if records.last_match(station, extreme, date, value) is some(last)
      and whole_years(last.date, date) >= min_years_since {
    found.push(:since(last))
  }

  if is_unbeaten and is_best_of_year(almanac, extreme, date, value) {
    found.push(:best_of_year(almanac.departure(extreme, date) else panic("it has a reading")))
  }

  found
}

// This is a kind of "since", so it needs a reading for every day, and a tie doesn't count.
fn is_best_of_year(almanac: Almanac, extreme: Extreme, date: Date, value: Temperature) -> Bool {
  claim if result
      and new_year(almanac.through).day_number()
        <= date.day_number()
        <= almanac.through.day_number() {
    outdoes_the_year(almanac, extreme, date, value)
  }

  for number in new_year(almanac.through).day_number()..almanac.through.day_number() + 1 {
    if number == date.day_number() { continue }
    other = almanac.station.day(number).temperature(extreme.gauge) else return false
    if extreme.side.margin(value, other) <= 0 { return false }
  }

  true
}

fn streaks(almanac: Almanac, extreme: Extreme) -> List<Remark> {
  claim every remark in result { is_true(almanac, remark) }

  var found = List<Remark>()
  for run in almanac.dates().split_where(date => not almanac.is_beyond_normal(extreme, date)) {
    last = run.last() else continue
    streak = streak_ending(almanac, extreme, last)
    if streak.days() < min_streak_days { continue }
    if streak.departure < min_streak_average * streak.days() { continue }

    date = run.max_by(day => almanac.departure(extreme, day) else panic("it's beyond normal"))
      else panic("the run has a last day")
    value = almanac.station.on(date).temperature(extreme.gauge) else panic("it's beyond normal")
    found.push(Remark { date, extreme, value, fact: :streak(streak) })
  }

  found
}

// A streak may have begun last year. A missing day ends it.
fn streak_ending(almanac: Almanac, extreme: Extreme, last: Date) -> Streak {
  var streak = Streak { first: last, last, departure: 0 }
  for number in reverse almanac.station.start..last.day_number() + 1 {
    date = Date.from_day_number(number)
    departure = almanac.departure(extreme, date) else break
    if departure <= 0 { break }
    streak = Streak { first: date, last, departure: streak.departure + departure }
  }

  streak
}
