// Finds everything true that could be said about the year. Choosing comes later.
part rain_remarks, remark_rules

import time { Date, DayNumber, YearMonth }
import ./almanac { Almanac, exact_departure, stands_out }
import ./calendar { new_year }
import ./droughts { DrySpell }
import ./rainfall { Total }
import ./records {
  Extreme, Measure, Reading, Record, Side, Since, Standing, Topic, daily_record, exceeds,
  outdoes_every_day, record_between, standing,
}
import ./station { Amount, Degrees, Station }

// Anything less than these isn't news.
const min_record_years = 5
const min_years_since = 2
const min_streak_days = 7
const min_dry_days = 10
const min_streak_average: Degrees = 1

// Days in a row whose highs were all above normal, or all below. `departure` is their exact total.
pub data Streak { first: Date, last: Date, departure: Degrees }

pub fn Streak.days(self) -> Int { time.days_between(@first, @last) + 1 }

// What can be said of one day's reading.
pub type Feat =
  | all_time(Standing, Record)
  | daily(Standing, Record)
  | since(Since)
  | best_of_year(departure: Degrees)

pub type Fact =
  | day(Extreme, value: Amount, Feat)
  | streak(Extreme, Streak)
  | monthly(Standing, Record, Total)
  | dry_spell(DrySpell)

// The date is the one that the callout's ring marks. That's a streak's most unusual day this year,
// a month's wettest day, or a dry spell's last day.
pub data Remark { date: Date, fact: Fact }

pub fn Remark.measure(self) -> Measure {
  claim (result is :rain) == is_about_rain(self)

  match @fact {
    :day(extreme, _, _) | :streak(extreme, _) => extreme.measure
    :monthly(..) | :dry_spell(_) => :rain
  }
}

pub fn Remark.side(self) -> Side {
  match @fact {
    :day(extreme, _, _) | :streak(extreme, _) => extreme.side
    :monthly(..) => :wet
    :dry_spell(_) => :dry
  }
}

pub fn whole_years(since: Date, to: Date) -> Int {
  claim if since.day_number() <= to.day_number() { result == anniversaries(since, to) }

  since.months_until(to) / 12
}

// Returns the remarks about one topic, or about both if `about` is none.
pub fn find(almanac: Almanac, about: Topic? = none) -> List<Remark> {
  claim every remark in result {
    is_true(almanac, remark) and is_news(almanac, remark) and is_about(remark, about)
  }

  claim every remark: Remark {
    if is_worth_making(almanac, remark) and is_about(remark, about) { result.has(remark) }
  }

  var found = List<Remark>()
  for index, extreme in Extreme.all {
    invariant every remark: Remark {
      found.has(remark)
        == (remark.fact is :day(done, _, _)
          and Int(done) < index
          and is_worth_making(almanac, remark)
          and is_about(remark, about))
    }

    if about is none or about == extreme.measure.topic() {
      found.append(single_days(almanac, extreme))
    }
  }

  if about != :rain {
    found.append(streaks(almanac, :warm_day) + streaks(almanac, :cold_day))
  }

  if about != :temperature { found.append(wet_months(almanac) + dry_spells(almanac)) }
  found
}

// Says whether a day's reading goes far enough to be worth a remark of its own.
fn is_notable(almanac: Almanac, extreme: Extreme, date: Date) -> Bool {
  claim result == is_unusual(almanac, extreme, date)

  match extreme.measure {
    :temperature(_) => almanac.is_beyond_normal(extreme, date)
    :rain => almanac.station.on(date).rain is some(depth) and depth >= almanac.units.min_rain
  }
}

fn single_days(almanac: Almanac, extreme: Extreme) -> List<Remark> {
  claim every remark: Remark {
    result.has(remark) == is_day_remark(almanac, extreme, remark)
  }

  best = record_between(
    almanac.station,
    extreme,
    new_year(almanac.through).day_number(),
    almanac.through.day_number() + 1,
  )
  var found = List<Remark>()
  for index, date in almanac.dates() {
    invariant every remark: Remark {
      found.has(remark)
        == (is_day_remark(almanac, extreme, remark)
          and remark.date.day_number() < new_year(almanac.through).day_number() + index)
    }

    if not is_notable(almanac, extreme, date) { continue }
    value = extreme.reading(almanac.station.on(date)) else panic("it's notable")
    todays = feats(almanac, extreme, date, value, value == best?.value)
    found.append(todays.map(feat => Remark { date, fact: :day(extreme, value, feat) }))
  }

  found
}

// `is_unbeaten` says that no day this year went further. An all-time record that has already
// fallen again isn't worth a mention.
fn feats(
  almanac: Almanac,
  extreme: Extreme,
  date: Date,
  value: Amount,
  is_unbeaten: Bool,
) -> List<Feat> {
  proved require almanac.shows(date) and is_unusual(almanac, extreme, date)
  proved require extreme.reading(almanac.station.on(date)) == value
  proved require is_unbeaten == is_unsurpassed(almanac, extreme, value)
  claim every feat: Feat {
    result.has(feat) == is_worth_making(almanac, Remark { date, fact: :day(extreme, value, feat) })
  }

  station = almanac.station
  var found = List<Feat>()
  if is_unbeaten
      and record_between(station, extreme, station.start, date.day_number()) is some(record)
      and record.count >= min_record_years * 365
      and standing(extreme.side, value, record.value) is some(how) {
    found.push(:all_time(how, record))
  }

  if daily_record(station, extreme, date, date.year) is some(record)
      and record.count >= min_record_years
      and standing(extreme.side, value, record.value) is some(how) {
    found.push(:daily(how, record))
  }

  if records.look_back(station, extreme, date, value) is some(since)
      and whole_years(since.date, date) >= min_years_since {
    found.push(:since(since))
  }

  if is_unbeaten
      and almanac.departure(extreme, date) is some(departure)
      and is_best_of_year(almanac, extreme, date, value) {
    found.push(:best_of_year(departure))
  }

  found
}

// This is a kind of "since", so it needs a reading for every day, and a tie doesn't count.
fn is_best_of_year(almanac: Almanac, extreme: Extreme, date: Date, value: Amount) -> Bool {
  claim if almanac.shows(date) { result == outdoes_the_year(almanac, extreme, date, value) }

  for number in new_year(almanac.through).day_number()..almanac.through.day_number() + 1 {
    if number == date.day_number() { continue }
    other = extreme.reading(almanac.station.day(number)) else return false
    if extreme.side.margin(value, other) <= 0 { return false }
  }

  true
}

fn streaks(almanac: Almanac, extreme: Extreme) -> List<Remark> {
  proved require extreme is :warm_day | :cold_day
  claim every remark: Remark {
    result.has(remark) == is_streak_remark(almanac, extreme, remark)
  }

  var found = List<Remark>()
  for index, last in almanac.dates() {
    invariant every remark: Remark {
      found.has(remark)
        == (is_streak_remark(almanac, extreme, remark)
          and remark.fact is :streak(_, streak)
          and streak.last.day_number() < new_year(almanac.through).day_number() + index)
    }

    if streak_remark(almanac, extreme, last) is some(remark) { found.push(remark) }
  }

  found
}

// Returns the remark for the streak that ends on `last`, if one does and it's news.
fn streak_remark(almanac: Almanac, extreme: Extreme, last: Date) -> Remark? {
  proved require extreme is :warm_day | :cold_day
  proved require almanac.shows(last)
  claim every remark: Remark {
    (result == remark)
      == (is_streak_remark(almanac, extreme, remark)
        and remark.fact is :streak(_, found)
        and found.last == last)
  }

  goes_on = last.day_number() < almanac.through.day_number()
    and almanac.is_beyond_normal(extreme, Date.from_day_number(last.day_number() + 1))
  if goes_on or not almanac.is_beyond_normal(extreme, last) { return none }

  streak = streak_ending(almanac, extreme, last)
  if streak.days() < min_streak_days { return none }
  if streak.departure < min_streak_average * streak.days() { return none }

  Remark { date: peak(almanac, extreme, streak), fact: :streak(extreme, streak) }
}

// A streak may have begun last year. A missing day ends it.
fn streak_ending(almanac: Almanac, extreme: Extreme, last: Date) -> Streak {
  proved require stands_out(almanac, extreme, last)
  claim result.last == last and is_run(almanac, extreme, result)

  var streak = Streak { first: last, last, departure: 0 }
  for number in reverse almanac.station.start..last.day_number() + 1 {
    invariant streak.last == last and streak.first.day_number() == min(number, last.day_number())
    invariant every day in number..last.day_number() + 1 { stands_out_on(almanac, extreme, day) }
    invariant streak.departure.units
      == total_hundredths(almanac, extreme, number, last.day_number() + 1)

    date = Date.from_day_number(number)
    if not almanac.is_beyond_normal(extreme, date) { break }
    departure = almanac.departure(extreme, date) else panic("it's beyond normal")
    streak = Streak { first: date, last, departure: streak.departure + departure }
  }

  streak
}

fn peak(almanac: Almanac, extreme: Extreme, streak: Streak) -> Date {
  proved require is_run(almanac, extreme, streak) and almanac.shows(streak.last)
  claim is_peak(almanac, extreme, streak, result)

  first = max(streak.first.day_number(), new_year(almanac.through).day_number())
  Date.from_day_number(first)
      .through(streak.last)
      .max_by(day => almanac.departure(extreme, day) else panic("it's beyond normal"))
    else panic("the streak has a day in this year")
}
