// Says when a remark is true and when it's worth making. Only claims use these, and none of them
// calls the code that finds remarks.
part of remarks

// Counts years as birthdays do. In a common year, February 29's comes on March 1.
spec fn anniversaries(since: Date, to: Date) -> Int {
  is_early = to.month < since.month or (to.month == since.month and to.day < since.day)
  to.year - since.year - (if is_early { 1 } else { 0 })
}

spec fn stands(how: Standing, side: Side, value: Amount, record: Record) -> Bool {
  match how {
    :breaks => exceeds(side, value, record.value)
    :ties => value == record.value
  }
}

// Says what each feat means, in terms of the station's readings.
spec fn holds(almanac: Almanac, extreme: Extreme, date: Date, value: Amount, feat: Feat) -> Bool {
  station = almanac.station
  match feat {
    :all_time(how, record) => stands(how, extreme.side, value, record)
      and records.is_record_between(station, extreme, station.start, date.day_number(), record)
    :daily(how, record) => stands(how, extreme.side, value, record)
      and records.is_daily_record(station, extreme, date, date.year, record)
    :since(since) => records.is_since(station, extreme, date, value, since)
    :best_of_year(departure) => outdoes_the_year(almanac, extreme, date, value)
      and exact_departure(almanac, extreme, date) == departure.units
  }
}

spec fn is_wettest_of_month(almanac: Almanac, date: Date, value: Amount) -> Bool {
  month = YearMonth { year: date.year, month: date.month }
  last = min(month.last_day().day_number(), almanac.through.day_number())
  is_first_wettest(almanac, month.first_day().day_number(), last + 1, date, value)
}

// Says that no day in `from..to` had more rain than `value`, and none before `date` as much.
spec fn is_first_wettest(almanac: Almanac, from: Int, to: Int, date: Date, value: Amount) -> Bool {
  every number in from..to {
    if almanac.station.day(number).rain is some(other) {
      other < value or (other == value and number >= date.day_number())
    }
  }
}

// Returns the date with this day number, if there is one.
spec fn date_at(number: Int) -> Date? { Date.from_day_number(try DayNumber.of(number)) }

spec fn stands_out_on(almanac: Almanac, extreme: Extreme, number: Int) -> Bool {
  date_at(number) is some(date) and stands_out(almanac, extreme, date)
}

spec fn hundredths_on(almanac: Almanac, extreme: Extreme, number: Int) -> Int {
  if date_at(number) is some(date) { exact_departure(almanac, extreme, date) else 0 } else { 0 }
}

spec fn total_hundredths(almanac: Almanac, extreme: Extreme, from: Int, to: Int) -> Int {
  range_list(from, to).sum(number => hundredths_on(almanac, extreme, number))
}

// Says that every day of the streak stands out, that the day before it doesn't, and that
// `departure` is their exact total.
spec fn is_run(almanac: Almanac, extreme: Extreme, streak: Streak) -> Bool {
  first = streak.first.day_number()
  last = streak.last.day_number()
  first <= last
    and every number in first..last + 1 { stands_out_on(almanac, extreme, number) }
    and not stands_out_on(almanac, extreme, first - 1)
    and streak.departure.units == total_hundredths(almanac, extreme, first, last + 1)
}

// A streak is a run that isn't cut short: it goes on to the last date shown, or to a day that ends
// it.
spec fn is_streak(almanac: Almanac, extreme: Extreme, streak: Streak) -> Bool {
  is_run(almanac, extreme, streak)
    and almanac.shows(streak.last)
    and (streak.last == almanac.through
      or not stands_out_on(almanac, extreme, streak.last.day_number() + 1))
}

// Says that `date` is the streak's most unusual day this year, or the first of several.
spec fn is_peak(almanac: Almanac, extreme: Extreme, streak: Streak, date: Date) -> Bool {
  first = max(streak.first.day_number(), new_year(almanac.through).day_number())
  last = streak.last.day_number()
  today = date.day_number()
  hundredths = hundredths_on(almanac, extreme, today)
  first <= today <= last
    and every number in first..today { hundredths_on(almanac, extreme, number) < hundredths }
    and every number in today..last + 1 { hundredths_on(almanac, extreme, number) <= hundredths }
}

spec fn outdoes_the_year(almanac: Almanac, extreme: Extreme, date: Date, value: Amount) -> Bool {
  today = date.day_number()
  outdoes_every_day(almanac.station, extreme, value, new_year(almanac.through).day_number(), today)
    and outdoes_every_day(
      almanac.station,
      extreme,
      value,
      today + 1,
      almanac.through.day_number() + 1,
    )
}

pub spec fn is_true(almanac: Almanac, remark: Remark) -> Bool {
  station = almanac.station
  date = remark.date
  match remark.fact {
    :day(extreme, value, feat) =>
      extreme.reading(station.on(date)) == value and holds(almanac, extreme, date, value, feat)
    :streak(extreme, streak) => (extreme is :warm_day | :cold_day)
      and is_streak(almanac, extreme, streak)
      and is_peak(almanac, extreme, streak, date)
    :monthly(how, record, so_far) => stands(how, :wet, so_far.depth, record)
      and (so_far.is_complete or how is :breaks)
      and rainfall.is_monthly_record(almanac, date.month, record)
      and rainfall.measured_total(almanac, date.year, date.month) == so_far.depth.units
      and so_far.is_complete
        == (rainfall.complete_total(almanac, date.year, date.month) is not none)
      and station.on(date).rain is some(value)
      and is_wettest_of_month(almanac, date, value)
    :dry_spell(spell) => spell.last == date
      and droughts.is_dry_spell(station, spell)
      and (date == almanac.through or station.day(date.day_number() + 1).rain != 0)
  }
}

// Says that no day of the year so far went further than `value`.
spec fn is_unsurpassed(almanac: Almanac, extreme: Extreme, value: Amount) -> Bool {
  every number in new_year(almanac.through).day_number()..almanac.through.day_number() + 1 {
    if extreme.reading(almanac.station.day(number)) is some(other) {
      not exceeds(extreme.side, other, value)
    }
  }
}

// The numbers in these three are from NOTES.md, and not from the code's constants, which they
// check.
spec fn is_enough_rain(almanac: Almanac, depth: Amount) -> Bool {
  match almanac.units {
    :us => depth >= 0.25
    :metric => depth >= 6
  }
}

spec fn is_unusual(almanac: Almanac, extreme: Extreme, date: Date) -> Bool {
  stands_out(almanac, extreme, date)
    or (extreme is :wet_day
      and almanac.station.on(date).rain is some(depth)
      and is_enough_rain(almanac, depth))
}

// Says which true remarks are worth making.
spec fn is_news(almanac: Almanac, remark: Remark) -> Bool {
  if not almanac.shows(remark.date) { return false }
  match remark.fact {
    :day(extreme, value, feat) => is_unusual(almanac, extreme, remark.date) and match feat {
      :all_time(_, record) => record.count >= 1825 and is_unsurpassed(almanac, extreme, value)
      :daily(_, record) => record.count >= 5
      :since(since) => anniversaries(since.date, remark.date) >= 2
      :best_of_year(_) => true
    }
    :streak(extreme, streak) => {
      days = streak.last.day_number() - streak.first.day_number() + 1
      is_unusual(almanac, extreme, remark.date)
        and days >= 7
        and streak.departure.units >= 100 * days
    }
    :monthly(_, record, so_far) => record.count >= 5 and is_enough_rain(almanac, so_far.depth)
    :dry_spell(spell) => spell.last.day_number() - spell.first.day_number() + 1 >= 10
      and anniversaries(spell.since.date, spell.last) >= 2
  }
}

spec fn is_worth_making(almanac: Almanac, remark: Remark) -> Bool {
  is_true(almanac, remark) and is_news(almanac, remark)
}

pub spec fn is_about_rain(remark: Remark) -> Bool {
  remark.fact is :day(:wet_day, _, _) | :streak(:wet_day, _) | :monthly(..) | :dry_spell(_)
}

spec fn is_about(remark: Remark, about: Topic?) -> Bool {
  if is_about_rain(remark) { about != :temperature } else { about != :rain }
}

spec fn is_day_remark(almanac: Almanac, extreme: Extreme, remark: Remark) -> Bool {
  remark.fact is :day(own, _, _) and own == extreme and is_worth_making(almanac, remark)
}

spec fn is_streak_remark(almanac: Almanac, extreme: Extreme, remark: Remark) -> Bool {
  remark.fact is :streak(own, _) and own == extreme and is_worth_making(almanac, remark)
}

// The harm that a slip would do: announcing a record on a day that an earlier one had matched.
pub proof fn a_matched_record_is_never_broken(almanac: Almanac, remark: Remark, past: Date) {
  require is_true(almanac, remark)
  require past.day_number() < remark.date.day_number()
  claim if remark.fact is :day(extreme, value, :all_time(:breaks, _)) {
    extreme.reading(almanac.station.on(past)) != value
  }

  claim if remark.fact is :day(extreme, value, :daily(:breaks, _))
      and past.month == remark.date.month
      and past.day == remark.date.day {
    extreme.reading(almanac.station.on(past)) != value
  }
}

// The same harm for a month: announcing a record when as much was measured in an earlier year.
pub proof fn a_matched_month_is_never_broken(almanac: Almanac, remark: Remark, year: Int) {
  require is_true(almanac, remark) and year < almanac.through.year
  claim if remark.fact is :monthly(:breaks, _, so_far) {
    rainfall.measured_total(almanac, year, remark.date.month) != so_far.depth.units
  }
}

// The harm of saying "in N years" or "in at least N years" when a gap in the file hid a day as
// extreme. Whatever `full` has for the missing readings, every day in those years fell short.
pub proof fn no_gap_hides_a_match(almanac: Almanac, full: Station, remark: Remark, past: Date) {
  require is_true(almanac, remark) and past.day_number() < remark.date.day_number()
  require if remark.fact is :day(extreme, _, _)
      and extreme.reading(almanac.station.on(past)) is some(known) {
    extreme.reading(full.on(past)) == known
  }

  claim if remark.fact is :day(extreme, value, :since(since))
      and anniversaries(past, remark.date) < anniversaries(since.date, remark.date) {
    extreme.reading(full.on(past)) is some(other) and exceeds(extreme.side, value, other)
  }
}

// The harm of two callouts about one drought. Between any two dry spells, rain is known to have
// fallen.
pub proof fn rain_parts_two_dry_spells(almanac: Almanac, a: Remark, b: Remark) {
  require is_worth_making(almanac, a) and a.fact is :dry_spell(_)
  require is_worth_making(almanac, b) and b.fact is :dry_spell(_)
  require a.date.day_number() < b.date.day_number()
  claim any number in a.date.day_number()..b.date.day_number() {
    almanac.station.day(number).rain is some(depth) and depth > 0
  }
}
