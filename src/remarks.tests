import random
import ./fixtures { date, days, drawn_rainy_almanac, mild_almanac, rainy }
import ./station { Day, Rain, Station, Temperature }
import ./units { Units }
import ./wording

fn high(value: Temperature) -> Day { Day { high: value, low: 40 } }

// Returns what's said of the day, all of which has to be about that day alone.
fn feats_on(day: Str, changes: [(Text, Day)], through: Str = "2024-12-31") -> List<Feat> {
  find(mild_almanac(changes, through)).filter(remark => remark.date == date(day)).map(remark => {
    :day(_, _, feat) = remark.fact else panic("{day} has a remark about several days")
    feat
  })
}

expect find(mild_almanac([])).is_empty()

test "matching a record ties it, and the least bit more breaks it" {
  past = ("2010-07-04", high(90))
  expect feats_on("2024-07-04", [past, ("2024-07-04", high(90))]) is [
    :all_time(:ties, _),
    :daily(:ties, _),
    :since(Since { is_at_least: false, .. }),
    :best_of_year(_),
  ]
  expect feats_on("2024-07-04", [past, ("2024-07-04", high(90.01))])
    is [:all_time(:breaks, _), :daily(:breaks, _), :best_of_year(_)]
  expect feats_on("2024-07-04", [past, ("2024-07-04", high(89.99))])
    is [:since(Since { is_at_least: false, .. }), :best_of_year(_)]
}

test "matching an all-time record from earlier this year only ties it" {
  twice: List<(Text, Day)> = [("2024-07-04", high(90)), ("2024-08-01", high(90))]
  expect feats_on("2024-07-04", twice) is [:all_time(:breaks, _), :daily(:breaks, _)]
  expect feats_on("2024-08-01", twice) is [:all_time(:ties, _), :daily(:breaks, _)]
}

test "an all-time record is news until it's beaten" {
  twice: List<(Text, Day)> = [("2024-07-04", high(90)), ("2024-08-01", high(95))]
  expect feats_on("2024-07-04", twice) is [:daily(:breaks, _)]
  expect feats_on("2024-07-04", twice, "2024-07-31") is [:all_time(:breaks, _), ..]
}

test "a gap cuts `since` short and rules out `of the year`, but not a record" {
  cold: List<(Text, Day)> = [("2012-01-20", high(41)), ("2024-01-25", high(45))]
  expect feats_on("2024-01-25", cold)
    is [:daily(:breaks, _), :since(Since { is_at_least: false, .. }), :best_of_year(_)]
  expect feats_on("2024-01-25", cold + [("2018-06-01", Day {})])
    is [:daily(..), :since(Since { is_at_least: true, .. }), :best_of_year(_)]
  expect feats_on("2024-01-25", cold + [("2022-01-25", Day {})]) is [:daily(..), :best_of_year(_)]
  expect feats_on("2024-01-25", cold + [("2024-06-01", Day {})])
    is [:daily(..), :since(Since { is_at_least: false, .. })]
}

test "a short history makes no records" {
  expect feats_on("2004-07-04", [("2004-07-04", high(90))], "2004-12-31") is [:best_of_year(_)]
}

expect whole_years(date("2012-01-20"), date("2024-01-19")) == 11
expect whole_years(date("2012-01-20"), date("2024-01-20")) == 12
expect whole_years(date("2012-02-29"), date("2023-02-28")) == 10

test "a streak can begin last year, and is marked on this year's most unusual day" {
  almanac = mild_almanac(
    days("2023-12-28", "2024-01-04", high(65))
      + [("2023-12-30", high(80)), ("2024-01-02", high(70))]
  )
  streak = Streak { first: date("2023-12-28"), last: date("2024-01-04"), departure: 60 }
  expect streaks(almanac, :warm_day)
    == [Remark { date: date("2024-01-02"), fact: :streak(:warm_day, streak) }]
}

test "a normal or missing day ends a streak" {
  almanac = mild_almanac(
    days("2024-05-01", "2024-05-14", high(50))
      + [("2024-05-08", each(Day {}, high(60), high(59.96)))]
  )
  expect streaks(almanac, :cold_day).map(remark => remark.fact) == [
    :streak(:cold_day, Streak {
      first: date("2024-05-01"),
      last: date("2024-05-07"),
      departure: 70,
    }),
  ]
}

test "a streak that's barely off normal isn't news" {
  expect streaks(mild_almanac(days("2024-05-01", "2024-06-30", high(59.9))), :cold_day).is_empty()
}

test "a streak needs seven days, and a degree on average" {
  (last, day, count) = each(("07", high(61), 1), ("06", high(70), 0), ("07", high(60.9), 0))
  expect streaks(mild_almanac(days("2024-05-01", "2024-05-{last}", day)), :warm_day).size == count
}

test "a streak stops at the last date shown, though the file goes on" {
  almanac = mild_almanac(days("2024-05-01", "2024-05-20", high(65)), "2024-05-10")
  expect streaks(almanac, :warm_day).map(remark => remark.fact) == [
    :streak(:warm_day, Streak {
      first: date("2024-05-01"),
      last: date("2024-05-10"),
      departure: 50,
    }),
  ]
}

test "a hundredth of a degree decides which day of a streak is its most unusual" {
  almanac = mild_almanac(days("2024-05-01", "2024-05-07", high(65)) + [("2024-05-04", high(65.01))])
  expect streaks(almanac, :warm_day).map(remark => remark.date) == [date("2024-05-04")]
}

test "matching a rain record ties it, and a thousandth more breaks it" {
  past = ("2010-07-04", rainy(2))
  expect feats_on("2024-07-04", [past, ("2024-07-04", rainy(2))], "2024-07-04")
    is [:all_time(:ties, _), :daily(:ties, _), :since(Since { is_at_least: false, .. })]
  expect feats_on("2024-07-04", [past, ("2024-07-04", rainy(2.001))], "2024-07-04")
    is [:all_time(:breaks, _), :daily(:breaks, _)]
  expect feats_on("2024-07-04", [past, ("2024-07-04", rainy(1.999))], "2024-07-04")
    is [:since(Since { is_at_least: false, .. })]
}

test "a wet day needs 0.25 inches or 6 mm" {
  (units, rain, count): (Units, Rain, Int) =
    each((:us, 0.25, 2), (:us, 0.249, 0), (:metric, 6, 2), (:metric, 5.999, 0))
  almanac = Almanac { ..mild_almanac([("2024-07-04", rainy(rain))]), units }
  expect single_days(almanac, :wet_day).size == count
}

test "a missing rain reading cuts the wettest day in years short" {
  wet: List<(Text, Day)> = [("2010-08-02", rainy(3)), ("2024-07-04", rainy(2))]
  expect feats_on("2024-07-04", wet, "2024-07-04")
    is [:daily(..), :since(Since { is_at_least: false, .. })]
  expect feats_on("2024-07-04", wet + [("2018-06-01", rainy(none))], "2024-07-04")
    is [:daily(..), :since(Since { is_at_least: true, .. })]
}

test "one topic leaves out the other" {
  almanac = mild_almanac([("2024-07-04", Day { high: 90, low: 40, rain: 2 })])
  topic = each(Topic.all)
  expect not find(almanac, topic).is_empty()
  expect find(almanac, topic) == find(almanac).filter(remark => remark.measure().topic() == topic)
}

fn july_remark(changes: [(Text, Day)], through: Str = "2024-12-31") -> Remark? {
  month_remark(mild_almanac(changes, through), 7)
}

test "a month ties its record or breaks it by a thousandth, and is dated its first wettest day" {
  past: List<(Text, Day)> = [("2005-07-04", rainy(1.1)), ("2010-07-04", rainy(1.1))]
  record = Record { date: date("2010-07-01"), value: 4.1, count: 24 }
  twice = past + [("2024-07-09", rainy(0.6)), ("2024-07-20", rainy(0.6))]
  expect july_remark(twice) == Remark {
    date: date("2024-07-09"),
    fact: :monthly(:ties, record, Total { depth: 4.1, is_complete: true }),
  }

  expect july_remark(twice + [("2024-07-31", rainy(0.101))])?.fact is some(:monthly(:breaks, _, _))
  expect july_remark(twice + [("2024-07-31", rainy(0.099))]) is none
  expect july_remark(twice, "2024-07-30") is none
}

test "a month with a missing day can break its record, but not tie it" {
  gap = ("2024-07-01", rainy(none))
  expect july_remark([gap, ("2024-07-02", rainy(0.3))]) is none
  expect july_remark([gap, ("2024-07-02", rainy(0.301))])?.fact
    is some(:monthly(:breaks, _, Total { is_complete: false, .. }))
}

test "a missing day in any month that holds the record rules it out, until a complete one beats it" {
  year = each("2005", "2015")
  changes: List<(Text, Day)> = [
    ("2010-07-04", rainy(1.1)),
    ("{year}-07-04", rainy(1.2)),
    ("{year}-07-05", rainy(none)),
    ("2024-07-04", rainy(5)),
  ]
  expect july_remark(changes) is none
  expect july_remark(changes + [("2010-07-05", rainy(0.101))]) is not none
}

test "a month needs five complete years, and 0.25 inches" {
  storm = ("2005-07-04", rainy(1))
  expect july_remark([storm], "2005-12-31") is not none
  expect july_remark([storm, ("2001-07-04", rainy(none))], "2005-12-31") is none

  // The Julys with no readings don't hold the record of 0.
  desert =
    days("2000-01-01", "2003-12-31", rainy(none)) + days("2004-01-01", "2024-12-31", rainy(0))
  expect july_remark(desert + [("2024-07-04", rainy(0.25))]) is not none
  expect july_remark(desert + [("2024-07-04", rainy(0.249))]) is none
}

fn dry_spell_dates(changes: [(Text, Day)], through: Str = "2024-12-31") -> List<Text> {
  dry_spells(mild_almanac(changes, through)).map(remark => "{remark.date}")
}

test "a dry spell needs ten days, and two whole years since the last as long" {
  past = days("2022-06-01", "2022-06-20", rainy(0))
  expect dry_spell_dates(past + days("2024-06-11", "2024-06-20", rainy(0))) == ["2024-06-20"]
  expect dry_spell_dates(past + days("2024-06-12", "2024-06-20", rainy(0))).is_empty()
  expect dry_spell_dates(past + days("2024-06-10", "2024-06-19", rainy(0))).is_empty()
}

test "a dry spell stops at the last date shown, and has to reach this year" {
  drought = days("2023-12-01", "2024-01-20", rainy(0))
  expect dry_spell_dates(drought, "2024-01-01") == ["2024-01-01"]
  expect dry_spell_dates(days("2023-12-01", "2023-12-31", rainy(0))).is_empty()
}

// Returns the almanac with a few readings lost, mostly old ones, but none from the file's first
// day.
fn with_gaps(full: Almanac, seed: Int) -> Almanac {
  var rng = random.new(seed)
  dates = date("2017-01-01").through(full.through)
  var rows = Map.of(dates, day => (day, full.station.on(day)))
  for _ in 0..3 + rng.below(5) {
    lost = dates[1 + rng.below(if rng.chance(0.8) { dates.size / 2 } else { dates.size - 1 })]
    day = full.station.on(lost)
    choices = [
      Day {},
      Day { ..day, high: none },
      Day { ..day, low: none },
      Day { ..day, rain: none },
    ]
    rows[lost] = choices[rng.below(choices.size)]
  }

  Almanac { ..full, station: Station.of(rows) }
}

// Says whether each day of the `years` up to `day` has a reading, and none was as extreme.
fn leads_for(station: Station, extreme: Extreme, day: Date, years: Int) -> Bool {
  value = extreme.reading(station.on(day)) else return false
  for number in reverse station.start..day.day_number() {
    if whole_years(Date.from_day_number(number), day) >= years { return true }
    past = extreme.reading(station.day(number)) else return false
    if (if extreme.side is :cold { past <= value } else { past >= value }) { return false }
  }

  false
}

test "gaps never overstate a day's years, or silence one with three complete years" (seed: Int) {
  set_time_limit(120s)
  full = drawn_rainy_almanac(seed)
  gappy = with_gaps(full, seed)
  var said = Map<(Extreme, Date), Int>()
  for remark in find(gappy) {
    headline = wording.describe(remark, gappy.through, gappy.units).headline
    rest = headline.strip_suffix(" years") else continue
    years = rest.cut_last(' ').1?.to_int() else panic("{headline} gives its years")
    :day(extreme, _, _) = remark.fact else panic("{headline} is about one day")
    expect leads_for(full.station, extreme, remark.date, years)
    said[(extreme, remark.date)] = years
  }

  // Only a day that outdoes a whole column with no gaps is left to the all-time record.
  for extreme in Extreme.all {
    for day in gappy.dates().filter(day => is_notable(gappy, extreme, day)) {
      if not leads_for(gappy.station, extreme, day, 3) { continue }
      has_gap =
        date("2017-01-01").through(day).any(past => extreme.reading(gappy.station.on(past)) is none)
      if has_gap {
        expect said.get((extreme, day)) is some(years) and years >= 2
      }
    }
  }
}
