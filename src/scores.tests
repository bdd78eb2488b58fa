import random
import ./droughts { DrySpell }
import ./fixtures { date, mild_almanac }
import ./rainfall { Total }
import ./records { Record, Standing }
import ./remarks { Fact, Streak }
import ./station { Amount, Day, Degrees }

// Scores a remark dated July 1, 2024, where the weather's spread is one degree.
fn points(fact: Fact, through: Str = "2024-12-31") -> Score {
  score(mild_almanac([], through), Remark { date: date("2024-07-01"), fact })
}

// The day's reading is 70.
fn one_day(feat: Feat, extreme: Extreme = :warm_day) -> Fact { :day(extreme, 70, feat) }

fn record(value: Amount, years: Int) -> Record {
  Record { date: date("2010-07-01"), value, count: years }
}

fn since(years: Int) -> Feat {
  :since(Since { date: date("{(2024 - years).zero_pad(4)}-07-01"), is_at_least: false })
}

fn streak(days: Int, average: Degrees) -> Fact {
  last = date("2024-07-01")
  first = last.plus_days(1 - days) else panic("a test's streak is short")
  :streak(:warm_day, Streak { first, last, departure: average * days })
}

test "each kind of remark has its place on one scale" {
  (fact, expected) = each(
    (one_day(:all_time(:breaks, record(69, 9000))), "300.0"),
    (one_day(:all_time(:ties, record(70, 9000))), "250.0"),
    (one_day(since(12)), "92.1"),
    (one_day(since(2)), "47.3"),
    (one_day(:daily(:breaks, record(69.5, 50))), "63.5"),
    (one_day(:daily(:ties, record(70, 50))), "41.5"),
    (streak(14, 1.5), "62.5"),
    (one_day(:best_of_year(10)), "46.6"),
  )
  expect F64(points(fact)).to_fixed(1) == expected
}

test "nothing outscores an all-time record, even one that's only tied" {
  other = each(one_day(since(2000)), one_day(:daily(:breaks, record(-98, 2000))), streak(900, 50))
  expect points(other) < points(one_day(:all_time(:ties, record(70, 1825)), :warm_night))
}

test "a cool afternoon or a mild night is worth three quarters as much" {
  expect Extreme.all.map(extreme => points(one_day(:all_time(:breaks, record(70, 9000)), extreme)))
    == [300, 300, 225, 225, 300]
}

test "the year's best day means little while the year is young" {
  expect points(one_day(:best_of_year(10)), through: "2024-07-01")
    < points(one_day(:best_of_year(10)))
}

test "a margin counts for less where the weather varies more" {
  almanac = fixtures.drawn_almanac(1)
  fact = each(one_day(:daily(:breaks, record(69, 50))), streak(14, 2))
  remark = Remark { date: date("2024-07-01"), fact }
  expect score(almanac, remark) < points(fact)
}

test "an all-time rain record, or the wettest day in years, scores as it would for a high" {
  feat = each(Feat.all_time(each(Standing.all), record(69, 9000)), since(each(2, 12, 2000)))
  expect points(one_day(feat, :wet_day)) == points(one_day(feat, :warm_day))
}

test "a monthly rain record ranks below every all-time record, and above every daily one" {
  so_far = Total { depth: 90, is_complete: true }
  month = points(:monthly(each(Standing.all), record(80, each(5, 9998)), so_far))
  expect month < points(one_day(:all_time(:ties, record(70, 1825)), :warm_night))
  expect month
    > points(one_day(:daily(:breaks, record(0, 9998)), each(Extreme.wet_day, Extreme.warm_day)))
}

test "a dry spell scores by its years, as the warmest day would" {
  spell = DrySpell {
    first: date("2024-06-01"),
    last: date("2024-07-01"),
    since: Since { date: date("2012-07-01"), is_at_least: each(false, true) },
  }

  expect points(:dry_spell(spell)) == points(one_day(since(12)))
}

test "at least N years scores as N years does" {
  extreme = each(Extreme.all)
  for (day, years) in [("2012-07-01", 12), ("2012-07-02", 11)] {
    at_least = Feat.since(Since { date: date(day), is_at_least: true })
    expect points(one_day(at_least, extreme)) == points(one_day(since(years), extreme))
  }
}

// Returns the remark for a daily record that was broken. The readings are in thousandths.
fn broken(extreme: Extreme, value: Int, mark: Int, day: Str = "2024-07-01") -> Remark {
  feat = Feat.daily(:breaks, record(Amount.units(mark), 50))
  Remark { date: date(day), fact: :day(extreme, Amount.units(value), feat) }
}

test "daily rain records rank by their exact shares, however close those are" (seed: Int) {
  almanac = mild_almanac([])
  var rng = random.new(seed)
  for _ in 0..500 {
    whole = 2 + rng.below(1000)
    part = rng.below(whole)
    a = 1 + rng.below(1990)
    b = 1 + rng.below(1990)
    first = score(almanac, broken(:wet_day, a * whole, a * part))
    expect first == score(almanac, broken(:wet_day, b * whole, b * part))

    // No two shares are closer than these.
    most = 2_000_000 - rng.below(1000)
    expect score(almanac, broken(:wet_day, most - 1, 1)) < score(almanac, broken(:wet_day, most, 1))
  }
}

test "scores that are equal on paper are equal, by whatever route" (seed: Int) {
  almanac = mild_almanac([])
  var rng = random.new(seed)
  for _ in 0..500 {
    // A hundredth of a degree is worth as much as three hundredths of the day's rain.
    hundredths = 1 + rng.below(33)
    size = 3 + rng.below(500)
    expect score(almanac, broken(:warm_day, 70_000, 70_000 - 10 * hundredths))
      == score(almanac, broken(:wet_day, 100 * size, (100 - 3 * hundredths) * size))

    // A day more in a streak is worth as much as a degree more.
    total = Degrees.units(3000 + rng.below(3000))
    streaks = [(0, total), (1, total - 1)].map(((extra, departure)) => {
      first = date("2024-06-{20 - extra}")
      fact = Fact.streak(:warm_day, Streak { first, last: date("2024-07-01"), departure })
      Remark { date: first, fact }
    })

    expect score(almanac, streaks[0]) == score(almanac, streaks[1])
  }
}

test "where the weather varies as much all year, a margin scores the same on any date" {
  almanac = mild_almanac(
    fixtures.days("2000-01-01", "2000-12-31", Day { high: 55, low: 40 })
      + fixtures.days("2001-01-01", "2001-12-31", Day { high: 65, low: 40 })
      + [("2000-02-29", Day {})]
  )
  scores = almanac.dates().map(day => score(almanac, broken(:warm_day, 79_000, 70_000, "{day}")))
  expect scores.all(other => other == scores[0])
}
