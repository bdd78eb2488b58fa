import ./droughts { DrySpell }
import ./fixtures { date, mild_almanac }
import ./records { Extreme, Reading, Record, Standing }
import ./remarks { Fact, MonthSoFar, Streak }
import ./station { Amount, Degrees }

// Scores a reading of 70° on July 1, 2024, where the weather's spread is one degree.
fn points(fact: Fact, extreme: Extreme = :warm_day, through: Str = "2024-12-31") -> F64 {
  score(mild_almanac([], through), Remark { date: date("2024-07-01"), extreme, value: 70, fact })
}

fn record(value: Amount, years: Int) -> Record {
  Record { date: date("2010-07-01"), value, count: years }
}

fn since(years: Int) -> Fact {
  :since(Reading { date: date("{(2024 - years).zero_pad(4)}-07-01"), value: 70 })
}

fn streak(days: Int, average: Degrees) -> Fact {
  last = date("2024-07-01")
  first = last.plus_days(1 - days) else panic("a test's streak is short")
  :streak(Streak { first, last, departure: average * days })
}

test "each kind of remark has its place on one scale" {
  (fact, expected) = each(
    (Fact.all_time(:breaks, record(69, 9000)), "300.0"),
    (Fact.all_time(:ties, record(70, 9000)), "250.0"),
    (since(12), "92.1"),
    (since(2), "47.3"),
    (Fact.daily(:breaks, record(69.5, 50)), "63.5"),
    (Fact.daily(:ties, record(70, 50)), "41.5"),
    (streak(14, 1.5), "62.5"),
    (Fact.best_of_year(10), "46.6"),
  )
  expect points(fact).to_fixed(1) == expected
}

test "nothing outscores an all-time record, even one that's only tied" {
  other = each(since(2000), Fact.daily(:breaks, record(-98, 2000)), streak(900, 50))
  expect points(other) < points(:all_time(:ties, record(70, 1825)), :warm_night)
}

test "a cool afternoon or a mild night is worth three quarters as much" {
  expect Extreme.all.map(extreme => points(:all_time(:breaks, record(70, 9000)), extreme))
    == [300.0, 300.0, 225.0, 225.0, 300.0, 300.0]
}

test "the year's best day means little while the year is young" {
  expect points(:best_of_year(10), through: "2024-07-01") < points(:best_of_year(10))
}

test "a margin counts for less where the weather varies more" {
  almanac = fixtures.drawn_almanac(1)
  fact = each(Fact.daily(:breaks, record(69, 50)), streak(14, 2))
  remark = Remark { date: date("2024-07-01"), extreme: :warm_day, value: 70, fact }
  expect score(almanac, remark) < points(fact)
}

test "an all-time rain record, or the wettest day in years, scores as it would for a high" {
  fact = each(Fact.all_time(each(Standing.all), record(69, 9000)), since(each(2, 12, 2000)))
  expect points(fact, :wet_day) == points(fact, :warm_day)
}

test "a monthly rain record ranks below every all-time record, and above every daily one" {
  so_far = MonthSoFar { depth: 90, is_complete: true }
  month = points(:monthly(each(Standing.all), record(80, each(5, 9998)), so_far), :wet_day)
  expect month < points(:all_time(:ties, record(70, 1825)), :warm_night)
  expect month > points(:daily(:breaks, record(0, 9998)), each(Extreme.wet_day, Extreme.warm_day))
}

test "a dry spell scores by its years, as the warmest day would" {
  spell = DrySpell {
    first: date("2024-06-01"),
    last: date("2024-07-01"),
    since: date("2012-07-01"),
    is_at_least: each(false, true),
  }

  expect points(:dry_spell(spell), :dry_day) == points(since(12))
}

test "at least N years scores as N years does" {
  extreme = each(Extreme.all)
  expect points(:since_gap(date("2012-07-01")), extreme) == points(since(12), extreme)
  expect points(:since_gap(date("2012-07-02")), extreme) == points(since(11), extreme)
}
