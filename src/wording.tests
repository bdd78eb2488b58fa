import ./droughts { DrySpell }
import ./fixtures { date }
import ./records { Record }
import ./remarks { Fact }

fn say_fact(fact: Fact, day: Str, through: Str) -> Text {
  describe(Remark { date: date(day), fact }, date(through), :us).line()
}

fn say(extreme: Extreme, feat: Feat, through: Str = "2024-12-31") -> Text {
  say_fact(:day(extreme, -3.5, feat), "2024-01-25", through)
}

fn record(value: station.Amount) -> Record { Record { date: date("1988-01-25"), value, count: 50 } }

expect say(:cold_night, :daily(:breaks, record(0)))
  == "Daily record low broken. Jan 25: low of −3.5°. Beats 0° in 1988."

expect say(:cold_day, :all_time(:ties, record(-3.5)))
  == "All-time record cold high tied. Jan 25: high of −3.5°. Matches −3.5° on Jan 25, 1988."

expect say(:cold_day, :since(Since { date: date("2012-01-20"), is_at_least: false }))
  == "Coldest day in 12 years. Jan 25: high of −3.5°. Last as cold on Jan 20, 2012."

expect say(:warm_night, :best_of_year(12.5), "2024-02-01")
  == "Warmest night of 2024 so far. Jan 25: low of −3.5°. 12.5° above normal."

expect say(:cold_night, :best_of_year(30))
  == "Coldest night of 2024. Jan 25: low of −3.5°. 30° below normal."

test "a streak gives its first day's year if that isn't this one" {
  streak = Streak { first: date("2023-12-28"), last: date("2024-01-26"), departure: 200 }
  expect say_fact(:streak(:cold_day, streak), "2024-01-25", "2024-12-31")
    == "30 cool days in a row. Dec 28, 2023 to Jan 26. Highs averaged 6.7° below normal."
}

test "one day's departure is given to the nearest tenth, and a half goes to the larger" {
  (departure, figure): (Degrees, Str) =
    each((0.05, "0.1°"), (12.34, "12.3°"), (12.45, "12.5°"), (8.95, "9°"))
  expect say(:warm_day, :best_of_year(departure)).ends_with(". {figure} above normal.")
  expect say(:cold_night, :best_of_year(departure)).ends_with(". {figure} below normal.")
}

test "no tie is worded as a break" {
  line = say(
    each(Extreme.all),
    each(Feat.daily(:ties, record(-3.5)), Feat.all_time(:ties, record(-3.5))),
  )
  expect line.contains(" tied. ") and line.contains("Matches")
  expect not ["broken", "Beats", "New"].any(word => line.contains(word))
}

test "a year is only over on December 31" {
  expect say(:cold_night, :best_of_year(30), each("2024-01-31", "2024-12-30"))
    .starts_with("Coldest night of 2024 so far.")
}

fn say_in_july(fact: Fact) -> Text { say_fact(fact, "2026-07-04", "2026-12-31") }
fn say_rain(value: Amount, feat: Feat) -> Text { say_in_july(:day(:wet_day, value, feat)) }

expect say_rain(5.2, :all_time(:breaks, Record {
  date: date("1987-08-02"),
  value: 4.8,
  count: 9000,
})) == "All-time rain record broken. Jul 4: 5.20 inches. Beats 4.80 inches on Aug 2, 1987."

expect say_rain(1.8, :daily(:ties, Record { date: date("1987-07-04"), value: 1.8, count: 50 }))
  == "Daily rain record tied. Jul 4: 1.80 inches. Matches 1.80 inches in 1987."

expect say_rain(3.1, :since(Since { date: date("2013-08-02"), is_at_least: false }))
  == "Wettest day in 12 years. Jul 4: 3.10 inches. Last as wet on Aug 2, 2013."

expect [Depth(0), 10, 0.5, 4.801].map(depth => rain_text(depth, :us))
  == ["0.00 inches", "10.00 inches", "0.50 inches", "4.801 inches"]

expect [Depth(0), 100, 45.6, 6.005].map(depth => rain_text(depth, :metric))
  == ["0 mm", "100 mm", "45.6 mm", "6.005 mm"]

test "an amount of rain reads back exactly" (depth: station.Rain, units: Units) {
  expect Depth.read(rain_text(depth, units).cut(' ').0) == depth
}

test "a month's total says at least if a day is missing" {
  july = Record { date: date("1993-07-01"), value: 8.4, count: 50 }
  expect say_in_july(:monthly(:breaks, july, Total { depth: 9.12, is_complete: true }))
    == "July rain record broken. Jul 1 to Jul 31: 9.12 inches. Beats 8.40 inches in 1993."
  expect say_in_july(:monthly(:breaks, july, Total { depth: 8.405, is_complete: false }))
    == "July rain record broken. Jul 1 to Jul 31: at least 8.405 inches. Beats 8.40 inches in 1993."
}

test "a dry spell says at least if a gap stopped the look back, and gives a year that isn't this one" {
  (first, is_at_least, line) = each(
    ("2026-06-03", false, "23 dry days in a row. Jun 3 to Jun 25. Longest in 12 years."),
    (
      "2025-12-31",
      true,
      "177 dry days in a row. Dec 31, 2025 to Jun 25. Longest in at least 12 years.",
    ),
  )
  since = Since { date: date("2013-06-26"), is_at_least }
  spell = DrySpell { first: date(first), last: date("2026-06-25"), since }
  expect say_fact(:dry_spell(spell), "2026-06-25", "2026-12-31") == line
}
