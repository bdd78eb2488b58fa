import ./fixtures { date }
import ./records { Reading }
import ./remarks { Fact }

fn say(extreme: Extreme, fact: Fact, through: Str = "2024-12-31") -> Text {
  describe(Remark { date: date("2024-01-25"), extreme, value: -3.5, fact }, date(through)).line()
}

fn record(value: station.Amount) -> Record { Record { date: date("1988-01-25"), value, count: 50 } }

expect say(:cold_night, :daily(:breaks, record(0)))
  == "Daily record low broken. Jan 25: low of −3.5°. Beats 0° in 1988."

expect say(:cold_day, :all_time(:ties, record(-3.5)))
  == "All-time record cold high tied. Jan 25: high of −3.5°. Matches −3.5° on Jan 25, 1988."

expect say(:cold_day, :since(Reading { date: date("2012-01-20"), value: -9 }))
  == "Coldest day in 12 years. Jan 25: high of −3.5°. Last as cold on Jan 20, 2012."

expect say(:warm_night, :best_of_year(12.5), "2024-02-01")
  == "Warmest night of 2024 so far. Jan 25: low of −3.5°. 12.5° above normal."

expect say(:cold_night, :best_of_year(30))
  == "Coldest night of 2024. Jan 25: low of −3.5°. 30° below normal."

expect say(:cold_day, :streak(Streak {
  first: date("2023-12-28"),
  last: date("2024-01-26"),
  departure: 200,
})) == "30 cool days in a row. Dec 28, 2023 to Jan 26. Highs averaged 6.7° below normal."

test "one day's departure is given to the nearest tenth, and a half goes to the larger" {
  (departure, figure): (Degrees, Str) =
    each((0.05, "0.1°"), (12.34, "12.3°"), (12.45, "12.5°"), (8.95, "9°"))
  expect say(:warm_day, :best_of_year(departure)).ends_with(". {figure} above normal.")
  expect say(:cold_night, :best_of_year(departure)).ends_with(". {figure} below normal.")
}

test "no tie is worded as a break" {
  line = say(
    each(Extreme.all),
    each(Fact.daily(:ties, record(-3.5)), Fact.all_time(:ties, record(-3.5))),
  )
  expect line.contains(" tied. ") and line.contains("Matches")
  expect not ["broken", "Beats", "New"].any(word => line.contains(word))
}

test "a year is only over on December 31" {
  expect say(:cold_night, :best_of_year(30), each("2024-01-31", "2024-12-30"))
    .starts_with("Coldest night of 2024 so far.")
}
