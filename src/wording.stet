// Puts a remark into words.
import time { Date, YearMonth }
import ./calendar { short_date }
import ./rainfall { Total }
import ./records { Extreme, Side, Since, Standing }
import ./remarks { Feat, Remark, Streak, whole_years }
import ./station { Amount, Degrees, Depth, degrees_text }
import ./units { Units }

pub data Words { headline: Text, detail: Text, context: Text }

table superlative(extreme: Extreme) -> Str {
  :warm_day   => "Warmest day"
  :cold_night => "Coldest night"
  :cold_day   => "Coldest day"
  :warm_night => "Warmest night"
  :wet_day    => "Wettest day"
}

table record_name(extreme: Extreme) -> Str {
  :warm_day   => "record high"
  :cold_night => "record low"
  :cold_day   => "record cold high"
  :warm_night => "record warm low"
  :wet_day    => "rain record"
}

table verb(standing: Standing) -> Str {
  :breaks => "broken"
  :ties   => "tied"
}

fn long_date(date: Date) -> Text { "{short_date(date)}, {date.year}" }

// Rain is never rounded here, or a record could seem to be broken by its equal.
fn rain_text(depth: Depth, units: Units) -> Text {
  match units {
    :us => "{depth.text().trim_suffix("0")} inches"
    :metric => "{depth.text().without_trailing_zeros()} mm"
  }
}

fn amount_text(extreme: Extreme, amount: Amount, units: Units) -> Text {
  match extreme.measure {
    :rain => rain_text(amount, units)
    :temperature(_) => degrees_text(amount)
  }
}

fn comparison(standing: Standing, record: Str, when: Str) -> Text {
  match standing {
    :breaks => "Beats {record} {when}"
    :ties => "Matches {record} {when}"
  }
}

fn departure_text(figure: Degrees, side: Side) -> Text {
  "{degrees_text(figure)} {if side is :warm { "above" } else { "below" }} normal"
}

// Departures are exact until they're put into words, and this is the one place that rounds them.
fn average_in_tenths(total: Degrees, days: Int) -> Degrees {
  total.div_to_places(days, 1, :half_up) else panic("an average is small")
}

// Says that `figure` is the nearest tenth of a degree to `total` divided by `days`, where an exact
// half goes to the larger figure.
spec fn is_nearest_tenth(figure: Degrees, total: Degrees, days: Int) -> Bool {
  figure.units % 10 == 0 and (figure.units - 5) * days <= total.units < (figure.units + 5) * days
}

// `through` is the last date that the picture shows.
pub fn describe(remark: Remark, through: Date, units: Units) -> Words {
  // A tie stays one in the words that go on air.
  claim if remark.fact is :day(_, _, :all_time(:ties, _) | :daily(:ties, _))
      | :monthly(:ties, _, _) {
    result.headline.ends_with(" tied") and result.context.starts_with("Matches ")
  }

  claim if remark.fact is :day(_, _, :all_time(:breaks, _) | :daily(:breaks, _))
      | :monthly(:breaks, _, _) {
    result.headline.ends_with(" broken") and result.context.starts_with("Beats ")
  }

  // A figure for degrees above or below normal is the nearest tenth to the exact one.
  claim every figure: Degrees {
    if remark.fact is :day(extreme, _, :best_of_year(departure))
        and departure > 0
        and is_nearest_tenth(figure, departure, 1) {
      result.context == departure_text(figure, extreme.side)
    }
  }

  claim every figure: Degrees {
    if remark.fact is :streak(extreme, streak)
        and streak.departure > 0
        and is_nearest_tenth(figure, streak.departure, streak.days()) {
      result.context == "Highs averaged {departure_text(figure, extreme.side)}"
    }
  }

  match remark.fact {
    :day(extreme, value, feat) => describe_day(extreme, remark.date, value, feat, through, units)
    :streak(extreme, streak) => describe_streak(streak, extreme)
    :monthly(standing, record, so_far) => Words {
      headline: "{time.month_names[remark.date.month - 1]} rain record {verb(standing)}",
      detail: month_detail(
        YearMonth { year: remark.date.year, month: remark.date.month },
        so_far,
        through,
        units,
      ),
      context: comparison(standing, rain_text(record.value, units), "in {record.date.year}"),
    }
    :dry_spell(spell) => Words {
      headline: "{spell.days()} dry days in a row",
      detail: span_text(spell.first, spell.last),
      context: "Longest in {years_text(spell.since, spell.last)}",
    }
  }
}

fn describe_day(
  extreme: Extreme,
  date: Date,
  value: Amount,
  feat: Feat,
  through: Date,
  units: Units,
) -> Words {
  amount = amount_text(extreme, value, units)
  detail = match extreme.measure {
    :temperature(gauge) => "{short_date(date)}: {gauge.name} of {amount}"
    :rain => "{short_date(date)}: {amount}"
  }

  is_year_over = through.month == 12 and through.day == 31
  match feat {
    :all_time(standing, record) => Words {
      headline: "All-time {record_name(extreme)} {verb(standing)}",
      detail,
      context: comparison(
        standing,
        amount_text(extreme, record.value, units),
        "on {long_date(record.date)}",
      ),
    }
    :daily(standing, record) => Words {
      headline: "Daily {record_name(extreme)} {verb(standing)}",
      detail,
      context: comparison(
        standing,
        amount_text(extreme, record.value, units),
        "in {record.date.year}",
      ),
    }
    :since(since) => Words {
      headline: "{superlative(extreme)} in {years_text(since, date)}",
      detail,
      context: if since.is_at_least {
        "Readings complete since {long_date(since.date)}"
      } else {
        "Last as {extreme.side.name} on {long_date(since.date)}"
      },
    }
    :best_of_year(departure) => Words {
      headline: "{superlative(extreme)} of {through.year}{if is_year_over { "" } else { " so far" }}",
      detail,
      context: departure_text(average_in_tenths(departure, days: 1), extreme.side),
    }
  }
}

fn at_least(is_lower_bound: Bool) -> Str {
  if is_lower_bound { "at least " } else { "" }
}

fn years_text(since: Since, date: Date) -> Text {
  "{at_least(since.is_at_least)}{whole_years(since.date, date)} years"
}

fn month_detail(month: YearMonth, so_far: Total, through: Date, units: Units) -> Text {
  dates = span_text(month.first_day(), min(month.last_day(), through))
  "{dates}: {at_least(not so_far.is_complete)}{rain_text(so_far.depth, units)}"
}

fn span_text(first: Date, last: Date) -> Text {
  "{if first.year == last.year { short_date(first) } else { long_date(first) }} to {short_date(last)}"
}

fn describe_streak(streak: Streak, extreme: Extreme) -> Words {
  claim every figure: Degrees {
    if streak.departure > 0 and is_nearest_tenth(figure, streak.departure, streak.days()) {
      result.context == "Highs averaged {departure_text(figure, extreme.side)}"
    }
  }

  adjective = if extreme.side is :warm { "warm" } else { "cool" }
  average = average_in_tenths(streak.departure, streak.days())
  Words {
    headline: "{streak.days()} {adjective} days in a row",
    detail: span_text(streak.first, streak.last),
    context: "Highs averaged {departure_text(average, extreme.side)}",
  }
}

// Returns the words as one line of a presenter's script.
pub fn Words.line(self) -> Text { "{@headline}. {@detail}. {@context}." }
