// Says how much a remark is worth mentioning on air.
import time { Date }
import ./almanac { Almanac }
import ./calendar { slot_of }
import ./records { Extreme, Since }
import ./remarks { Feat, Remark, whole_years }
import ./station { Amount, Gauge, amount_of }

// Scores are rounded, so that floating-point error can't break a tie. Twelve places still tell any
// two shares of rain apart.
pub type Points = Decimal(12)
pub type Score = Points where 0 <= it <= 300

pub fn to_score(points: F64) -> Score {
  Score(Points.from_float(points, :half_up) else panic("a score is finite"))
}

// Returns a key that sorts the best first. The later ring wins a tie, and then temperature.
pub fn rank(points: Score, remark: Remark) -> (Points, Int, Bool) {
  (-points, -remark.date.day_number(), remark.measure() is :rain)
}

// A daily record scores about 50 to 70. So does a streak of two weeks, or the coldest day in five
// years.
pub fn score(almanac: Almanac, remark: Remark) -> Score {
  points = match remark.fact {
    :day(extreme, value, feat) =>
      weight(extreme) * points_for_day(almanac, extreme, remark.date, value, feat)
    :streak(extreme, streak) => {
      surprise = temperature_surprise(almanac, :high, remark.date, amount_of(streak.departure))
      weight(extreme) * min(10.0 + 1.5 * F64(streak.days()) + 1.5 * surprise, 150.0)
    }
    :monthly(:breaks, _, _) => 180.0
    :monthly(:ties, _, _) => 160.0
    :dry_spell(spell) => points_for_years(spell.since, spell.last)
  }

  to_score(points)
}

// Viewers remember hot afternoons and cold nights more than cool afternoons and mild nights.
table weight(extreme: Extreme) -> F64 {
  :warm_day or :cold_night or :wet_day => 1.0
  :cold_day or :warm_night             => 0.75
}

fn points_for_day(
  almanac: Almanac,
  extreme: Extreme,
  date: Date,
  value: Amount,
  feat: Feat,
) -> F64 {
  match feat {
    :all_time(:breaks, _) => 300.0
    :all_time(:ties, _) => 250.0
    :since(since) => points_for_years(since, date)
    :daily(:breaks, record) => {
      margin = extreme.side.margin(value, record.value)
      surprise = match extreme.measure {
        :temperature(gauge) => temperature_surprise(almanac, gauge, date, margin)
        :rain => rain_surprise(margin, value)
      }

      min(30.0 + 6.0 * F64(record.count).ln() + 20.0 * surprise, 150.0)
    }
    :daily(:ties, record) => 18.0 + 6.0 * F64(record.count).ln()
    :best_of_year(_) => 10.0 + F64(almanac.through.day_of_year()) / 10.0
  }
}

fn points_for_years(since: Since, date: Date) -> F64 {
  min(30.0 + 25.0 * F64(whole_years(since.date, date)).ln(), 150.0)
}

// A margin in degrees is more of a surprise on a date whose weather varies less.
fn temperature_surprise(almanac: Almanac, gauge: Gauge, date: Date, margin: Amount) -> F64 {
  // Smoothing leaves more error in a spread than a Score would round away.
  spreads = F64(margin) / almanac.normals.at(gauge, slot_of(date)).spread
  (spreads * 1e9).round() / 1e9
}

// Rain has no normal for a day, so its margin is judged as a share of what fell, which comes to the
// same in any units. The factor keeps rain under a third of the samples' callouts.
fn rain_surprise(margin: Amount, depth: Amount) -> F64 {
  // One division of whole numbers gives equal shares the very same float.
  F64(margin.units) / F64(3 * depth.units)
}
