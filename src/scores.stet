// Says how much a remark is worth mentioning on air.
import ./almanac { Almanac }
import ./calendar { slot_of }
import ./remarks { Remark, whole_years }
import ./station { Amount, amount_of }

// Scores are rounded, so that floating-point error can't break a tie. Twelve places still tell any
// two shares of rain apart.
pub type Points = Decimal(12)
pub type Score = Points where 0 <= it <= 300

pub fn to_score(points: F64) -> Score {
  Score(Points.from_float(points, :half_up) else panic("a score is finite"))
}

// Returns a key that sorts the best first. The later ring wins a tie, and then temperature.
pub fn rank(points: Score, remark: Remark) -> (Points, Int, Bool) {
  (-points, -remark.date.day_number(), remark.extreme.measure is :rain)
}

// A daily record scores about 50 to 70. So does a streak of two weeks, or the coldest day in five
// years.
pub fn score(almanac: Almanac, remark: Remark) -> Score {
  points = match remark.fact {
    :all_time(:breaks, _) => 300.0
    :all_time(:ties, _) => 250.0
    :monthly(:breaks, _, _) => 180.0
    :monthly(:ties, _, _) => 160.0
    :since(since) => points_for_years(whole_years(since.date, remark.date))
    :dry_spell(spell) => points_for_years(whole_years(spell.since.date, spell.last))
    :daily(:breaks, record) => {
      margin = remark.extreme.side.margin(remark.value, record.value)
      min(30.0 + 6.0 * F64(record.count).ln() + 20.0 * surprise(almanac, remark, margin), 150.0)
    }
    :daily(:ties, record) => 18.0 + 6.0 * F64(record.count).ln()
    :streak(streak) => {
      margin = amount_of(streak.departure)
      min(10.0 + 1.5 * F64(streak.days()) + 1.5 * surprise(almanac, remark, margin), 150.0)
    }
    :best_of_year(_) => 10.0 + F64(almanac.through.day_of_year()) / 10.0
  }

  // Viewers remember hot afternoons and cold nights more than cool afternoons and mild nights.
  match remark.extreme {
    :warm_day | :cold_night | :wet_day | :dry_day => to_score(points)
    :cold_day | :warm_night => to_score(0.75 * points)
  }
}

fn points_for_years(years: Int) -> F64 { min(30.0 + 25.0 * F64(years).ln(), 150.0) }

// Returns how much of a surprise a margin is. Rain has no normal for a day, so its margin is judged
// as a share of what fell, which comes to the same in any units. The factor keeps rain under a
// third of the samples' callouts.
fn surprise(almanac: Almanac, remark: Remark, margin: Amount) -> F64 {
  match remark.extreme.measure {
    // One division of whole numbers gives equal shares the very same float.
    :rain => F64(margin.units) / F64(3 * remark.value.units)
    :temperature(gauge) => {
      // Smoothing leaves more error in a spread than a Score would round away.
      spreads = F64(margin) / almanac.normals.at(gauge, slot_of(remark.date)).spread
      (spreads * 1e9).round() / 1e9
    }
  }
}
