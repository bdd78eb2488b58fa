// Says how much a remark is worth mentioning on air.
import ./almanac { Almanac }
import ./calendar { slot_of }
import ./remarks { Remark, whole_years }

// A daily record scores about 50 to 70. So does a streak of two weeks, or the coldest day in five
// years.
pub fn score(almanac: Almanac, remark: Remark) -> F64 {
  spread = spread_of(almanac, remark)
  points = match remark.fact {
    :all_time(:breaks, _) => 300.0
    :all_time(:ties, _) => 250.0
    :monthly(:breaks, _, _) => 180.0
    :monthly(:ties, _, _) => 160.0
    :since(last) => points_for_years(whole_years(last.date, remark.date))
    :since_gap(first) => points_for_years(whole_years(first, remark.date))
    :dry_spell(spell) => points_for_years(whole_years(spell.since, spell.last))
    :daily(:breaks, record) => {
      margin = F64(remark.extreme.side.margin(remark.value, record.value))
      min(30.0 + 6.0 * F64(record.count).ln() + 20.0 * margin / spread, 150.0)
    }
    :daily(:ties, record) => 18.0 + 6.0 * F64(record.count).ln()
    :streak(streak) =>
      min(10.0 + 1.5 * F64(streak.days()) + 1.5 * F64(streak.departure) / spread, 150.0)
    :best_of_year(_) => 10.0 + F64(almanac.through.day_of_year()) / 10.0
  }

  // Viewers remember hot afternoons and cold nights more than cool afternoons and mild nights.
  match remark.extreme {
    :warm_day | :cold_night | :wet_day | :dry_day => points
    :cold_day | :warm_night => 0.75 * points
  }
}

fn points_for_years(years: Int) -> F64 { min(30.0 + 25.0 * F64(years).ln(), 150.0) }

// Returns the size of margin that would be a surprise. Rain has no normal for a day, so its margin
// is judged as a share of what fell, which comes to the same in any units. The factor keeps rain
// under a third of the samples' callouts.
fn spread_of(almanac: Almanac, remark: Remark) -> F64 {
  gauge = remark.extreme.gauge else return 3.0 * F64(remark.value)
  almanac.normals.at(gauge, slot_of(remark.date)).spread
}
