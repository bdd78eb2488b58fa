// Leads the callouts with the best remark from the last few days.
import time { Date, YearMonth }
import ./almanac { Almanac }
import ./remarks { Remark }
import ./scores { score }

// How many days count as recent, ending with the last date shown.
pub data Days { count: Size } where count >= 1

// Returns the last date that a remark reports on. A streak's ring or a month's may be well before
// it.
fn last_reported(remark: Remark, through: Date) -> Date {
  match remark.fact {
    :all_time(..) | :daily(..) | :since(_) | :best_of_year(_) => remark.date
    :streak(streak) => streak.last
    :monthly(..) =>
      min(YearMonth { year: remark.date.year, month: remark.date.month }.last_day(), through)
    :dry_spell(spell) => spell.last
  }
}

// Returns the recent remark with the best score, or of several, the one whose ring is latest.
fn find_lead(almanac: Almanac, found: [Remark], days: Days) -> Remark? {
  through = almanac.through
  found
    .filter(remark => time.days_between(last_reported(remark, through), through) < days.count)
    .max_by(remark => (score(almanac, remark), remark.date.day_number()))
}
