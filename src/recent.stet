// Leads the callouts with the best remark from the last few days.
import time { Date, YearMonth }
import ./almanac { Almanac }
import ./remarks { Remark }
import ./scores { score }
import ./shortlist
import ./spells { Spells }

// How many days count as recent, ending with the last date shown.
pub data Days { count: Size } where count >= 1

Days is Shown {
  fn text(self) -> Text { "{@count}" }
}

pub Days is FromText {
  misfit = "must be a whole number of days, 1 or more"

  // A number that's too large for a Size means the same as the largest: the whole year so far.
  fn read(text: Str) -> Days? {
    count = try text.trim_prefix("+").bytes.parse_size_clamped()
    if count >= 1 { Days { count } } else { none }
  }
}

// Returns at most `limit` callouts. They're the usual ones, unless `days` has a remark to lead
// with.
pub fn choose(almanac: Almanac, found: [Remark], limit: Size, days: Days?) -> List<Remark> {
  if days is some(recent) and find_lead(almanac, found, recent) is some(lead) {
    led_by(almanac, lead, shortlist.choose(almanac, found, found.size)).first_items(limit)
  } else {
    shortlist.choose(almanac, found, limit)
  }
}

// One spell earns one callout, so the lead replaces any from its spell or its day, even a better
// one.
fn led_by(almanac: Almanac, lead: Remark, usual: [Remark]) -> List<Remark> {
  weather = Spells.of(almanac)
  [lead] + usual.filter(remark => not weather.are_same(lead, remark))
}

// Returns the last date that a remark reports on. A streak's ring or a month's may be well before
// it.
fn last_reported(remark: Remark, through: Date) -> Date {
  match remark.fact {
    :all_time(..) | :daily(..) | :since(_) | :best_of_year(_) => remark.date
    :streak(streak) => streak.last
    :monthly(..) =>
      min(YearMonth { year: remark.date.year, month: remark.date.month }.last_day(), through)
    :dry_spell(spell) => spell.last
  }
}

// Returns the recent remark with the best score, or of several, the one whose ring is latest.
fn find_lead(almanac: Almanac, found: [Remark], days: Days) -> Remark? {
  through = almanac.through
  found
    .filter(remark => time.days_between(last_reported(remark, through), through) < days.count)
    .max_by(remark => (score(almanac, remark), remark.date.day_number()))
}
