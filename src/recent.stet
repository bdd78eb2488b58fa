// Leads the callouts with the best remark from the last few days.
import time { Date, YearMonth }
import ./almanac { Almanac }
import ./remarks { Remark }
import ./scores { rank, score }
import ./shortlist { are_apart, outranks }
import ./spells { Spells, share_a_spell }

// How many days count as recent, ending with the last date shown.
pub data Days { count: Size } where count >= 1

Days is Shown {
  fn text(self) -> Text { "{@count}" }
}

pub Days is FromText {
  misfit = "must be a whole number of days, 1 or more"

  // A number that's too large for a Size means the same as the largest: the whole year so far.
  fn read(text: Str) -> Days? {
    count = try text.trim_prefix("+").bytes.parse_size_clamped()
    if count >= 1 { Days { count } } else { none }
  }
}

// Says that the remark reports on the first of the days, or on a later one. It's kept apart from
// `last_reported`, which it checks.
spec fn is_recent(almanac: Almanac, days: Days, remark: Remark) -> Bool {
  first = almanac.through.day_number() - days.count + 1
  date = remark.date
  match remark.fact {
    :streak(_, streak) => streak.last.day_number() >= first
    :dry_spell(spell) => spell.last.day_number() >= first
    :monthly(..) =>
      date.day_number() - date.day + time.days_in_month(date.year, date.month) >= first
    :day(..) => date.day_number() >= first
  }
}

spec fn has_news(almanac: Almanac, found: [Remark], days: Days?) -> Bool {
  days is some(recent) and any remark in found { is_recent(almanac, recent, remark) }
}

// Says that `lead` is recent, and that no recent remark outranks it.
spec fn is_lead(almanac: Almanac, found: [Remark], days: Days, lead: Remark) -> Bool {
  found.has(lead) and is_recent(almanac, days, lead) and every other in found {
    if is_recent(almanac, days, other) { not outranks(almanac, other, lead) }
  }
}

// Returns at most `limit` callouts. They're the usual ones, unless `days` has a remark to lead
// with.
pub fn choose(almanac: Almanac, found: [Remark], limit: Size, days: Days?) -> List<Remark> {
  // Whatever leads, there are never too many callouts, and no weather is called out twice.
  claim result.size <= limit and are_apart(almanac, result)
  claim every remark in result { found.has(remark) }

  claim if not has_news(almanac, found, days) { result == shortlist.choose(almanac, found, limit) }
  claim if days is some(recent) and has_news(almanac, found, days) and limit > 0 {
    result.size > 0
      and is_lead(almanac, found, recent, result[0])
      and result[1..]
        == shortlist.choose(almanac, found, found.size)
          .filter(remark => not share_a_spell(almanac, result[0], remark))
          .first_items(limit - 1)
  }

  if days is some(recent) and find_lead(almanac, found, recent) is some(lead) {
    led_by(almanac, lead, shortlist.choose(almanac, found, found.size)).first_items(limit)
  } else {
    shortlist.choose(almanac, found, limit)
  }
}

// One spell earns one callout, so the lead replaces any from its spell or its day, even a better
// one.
fn led_by(almanac: Almanac, lead: Remark, usual: [Remark]) -> List<Remark> {
  weather = Spells.of(almanac)
  [lead] + usual.filter(remark => not weather.are_same(lead, remark))
}

// Returns the last date that a remark reports on. A streak's ring or a month's may be well before
// it.
fn last_reported(remark: Remark, through: Date) -> Date {
  match remark.fact {
    :day(..) => remark.date
    :streak(_, streak) => streak.last
    :monthly(..) =>
      min(YearMonth { year: remark.date.year, month: remark.date.month }.last_day(), through)
    :dry_spell(spell) => spell.last
  }
}

// Returns the recent remark that ranks first.
fn find_lead(almanac: Almanac, found: [Remark], days: Days) -> Remark? {
  claim (result is not none) == has_news(almanac, found, days)
  claim if result is some(lead) { is_lead(almanac, found, days, lead) }

  through = almanac.through
  found
    .filter(remark => time.days_between(last_reported(remark, through), through) < days.count)
    .min_by(remark => rank(score(almanac, remark), remark))
}
