// Finds the remarks about rain that are about more than one day.
part of remarks

fn wet_months(almanac: Almanac) -> List<Remark> {
  claim every remark: Remark {
    result.has(remark) == (remark.fact is :monthly(..) and is_worth_making(almanac, remark))
  }

  var found = List<Remark>()
  for month in 1..almanac.through.month + 1 {
    invariant every remark: Remark {
      found.has(remark)
        == (remark.fact is :monthly(..)
          and is_worth_making(almanac, remark)
          and remark.date.month < month)
    }

    if month_remark(almanac, month) is some(remark) { found.push(remark) }
  }

  found
}

fn month_remark(almanac: Almanac, month: time.Month) -> Remark? {
  proved require month <= almanac.through.month
  claim every remark: Remark {
    (result == remark)
      == (remark.fact is :monthly(..)
        and remark.date.month == month
        and is_worth_making(almanac, remark))
  }

  dates = YearMonth { year: almanac.through.year, month }
  so_far = try rainfall.total_in(almanac, dates)
  if so_far.depth < almanac.units.min_rain { return none }
  record = try rainfall.monthly_record(almanac, month)
  if record.count < min_record_years { return none }

  // What fell on a missing day could have turned a tie into a break.
  how = try standing(:wet, so_far.depth, record.value)
  if how is :ties and not so_far.is_complete { return none }

  wettest = wettest_day(almanac, dates) else panic("the month has a reading")
  Remark { date: wettest.date, fact: :monthly(how, record, so_far) }
}

// Returns the month's wettest day so far, or the first of several.
fn wettest_day(almanac: Almanac, month: YearMonth) -> Reading? {
  claim every reading: Reading {
    (result == reading)
      == (reading.date.year == month.year
        and reading.date.month == month.month
        and reading.date.day_number() <= almanac.through.day_number()
        and almanac.station.on(reading.date).rain == reading.value
        and is_wettest_of_month(almanac, reading.date, reading.value))
  }

  first = month.first_day().day_number()
  var wettest: Reading? = none
  for number in first..min(month.last_day().day_number(), almanac.through.day_number()) + 1 {
    invariant if wettest is some(held) {
      first <= held.date.day_number() < number
        and almanac.station.on(held.date).rain == held.value
        and is_first_wettest(almanac, first, number, held.date, held.value)
    } else {
      every past in first..number { almanac.station.day(past).rain is none }
    }

    value = almanac.station.day(number).rain else continue
    if wettest is some(held) and value <= held.value { continue }
    wettest = Reading { date: Date.from_day_number(number), value }
  }

  wettest
}

fn dry_spells(almanac: Almanac) -> List<Remark> {
  claim every remark: Remark {
    result.has(remark) == (remark.fact is :dry_spell(_) and is_worth_making(almanac, remark))
  }

  var found = List<Remark>()
  for index, last in almanac.dates() {
    invariant every remark: Remark {
      found.has(remark)
        == (remark.fact is :dry_spell(_)
          and is_worth_making(almanac, remark)
          and remark.date.day_number() < new_year(almanac.through).day_number() + index)
    }

    if dry_remark(almanac, last) is some(remark) { found.push(remark) }
  }

  found
}

// Returns the remark for the dry spell that ends on `last`, if one does and it's news.
fn dry_remark(almanac: Almanac, last: Date) -> Remark? {
  proved require almanac.shows(last)
  claim every remark: Remark {
    (result == remark)
      == (remark.fact is :dry_spell(_) and remark.date == last and is_worth_making(almanac, remark))
  }

  goes_on = last.day_number() < almanac.through.day_number()
    and almanac.station.day(last.day_number() + 1).rain == 0
  if goes_on { return none }

  spell = try droughts.dry_spell_through(almanac.station, last)
  if spell.days() < min_dry_days { return none }
  if whole_years(spell.since.date, last) < min_years_since { return none }
  Remark { date: last, fact: :dry_spell(spell) }
}
