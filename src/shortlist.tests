import time { Date }
import ./calendar { slot_of }
import ./fixtures { days, drawn_almanac, mild, mild_almanac, rainy }
import ./records { Side }
import ./station { Day, Gauge }

const hot = Day { high: 80, low: 55 }

fn chosen_dates(changes: [(Text, Day)], limit: Size = 9) -> List<Text> {
  almanac = mild_almanac(changes)
  choose(almanac, remarks.find(almanac), limit).map(remark => "{remark.date}")
}

// Every day of this sets two records, and July 8 is the best.
fn heat_wave() -> List<(Text, Day)> {
  days("2024-07-01", "2024-07-20", hot) + [("2024-07-08", Day { high: 99, low: 56 })]
}

expect chosen_dates(heat_wave()) == ["2024-07-08"]

test "a heat wave survives one cool day, missing days, and mild days with warm nights" {
  interruption = each(
    days("2024-07-12", "2024-07-12", mild),
    days("2024-07-12", "2024-07-16", Day {}),
    days("2024-07-12", "2024-07-16", Day { high: 60, low: 41 }),
  )
  expect chosen_dates(heat_wave() + interruption) == ["2024-07-08"]
}

test "a wave survives two days that lack the reading that makes it one" {
  (day, gap) = each(
    (Day { high: 90, low: 40 }, Day { low: 40 }),
    (Day { high: 60, low: 10 }, Day { high: 60 }),
  )
  wave = days("2024-07-01", "2024-07-20", day)
  expect chosen_dates(wave + days("2024-07-10", "2024-07-11", gap)) == ["2024-07-01"]
}

test "a thermometer that has been out for over a week no longer holds a spell open" {
  (last, count) = each(("12", 1), ("13", 2))
  wave = days("2024-07-01", "2024-07-20", Day { high: 90, low: 40 })
  expect chosen_dates(wave + days("2024-07-05", "2024-07-{last}", Day { low: 40 })).size == count
}

test "a year with no lows still has separate spells" {
  year = days("2024-01-01", "2024-12-31", Day { high: 60 })
  expect chosen_dates(year + [("2024-03-01", Day { high: 80 }), ("2024-03-04", Day { high: 90 })])
    == ["2024-03-04", "2024-03-01"]
}

test "two ordinary days end a spell" {
  expect chosen_dates(heat_wave() + days("2024-07-15", "2024-07-16", mild))
    == ["2024-07-08", "2024-07-20"]
}

test "a cold snap straight after a heat wave is another spell" {
  changes = heat_wave() + [("2024-07-21", Day { high: 60, low: 20 })]
  expect chosen_dates(changes) == ["2024-07-21", "2024-07-08"]
  expect chosen_dates(changes, 1) == ["2024-07-21"]
  expect chosen_dates(changes, 0).is_empty()
}

expect chosen_dates([("2024-04-01", Day { high: 90, low: 10 })]) == ["2024-04-01"]

test "the coldest night in twelve years outranks a broken record, which outranks a tie" {
  night = Day { high: 60, low: 38 }
  expect chosen_dates([
    ("2012-01-05", Day { high: 60, low: 0 }),
    ("2024-01-20", Day { high: 60, low: 5 }),
    ("2024-03-01", Day { high: 60, low: 39.9 }),
    ("2015-05-01", night),
    ("2024-05-01", night),
  ]) == ["2024-01-20", "2024-03-01", "2024-05-01"]
}

test "a second record high gives way to a slightly lesser record low" {
  expect chosen_dates([
    ("2023-12-01", Day { high: 99, low: 0 }),
    ("2024-03-01", Day { high: 70, low: 40 }),
    ("2024-05-01", Day { high: 60.9, low: 40 }),
    ("2024-09-01", Day { high: 60, low: 39.2 }),
  ]) == ["2024-03-01", "2024-09-01", "2024-05-01"]
}

test "a second daily rain record gives way to a slightly lesser record of another kind" {
  dry = days("2024-04-01", "2024-04-02", rainy(0))
  storms: List<(Text, Day)> = [
    ("2023-03-02", Day { high: 99, low: 0, rain: 9 }),
    ("2023-05-02", rainy(9)),
    ("2024-03-01", rainy(2)),
    ("2024-05-01", rainy(1)),
    ("2024-09-01", Day { high: 60.1, low: 40 }),
  ]
  expect chosen_dates(dry + storms) == ["2024-03-01", "2024-09-01", "2024-05-01"]
}

test "a hundredth of a degree decides which of two streaks scores better" {
  almanac = mild_almanac(
    days("2024-03-01", "2024-03-07", Day { high: 65.01, low: 40 })
      + days("2024-05-01", "2024-05-07", Day { high: 65, low: 40 })
  )
  streaks = remarks.find(almanac).filter(remark => remark.fact is :streak(..))
  expect choose(almanac, streaks, 9).map(remark => "{remark.date}") == ["2024-03-01", "2024-05-01"]
}

test "a wet spell ends after two dry days in a row, and missing readings never end it" {
  (between, count) = each(
    (days("2024-07-02", "2024-07-02", rainy(0)), 1),
    (days("2024-07-02", "2024-07-03", rainy(0)), 2),
    (days("2024-07-02", "2024-07-30", rainy(none)), 1),
    (days("2024-07-02", "2024-07-04", rainy(0)) + [("2024-07-03", Day {})], 1),
  )
  storms: List<(Text, Day)> = [("2024-07-01", rainy(2)), ("2024-07-31", rainy(1))]
  expect chosen_dates(storms + between).size == count
}

test "a storm in a heat wave is a spell of its own, but one date gets one callout" {
  expect chosen_dates(heat_wave() + [("2024-07-10", Day { ..hot, rain: 2 })])
    == ["2024-07-10", "2024-07-08"]
  expect chosen_dates([("2024-07-10", Day { ..hot, rain: 2 })]) == ["2024-07-10"]
}

table Weather | day: Day {
  ordinary    | mild
  missing     | Day {}
  hot_day     | Day { high: 80, low: 40 }
  hotter_day  | Day { high: 90, low: 50 }
  warm_night  | Day { high: 60, low: 50 }
  cold_day    | Day { high: 45, low: 30 }
  wild        | Day { high: 85, low: 20 }
}

// This follows NOTES.md's definition, and calls nothing of the code's.
fn count_spells(fortnight: [Weather], members: [Weather]) -> Int {
  var count = 0, quiet_days = 0, is_in_spell = false
  for weather in fortnight {
    if members.has(weather) {
      if not is_in_spell { count += 1 }
      is_in_spell = true
    }

    quiet_days = if members.has(weather) or weather is :missing { 0 } else { quiet_days + 1 }
    if quiet_days == 2 { is_in_spell = false }
  }

  count
}

test "a fortnight has a callout for each spell, and no more" (fortnight: [Weather; 14]) {
  set_time_limit(120s)
  changes = List.filled_by(14, index => ("2024-01-{(index + 1).zero_pad(2)}", fortnight[index].day))
  almanac = mild_almanac(changes, "2024-01-15")
  chosen = choose(almanac, remarks.find(almanac), 99)
  warm = chosen.count(remark => remark.side() is :warm)
  warm_spells = count_spells(fortnight, [:hot_day, :hotter_day, :warm_night, :wild])
  cold_spells = count_spells(fortnight, [:cold_day, :wild])
  expect warm <= warm_spells and chosen.size - warm <= cold_spells

  // A wild day's two spells may share its one callout.
  expect chosen.size >= warm_spells + cold_spells - fortnight.count(weather => weather is :wild)
}

// Numbers the spells on one side, by walking through the year. Each day gets the latest number.
fn spell_numbers(almanac: Almanac, side: Side) -> List<Int> {
  var numbers = List<Int>(), number = 0, quiet_days = 0
  sign = if side is :warm { 1 } else { -1 }
  for date in almanac.dates() {
    margins = [Gauge.high, Gauge.low].filter_map(gauge => {
      value = try almanac.station.on(date).temperature(gauge)
      sign * (value.units - almanac.normals.at(gauge, slot_of(date)).mean.units)
    })

    week = Date.from_day_number(date.day_number() - 7).through(date)
    in_service = [Gauge.high, Gauge.low].count(
      gauge => week.any(day => almanac.station.on(day).temperature(gauge) is not none)
    )
    is_quiet = margins.size == in_service and margins.max() is some(margin) and margin < 5
    quiet_days = if is_quiet { quiet_days + 1 } else { 0 }
    if quiet_days == 2 { number += 1 }
    numbers.push(number)
  }

  numbers
}

test "each spell of a seasonal year gets its best remark, and the year's best leads" (seed: Int) {
  set_time_limit(120s)
  almanac = drawn_almanac(seed)
  found = remarks.find(almanac)
  chosen = choose(almanac, found, 999)

  expect found.all(remark => 0 < score(almanac, remark) <= 300)
  expect chosen.first().map(remark => score(almanac, remark))
    == found.map(remark => score(almanac, remark)).max()

  for side in Side.all {
    numbers = spell_numbers(almanac, side)
    spells = found
      .filter(remark => remark.side() == side)
      .group_by(remark => numbers[remark.date.day_of_year() - 1])
    for _, spell in spells {
      // A day whose callout went to the other side can't have a second.
      open = spell.filter(
        remark => not chosen.any(other => other.date == remark.date and other.side() != side)
      )
      expect spell.filter(remark => chosen.has(remark)).map(remark => score(almanac, remark))
        == open.map(remark => score(almanac, remark)).sorted_by(points => -points).first_items(1)
    }
  }
}

test "two dry spells a day apart, and the storm between them, each get a callout" {
  changes = days("2024-06-01", "2024-07-31", rainy(0)) + [("2024-06-15", rainy(2))]
  expect chosen_dates(changes) == ["2024-06-15", "2024-07-31", "2024-06-14"]
}

test "a tie that the discount makes goes to the later ring" {
  // The second streak's 40 points come down to 35.2, which the year's coldest night has by day 252.
  (streak, night) = each(("05", "07"), ("07", "05"))
  changes = days("2024-03-01", "2024-03-10", Day { high: 70, low: 40 })
    + days("2024-{streak}-01", "2024-{streak}-10", Day { high: 61, low: 40 })
    + [("2024-{night}-01", Day { high: 60, low: 30 })]
  almanac = mild_almanac(changes, "2024-09-08")
  found = remarks.find(almanac)
    .filter(remark => remark.fact is :streak(..) | :day(_, _, :best_of_year(_)))
  expect choose(almanac, found, 9).map(remark => remark.date.month) == [3, 7, 5]
}
