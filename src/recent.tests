import ./calendar { short_date }
import ./fixtures { days, drawn_rainy_almanac, mild_almanac, rainy }
import ./station { Day }
import ./wording { describe }

const hot = Day { high: 80, low: 40, rain: 0.1 }

fn opening(almanac: Almanac, remark: Remark) -> Text {
  words = describe(remark, almanac.through, almanac.units)
  "{words.headline}. {words.detail}"
}

fn lead_of(changes: [(Text, Day)], through: Str, count: Size) -> Text? {
  almanac = mild_almanac(changes, through)
  opening(almanac, try find_lead(almanac, remarks.find(almanac), Days { count }))
}

test "seven days are the last date shown and the six before it, counting a leap day" {
  changes: List<(Text, Day)> = [("2024-02-26", hot)]
  lead = "All-time record high broken. Feb 26: high of 80°"
  expect lead_of(changes, "2024-02-26", 1) == lead
  expect lead_of(changes, "2024-02-27", 1) is none
  expect lead_of(changes, "2024-03-03", 7) == lead
  expect lead_of(changes, "2024-03-04", 7) is none
}

test "days that reach into last year take in only this one" {
  changes: List<(Text, Day)> = [("2023-12-31", Day { high: 99, low: 40 }), ("2024-01-01", hot)]
  expect lead_of(changes, "2024-01-02", each(2, 3, 400, Size.largest()))
    == "Daily record high broken. Jan 1: high of 80°"
}

test "a streak is as recent as its last day, wherever its ring is" {
  changes = days("2023-07-01", "2023-07-20", Day { high: 99, low: 40 })
    + days("2024-07-01", "2024-07-20", hot)
  expect lead_of(changes, "2024-07-26", 7) == "20 warm days in a row. Jul 1 to Jul 20"
  expect lead_of(changes, "2024-07-27", 7) is none
}

test "a month is as recent as its last day, or the last date shown" {
  changes: List<(Text, Day)> = [("2024-02-02", rainy(2))]
  expect lead_of(changes, "2024-02-20", 1)
    == "February rain record broken. Feb 1 to Feb 20: 3.90 inches"
  expect lead_of(changes, "2024-03-06", 7)
    == "February rain record broken. Feb 1 to Feb 29: 4.80 inches"
  expect lead_of(changes, "2024-03-07", 7) is none
}

test "a dry spell is as recent as its last day" {
  changes = days("2024-06-01", "2024-06-20", rainy(0))
  expect lead_of(changes, "2024-06-26", 7) == "20 dry days in a row. Jun 1 to Jun 20"
  expect lead_of(changes, "2024-06-27", 7) is none
}

test "of two that score the same, the later ring leads, though the other ends later" {
  changes: List<(Text, Day)> = [
    ("2023-12-01", Day { high: 99, low: 40, rain: 9 }),
    ("2024-06-02", Day { high: 98, low: 40, rain: 0.1 }),
  ]

  // The streak and the day both reach the highest score that they can have.
  almanac = mild_almanac(
    changes + days("2024-06-03", "2024-06-20", hot) + [("2024-06-10", Day { ..hot, high: 90 })],
    "2024-06-20",
  )
  rivals = remarks.find(almanac).filter(
    remark => remark.fact is :streak(..)
      or (remark.fact is :day(_, value, :daily(..)) and value == 90)
  )
  expect rivals.map(remark => score(almanac, remark)) == [150, 150]
  expect find_lead(almanac, each(rivals, rivals.reversed()), Days { count: 11 })
      .map(lead => opening(almanac, lead))
    == "Daily record high broken. Jun 10: high of 90°"
}

test "temperature leads before rain with the same score and date" {
  expect lead_of([("2024-07-10", Day { ..hot, rain: 2 })], "2024-07-10", 1)
    == "All-time record high broken. Jul 10: high of 80°"
}

test "the last date that a remark reports on is the last that its words give" (seed: Int) {
  set_time_limit(120s)
  almanac = drawn_rainy_almanac(seed)
  for remark in remarks.find(almanac) {
    (dates, _) = describe(remark, almanac.through, almanac.units).detail.cut(':')
    (first, last) = dates.cut_text(" to ")
    expect short_date(last_reported(remark, almanac.through)) == (last else first)
  }
}

fn chosen_dates(changes: [(Text, Day)], limit: Size, count: Size?) -> List<Text> {
  almanac = mild_almanac(changes, "2024-07-20")
  choose(almanac, remarks.find(almanac), limit, count.map(size => Days { count: size }))
    .map(remark => short_date(remark.date))
}

// These are three spells, from the best to the least.
const spring: List<(Text, Day)> = [
  ("2024-03-01", Day { high: 99, low: 40, rain: 0.1 }),
  ("2024-04-01", Day { high: 61, low: 40, rain: 0.1 }),
  ("2024-05-01", Day { high: 60.1, low: 40, rain: 0.1 }),
]

test "the lead counts toward the limit, and isn't said twice" {
  limit = each(0..6)
  usual: List<Text> = ["Mar 1", "Apr 1", "May 1"]
  led: List<Text> = ["May 1", "Mar 1", "Apr 1"]
  expect chosen_dates(spring, limit, 81) == led.first_items(limit)
  expect chosen_dates(spring, limit, each(none, 80, 366)) == usual.first_items(limit)
}

test "the lead replaces a better callout from its own spell" {
  wave = days("2024-07-16", "2024-07-20", hot) + [("2024-07-16", Day { ..hot, high: 100 })]
  expect chosen_dates(spring + wave, 3, none) == ["Jul 16", "Mar 1", "Apr 1"]
  expect chosen_dates(spring + wave, 3, 1) == ["Jul 20", "Mar 1", "Apr 1"]
}

test "a lead that replaces two callouts leaves no place empty" {
  // July's rain record has its ring on a day of record heat, in a storm that began in June.
  summer: List<(Text, Day)> = [
    ("2024-06-30", rainy(3)),
    ("2024-07-02", Day { high: 100, low: 40, rain: 2 }),
  ]
  expect chosen_dates(spring + summer, 3, none) == ["Jul 2", "Jun 30", "Mar 1"]

  almanac = mild_almanac(spring + summer, "2024-07-20")
  expect choose(almanac, remarks.find(almanac), 3, Days { count: 1 })
      .map(remark => opening(almanac, remark))
    == [
      "July rain record broken. Jul 1 to Jul 20: 3.90 inches",
      "Daily record high broken. Mar 1: high of 99°",
      "Daily record high broken. Apr 1: high of 61°",
    ]
}
