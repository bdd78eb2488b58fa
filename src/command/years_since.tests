// Remarks that say "in N years" or "in at least N years", of a day or of a dry spell.
import time
import server/scenarios
import /src/fixtures { Row, date, file_of, span }
import /src/main { with_tool }
import ./helpers { changed_sample, script_of, showers, with_temperatures }

test "a day with no low can be the coldest in years, by a high below zero" with scenarios {
  rows = span("2023-12-01", "2027-01-09", "30,10")
    + [("2024-01-04", "-3.5,-12"), ("2027-01-06", "-3.5,")]
  with_tool(() => {
    expect script_of(file_of(rows, "date,high,low"), "--normals 2025-2026")
      == "Coldest day in 3 years. Jan 6: high of −3.5°. Last as cold on Jan 4, 2024.\n"
  })
}

test "an old gap doesn't put a cooler day on air in place of a hotter one" with scenarios {
  with_tool(() => {
    sample_file = changed_sample((day, high, low, rain) => match day {
      "1998-01-15" => ",{low},{rain}"
      "2026-07-20" => "101,{low},{rain}"
      "2026-07-22" => "104,{low},{rain}"
      else => "{high},{low},{rain}"
    })

    expect script_of(sample_file, "--through 2026-07-22 --recent 7").lines()[0]
      == "Warmest day in at least 28 years. Jul 22: high of 104°. Readings complete since Jan 16, 1998."

    rows = span("2023-06-01", "2027-01-09", "60,40,") + [
      ("2023-07-01", "70,40,"),
      ("2023-08-15", ",40,"),
      ("2024-07-07", "66,40,"),
      ("2027-01-05", "65,40,"),
      ("2027-01-07", "68,40,"),
    ]
    expect script_of(file_of(rows), "--recent 7")
      == "Warmest day in at least 3 years. Jan 7: high of 68°. Readings complete since Aug 16, 2023.\n"
  })
}

test "at least takes two whole years since a gap, and the file's start isn't one" with scenarios {
  with_tool(() => {
    rows = span("2024-12-01", "2027-01-20", "60,40,0") + [
      ("2025-01-02", "60,,0"),
      ("2025-01-10", "60,40,"),
      ("2027-01-03", "60,31,0"),
      ("2027-01-10", "60,40,1.5"),
      ("2027-01-17", "67,40,0"),
    ]
    expect script_of(file_of(rows)).lines() == [
      "Coldest night in at least 2 years. Jan 3: low of 31°. Readings complete since Jan 3, 2025.",
      "Warmest day of 2027 so far. Jan 17: high of 67°. 7° above normal.",
    ]
  })
}

test "the wettest day in years looks back to its equal, and never past a gap" with scenarios {
  rain = showers("2023-01-01", "2023-01-02", "2027-01-20", "0.01") + [
    ("2023-05-06", "3.50"),
    ("2023-11-20", "M"),
    ("2024-01-06", "1.125"),
    ("2027-01-05", "1.125"),
    ("2027-01-15", "3.10"),
  ]
  with_tool(() => {
    expect script_of(file_of(with_temperatures(rain, "2027-01-20"))).lines() == [
      "Wettest day in at least 3 years. Jan 15: 3.10 inches. Readings complete since Nov 21, 2023.",
      "Wettest day in 2 years. Jan 5: 1.125 inches. Last as wet on Jan 6, 2024.",
    ]
  })
}

// Returns dry days from `first` through `last`, with a wet day on either side.
fn dry_run(first: Str, last: Str) -> List<Row> {
  ends = [date(first).day_number() - 1, date(last).day_number() + 1]
  span(first, last, "0") + ends.map(number => ("{time.Date.from_day_number(number)}", Text("0.10")))
}

test "a dry spell looks back past a shorter one to its equal" with scenarios {
  rain = showers("2023-01-01", "2023-01-02", "2027-01-20", "0.01")
    + dry_run("2023-12-23", "2024-01-12")
    + dry_run("2025-06-01", "2025-06-20")
    + dry_run("2026-12-23", "2027-01-12")
    + [("2027-01-02", "T")]
  with_tool(() => {
    file = file_of(with_temperatures(rain, "2027-01-20")).replace("2027-01-17,60", "2027-01-17,70")
    expect script_of(file, "--about rain")
      == "21 dry days in a row. Dec 23, 2026 to Jan 12. Longest in 3 years.\n"
  })
}

test "a gap makes a dry spell's years a lower bound, or rules it out" with scenarios {
  rain = showers("2023-01-01", "2023-01-02", "2027-02-10", "0.01")
    + dry_run("2024-01-10", "2024-01-14")
    + dry_run("2027-01-03", "2027-01-12")
    + span("2027-01-14", "2027-02-10", "0")
    + [("2024-01-09", "M"), ("2027-01-13", "")]
  with_tool(() => {
    expect script_of(file_of(with_temperatures(rain, "2027-02-10")))
      == "10 dry days in a row. Jan 3 to Jan 12. Longest in at least 2 years.\n"
  })
}
