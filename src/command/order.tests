// Which remarks make the script, and in what order.
import server/scenarios { CommandResult, run_command, write_file }
import /src/fixtures { Row, file_of, span }
import /src/main { with_tool }
import ./helpers { mild_years, script_of, showers, with_temperatures }

test "the script has the best remarks in order" with scenarios {
  with_tool(() => {
    rows = mild_years() + [
      ("2012-01-05", "20,10,0"),
      ("2024-01-20", "25,10,0"),
      ("2003-08-04", "99,40,0"),
      ("2024-08-04", "95,40,0"),
      ("2019-10-01", "80,40,0"),
      ("2024-10-01", "80,40,0"),
    ]
    write_file("in.csv", file_of(rows))
    first = "All-time record low tied. Jan 20: low of 10°. Matches 10° on Jan 5, 2012.\n"
    second = "Warmest day in 21 years. Aug 4: high of 95°. Last as warm on Aug 4, 2003.\n"
    third = "Daily record high tied. Oct 1: high of 80°. Matches 80° in 2019.\n"
    rain = "December rain record tied. Dec 1 to Dec 31: 3.10 inches. Matches 3.10 inches in 2023.\n"
    expect run_command("chart in.csv --script")
      == CommandResult { stdout: first + rain + second + third }
    expect run_command("chart in.csv --script --callouts 1") == CommandResult { stdout: first }
    expect run_command("chart in.csv --script --about temperature")
      == CommandResult { stdout: first + second + third }
    expect run_command("chart in.csv --script --about rain") == CommandResult { stdout: rain }
    expect run_command("chart in.csv --about snow").exit_code == 2
  })
}

test "README.md's examples print what it shows" with scenarios {
  with_tool(() => {
    file = run_command("sample --seed 14").stdout
    usual = [
      "Wettest day in 16 years. Sep 11: 2.79 inches. Last as wet on Apr 11, 2010.",
      "25 warm days in a row. Dec 25, 2025 to Jan 18. Highs averaged 11.2° above normal.",
      "Wettest day in 6 years. Aug 12: 2.43 inches. Last as wet on Sep 3, 2019.",
      "Daily record high broken. Mar 22: high of 71°. Beats 64° in 1985.",
      "Coldest day in 14 years. Feb 2: high of 16°. Last as cold on Jan 11, 2012.",
      "Daily rain record broken. Mar 2: 1.08 inches. Beats 0.55 inches in 2025.",
    ]
    expect script_of(file).lines() == usual

    lead = "Daily record warm low broken. Oct 13: low of 62°. Beats 58° in 2008."
    expect script_of(file, "--through 2026-10-15 --recent 7 --callouts 3").lines()
      == [lead, usual[0], usual[1]]
  })
}

test "rain and temperature share a spell's days, but not one date" with scenarios {
  rain = showers("2021-01-01", "2021-01-03", "2027-01-10", "0.01")
    + span("2027-01-05", "2027-01-07", "0.10")
    + [("2021-09-14", "4.80"), ("2027-01-04", "4.801")]
  with_tool(() => {
    file = file_of(with_temperatures(rain, "2027-01-10"))
      .replace("2027-01-04,60", "2027-01-04,70")
      .replace("2027-01-07,60,40", "2027-01-07,60,31")
    expect script_of(file).lines() == [
      "All-time rain record broken. Jan 4: 4.801 inches. Beats 4.80 inches on Sep 14, 2021.",
      "Coldest night of 2027 so far. Jan 7: low of 31°. 9° below normal.",
    ]
  })
}

test "a streak comes before a wet day with the same score and ring" with scenarios {
  set_time_limit(120s)
  changes = span("1900-07-01", "1900-07-31", "100,40,0")
    + span("2026-07-12", "2026-07-31", "70,40,0")
    + [("1895-07-01", "60,40,5"), ("2026-01-05", "75,40,0"), ("2026-07-30", "71,40,3")]
  with_tool(() => {
    file = file_of(span("1890-01-01", "2026-07-31", "60,40,0") + changes)
    expect script_of(file, "--recent 7").starts_with("20 warm days in a row. Jul 12 to Jul 31.")
    expect script_of(file).contains("20 warm days in a row. Jul 12 to Jul 31.")
  })
}

test "of two rain records by the same share, the later comes first" with scenarios {
  var rain = span("2027-01-01", "2027-01-20", "0")
  for year in 2022..=2026 { rain += [("{year}-01-15", "0"), ("{year}-01-19", "0")] }
  rain += [
    ("2023-01-15", "0.4"),
    ("2024-01-19", "0.6"),
    ("2027-01-15", "0.7"),
    ("2027-01-19", "1.05"),
  ]
  with_tool(() => {
    file = file_of(with_temperatures(rain, "2027-01-20"))
    expect script_of(file, each("", "--recent 7")).lines() == [
      "Daily rain record broken. Jan 19: 1.05 inches. Beats 0.60 inches in 2024.",
      "Daily rain record broken. Jan 15: 0.70 inches. Beats 0.40 inches in 2023.",
    ]
  })
}

test "a warm day comes before a wet one with the same years since a gap" with scenarios {
  changes: List<Row> = [("2024-12-01", ",,"), ("2027-01-07", "70,40,1.25")]
  with_tool(() => {
    file = file_of(span("2024-11-01", "2027-01-09", "60,40,0") + changes)
    expect script_of(file, each("", "--recent 7"))
      == "Warmest day in at least 2 years. Jan 7: high of 70°. Readings complete since Dec 2, 2024.\n"
  })
}
