// These tests run the real main on a simulated machine.
import random
import server/scenarios { CommandResult, read_file, read_file_bytes, run_command, write_file }
import ./fixtures { Row, date, file_of, labels, span, steady_file }
import ./station_file

fn with_tool(scene: fn()) { scenarios.run(main, autostart: false, scene) }

test "the sample is a complete station file that its seed repeats" with scenarios {
  with_tool(() => {
    text = run_command("sample").stdout
    station = station_file.parse(text, :us)
    expect station.last_date() == date("2026-12-31")
    expect station.days.size == 21_915
    expect station.days.all(day => day.high is not none and day.low is not none)
    expect run_command("sample --seed 1").stdout == text
    expect run_command("sample --seed 2").stdout != text
  })
}

fn mild_years() -> List<Row> { span("2000-01-01", "2024-12-31", "60,40,0.1") }

fn refusal(message: Str) -> CommandResult {
  CommandResult { exit_code: 1, stderr: "thisyear: {message}\n" }
}

test "a chart is printed or saved" with scenarios {
  with_tool(() => {
    write_file("in.csv", file_of(mild_years()))
    printed = run_command("chart - --through 2023-05-06", input: file_of(mild_years())).stdout
    expect printed.contains("through May 6, 2023")
    expect run_command("chart in.csv --through 2023-05-06 -o out.svg") == CommandResult {}
    expect read_file("out.svg") == printed
    expect run_command("chart in.csv --normals 2001-2010").stdout.contains("Normal, 2001–2010")
  })
}

test "a mistake is explained, and nothing is saved" with scenarios {
  with_tool(() => {
    write_file("in.csv", "date,high,low\n2024-01-01,1,2\n")
    expect run_command("chart in.csv -o out.svg") == refusal("line 2: the low is above the high")
    expect read_file("out.svg") is none
    expect run_command("chart in.csv -o ./in.csv") == refusal("--out names the station's file")
    expect run_command("chart absent.csv") == refusal("\"absent.csv\": no such file or folder")
    expect run_command("chart in.csv --through soon").exit_code == 2
  })
}

test "a station's file that comes by standard input isn't saved over" with scenarios {
  with_tool(() => {
    file = file_of(mild_years())
    write_file("in.csv", file)
    expect run_command("chart - -o in.csv", input: file)
      == refusal("--out names the station's file")
    expect read_file("in.csv") == file
  })
}

test "a station's file isn't saved over when only part of it was read" with scenarios {
  with_tool(() => {
    input = steady_file("60", "60")
    file = "# Riverton\n" + input.replace("date,high,low", "DATE,TMAX,TMIN")
    write_file("a.csv", file)
    expect run_command("chart - -o a.csv", input) == refusal("--out names the station's file")
    expect read_file("a.csv") == file
  })
}

test "a file that only mentions the headings is saved over" with scenarios {
  with_tool(() => {
    remark = "Daily record high broken. Jan 3: high of 65°. Beats 60° in 2026.\n"
    write_file("script.txt", "Check the date, high and low before air.\n" + remark)
    expect run_command("chart - --script -o script.txt", input: steady_file("60", "60"))
      == CommandResult {}
    expect read_file("script.txt") == ""
  })
}

fn one_of(edit rng: random.Rng, choices: [Text]) -> Text { choices[rng.below(choices.size)] }

// Returns a row with each of `names`, spelled in any way, among other headings.
fn drawn_headings(edit rng: random.Rng, names: [Text]) -> Text {
  var cells = names.map(name => {
    spelling = if rng.chance(0.5) { name.upper_ascii() } else { copy name }
    one_of(edit rng, [spelling, " {spelling} ", "\"{spelling}\""])
  })

  others: List<Text> = ["", "rain", "PRCP", "highest", "\"a,date,high,low,b\"", "\"Snow\n(in)\""]
  for _ in 0..rng.below(4) { cells.push(one_of(edit rng, others)) }
  rng.shuffle(edit cells)
  one_of(edit rng, ["", "\u{feff}"]) + cells.join(",")
}

test "--out replaces any file but one with a station's headings" (seed: Int) with scenarios {
  var rng = random.new(seed)
  var names: List<Text> = [
    "date",
    one_of(edit rng, ["high", "tmax"]),
    one_of(edit rng, ["low", "tmin"]),
  ]
  is_station = rng.chance(0.7)
  if not is_station { _ = names.remove(rng.below(3)) }
  if rng.chance(0.2) { names.push(names[rng.below(names.size)]) }

  // The other lines needn't be CSV, or UTF-8.
  others: List<Text> = ["", "# Riverton", "\"Riverton", "a 6\" gauge", "2024-01-01,9,2", "high,low"]
  var lines = List.filled_by(rng.below(5), _ => concat([one_of(edit rng, others)]))
  if rng.chance(0.3) { lines.push([0xb0, 'F']) }
  lines.push(concat([drawn_headings(edit rng, names)]))
  rng.shuffle(edit lines)
  file = lines.join(one_of(edit rng, ["\n", "\r\n"]).bytes)
  with_tool(() => {
    write_file("out", file)
    result = run_command("chart - --script -o out", input: steady_file("60", "60"))
    if is_station {
      expect result == refusal("--out names the station's file") and read_file_bytes("out") == file
    } else {
      expect result == CommandResult {} and read_file("out") == ""
    }
  })
}

test "the script has the best remarks in order" with scenarios {
  with_tool(() => {
    rows = mild_years() + [
      ("2012-01-05", "20,10,0"),
      ("2024-01-20", "25,10,0"),
      ("2003-08-04", "99,40,0"),
      ("2024-08-04", "95,40,0"),
      ("2019-10-01", "80,40,0"),
      ("2024-10-01", "80,40,0"),
    ]
    write_file("in.csv", file_of(rows))
    first = "All-time record low tied. Jan 20: low of 10°. Matches 10° on Jan 5, 2012.\n"
    second = "Warmest day in 21 years. Aug 4: high of 95°. Last as warm on Aug 4, 2003.\n"
    third = "Daily record high tied. Oct 1: high of 80°. Matches 80° in 2019.\n"
    rain = "December rain record tied. Dec 1 to Dec 31: 3.10 inches. Matches 3.10 inches in 2023.\n"
    expect run_command("chart in.csv --script")
      == CommandResult { stdout: first + rain + second + third }
    expect run_command("chart in.csv --script --callouts 1") == CommandResult { stdout: first }
    expect run_command("chart in.csv --script --about temperature")
      == CommandResult { stdout: first + second + third }
    expect run_command("chart in.csv --script --about rain") == CommandResult { stdout: rain }
    expect run_command("chart in.csv --about snow").exit_code == 2
  })
}

// `rain` has only the rain's cells. This adds the temperatures, and dry days for the rest of its
// months and of 2024 through February 2026.
fn among_dry_days(rain: [Row], temperatures: Str = "60,40") -> List<Row> {
  months = rain.flat_map(((day, _)) => {
    month = time.YearMonth { year: date(day).year, month: date(day).month }
    span("{month.first_day()}", "{month.last_day()}", "0")
  })

  (span("2024-01-01", "2026-02-28", "0") + months + rain).map(
    ((day, depth)) => (day, "{temperatures},{depth}")
  )
}

fn saved_picture(file: Str, options: Str = "") -> Text {
  write_file("in.csv", file)
  expect run_command("chart in.csv -o out.svg {options}") == CommandResult {}
  read_file("out.svg") else panic("the picture was saved")
}

fn rain_normals(file: Str, options: Str = "") -> List<Text> {
  labels(saved_picture(file, options), "rain-key")
}

test "a rain normal that's just short of a half goes down" with scenarios {
  with_tool(() => {
    // These eleven total 33.05, and average 3.004545. No other month has enough years for a normal.
    var aprils: List<Row> = [("2020-04-20", "0.05")]
    for year in 2015..=2025 { aprils.push(("{year}-04-10", "3")) }
    expect rain_normals(file_of(among_dry_days(aprils))) == ["normal 3.00"]

    // A twelfth has a day missing, so it isn't counted.
    aprils += [("2014-04-10", "9"), ("2014-04-11", "")]
    expect rain_normals(file_of(among_dry_days(aprils))) == ["normal 3.00"]
  })
}

test "a rain normal goes up from an exact half, and no sooner" with scenarios {
  (first, second, units, label) = each(
    ("2", "2.01", "us", "normal 2.01"),
    ("1.004", "1.005", "us", "normal 1.00"),
    ("10.499", "10.5", "metric", "normal 10"),
  )
  with_tool(() => {
    rows = among_dry_days(
      [("2024-04-10", first), ("2025-04-10", second)],
      if units == "us" { "60,40" } else { "15,5" },
    )
    expect rain_normals(file_of(rows), "--units {units}")[3] == label
  })
}

test "a rain normal counts a month from before the first temperature" with scenarios {
  with_tool(() => {
    // Temperatures begin in June 2023, so the picture names 2023 among the normal years.
    early = date("2023-04-01").through(date("2023-12-31")).map(day => {
      temperatures = if day.month < 6 { "," } else { "60,40" }
      ("{day}", "{temperatures},{if day.day == 10 { 6 } else { 0 }}")
    })

    later = among_dry_days([("2024-04-10", "1"), ("2025-04-10", "2")])
    picture = saved_picture(file_of(later + early))
    expect labels(picture, "key").has("Normal, 2023–2025")
    expect labels(picture, "rain-key")[3] == "normal 3.00"
  })
}

test "a complete total goes to the nearest figure, and one with a gap goes down" with scenarios {
  with_tool(() => {
    rows = among_dry_days([("2026-01-10", "3.455"), ("2026-02-10", "3.459"), ("2026-02-11", "")])
    expect labels(saved_picture(file_of(rows)), "rain-total") == ["3.46", "at least 3.45"]
  })
}

test "a sample's rain normals are the ones that its file gives" with scenarios {
  with_tool(() => {
    normals = labels(saved_picture(run_command("sample --seed 35").stdout), "rain-key")
    expect normals[1] == "normal 1.99"  // 59.84 inches in thirty Februaries
    expect normals[4] == "normal 3.66"  // 109.94 in thirty Mays
    expect normals[9] == "normal 3.17"  // 95.24 in thirty Octobers
  })
}

fn script_of(file: Str, options: Str = "") -> Text {
  write_file("in.csv", file)
  result = run_command("chart in.csv --script {options}")
  expect result.exit_code == 0 and result.stderr == ""
  result.stdout
}

test "a streak's average is rounded once, on the card and in the script" with scenarios {
  (file, units, opening, average) = each(
    // These average 6.236 above normal, 6.369 below, and exactly 2.05 below.
    (
      steady_file("60.05", "66,67,66,66,67,66,66,60.05,60.05"),
      "us",
      "7 warm days in a row. Jan 3 to Jan 9",
      "6.2° above",
    ),
    (
      steady_file("59.94", "54,53,54,53,54,53,54,59.94,59.94"),
      "us",
      "7 cool days in a row. Jan 3 to Jan 9",
      "6.4° below",
    ),
    (
      steady_file("15", "12.96,12.96,12.92,12.92,12.96,12.96,12.96,12.96,15,15", low: "5"),
      "metric",
      "8 cool days in a row. Jan 3 to Jan 10",
      "2.1° below",
    ),
  )
  with_tool(() => {
    expect script_of(file, "--units {units}") == "{opening}. Highs averaged {average} normal.\n"
    expect labels(saved_picture(file, "--units {units}"), "context")
      == ["Highs averaged {average} normal"]
  })
}

test "an average of 0.95° is no streak, and one of exactly 1° is" with scenarios {
  with_tool(() => {
    expect script_of(steady_file("60.05", "61,61,61,61,61,61,61,60.05,60.05")) == ""
    expect script_of(steady_file("59.96", "61,61,61,60.72,61,61,61,59.96,59.96"))
      == "7 warm days in a row. Jan 3 to Jan 9. Highs averaged 1° above normal.\n"
  })
}

test "a sample's streak isn't exaggerated" with scenarios {
  with_tool(() => {
    // These highs average 7.03° above normal.
    expect script_of(run_command("sample --seed 82").stdout)
      .contains("14 warm days in a row. Jul 12 to Jul 25. Highs averaged 7° above normal.\n")
  })
}

test "eight days with no highs don't split a heat wave, and nine do" with scenarios {
  with_tool(() => {
    highs = "70,".repeat(9) + ",".repeat(8) + "68,".repeat(8) + ",".repeat(9) + "65,".repeat(7)
    expect script_of(steady_file("60", highs + "60,60")).lines() == [
      "9 warm days in a row. Jan 3 to Jan 11. Highs averaged 10° above normal.",
      "7 warm days in a row. Feb 6 to Feb 12. Highs averaged 5° above normal.",
    ]
  })
}

test "a last line with no line ending is read like any other" with scenarios {
  with_tool(() => {
    expect script_of(steady_file("60", "60").replace("2027-01-03,60,40\n", "2027-01-03,60,31"))
      == "Coldest night of 2027 so far. Jan 3: low of 31°. 9° below normal.\n"
  })
}

// Returns the rain from `start` through `last`: `depth` on `first` and every third day from it, and
// none on the others.
fn showers(start: Str, first: Str, last: Str, depth: Str) -> List<Row> {
  date(start).through(date(last)).map(day => {
    ("{day}", Text(if time.days_between(date(first), day) % 3 == 0 { depth } else { "0" }))
  })
}

// `rain` has only the rain's cells. This adds steady temperatures from 2025 through `last`, and
// leaves the other days' rain missing.
fn with_temperatures(rain: [Row], last: Str, temperatures: Str = "60,40") -> List<Row> {
  (span("2025-01-01", last, "") + rain).map(
    ((day, depth)) => (day, "{if day < "2025" { "," } else { temperatures }},{depth}")
  )
}

test "a daily rain record needs 0.25 inches and five readings, from any years" with scenarios {
  var rain: List<Row> = [
    ("2019-03-01", "0.40"),
    ("2020-02-29", "2.60"),
    ("2020-03-01", "1.80"),
    ("2021-03-01", "T"),
    ("2022-03-01", "0"),
    ("2023-03-01", "1.8"),
    ("2024-02-29", "2.10"),
    ("2024-03-01", "0.95"),
    ("2027-01-10", "0.24"),
    ("2027-02-10", "0.90"),
    ("2027-03-01", "1.80"),
  ]
  for year in 2019..=2024 { rain.push(("{year}-01-10", "0.05")) }
  for year in 2021..=2024 { rain.push(("{year}-02-10", "0.05")) }
  rain += span("2027-01-11", "2027-01-12", "0") + span("2027-02-11", "2027-02-12", "0")
  with_tool(() => {
    expect script_of(file_of(with_temperatures(rain, "2027-03-02")))
      == "Daily rain record tied. Mar 1: 1.80 inches. Matches 1.80 inches in 2023.\n"
  })
}

test "missing readings don't split a storm, and a trace is a dry day" with scenarios {
  rain = showers("2021-01-01", "2021-01-03", "2027-01-15", "0.2") + [
    ("2022-08-02", "45.6"),
    ("2024-01-14", "4.5"),
    ("2027-01-05", "45.8"),
    ("2027-01-07", "M"),
    ("2027-01-08", "0"),
    ("2027-01-09", ""),
    ("2027-01-10", ""),
    ("2027-01-11", "30"),
    ("2027-01-13", "T"),
    ("2027-01-14", "6"),
  ]
  with_tool(() => {
    file = file_of(with_temperatures(rain, "2027-01-15", "15,5"))
    expect script_of(file, "--units metric").lines() == [
      "All-time rain record broken. Jan 5: 45.8 mm. Beats 45.6 mm on Aug 2, 2022.",
      "Daily rain record broken. Jan 14: 6 mm. Beats 4.5 mm in 2024.",
    ]
  })
}

test "the wettest day in years looks back to its equal, and never past a gap" with scenarios {
  rain = showers("2023-01-01", "2023-01-02", "2027-01-20", "0.01") + [
    ("2023-05-06", "3.50"),
    ("2023-11-20", "M"),
    ("2024-01-06", "1.125"),
    ("2027-01-05", "1.125"),
    ("2027-01-15", "3.10"),
  ]
  with_tool(() => {
    expect script_of(file_of(with_temperatures(rain, "2027-01-20"))).lines() == [
      "Wettest day in at least 3 years. Jan 15: 3.10 inches. Readings complete since Nov 21, 2023.",
      "Wettest day in 2 years. Jan 5: 1.125 inches. Last as wet on Jan 6, 2024.",
    ]
  })
}

test "a month with a gap can only break a record, and only a complete month's" with scenarios {
  var rain = List<Row>()
  for year in 2021..=2026 { rain += span("{year}-01-01", "{year}-03-31", "0.01") }
  rain += span("2021-03-01", "2021-03-31", "0.10")
    + span("2022-01-01", "2022-01-31", "0.10")
    + span("2023-02-01", "2023-02-28", "0.10")
    + span("2024-03-01", "2024-03-31", "0.10")
    + span("2027-01-01", "2027-03-20", "0.20")
    + span("2027-02-01", "2027-02-02", "0")
    + span("2027-02-05", "2027-02-28", "0.10")
    + span("2027-03-01", "2027-03-02", "0")
    + [("2022-01-09", ""), ("2027-02-09", "M"), ("2027-02-10", "0.20"), ("2027-03-08", "")]
  with_tool(() => {
    expect script_of(file_of(with_temperatures(rain, "2027-03-20")))
      == "March rain record broken. Mar 1 to Mar 20: at least 3.40 inches. Beats 3.10 inches in 2024.\n"
  })
}

test "a month's record speaks for the spell that has its wettest day, and no other" with scenarios {
  var rain = List<Row>()
  for year in 2022..=2027 { rain += span("{year}-01-01", "{year}-01-31", "0") }
  rain += [
    ("2023-01-20", "2.50"),
    ("2025-01-25", "0.30"),
    ("2027-01-05", "1.20"),
    ("2027-01-07", "0.80"),
    ("2027-01-25", "0.50"),
  ]
  with_tool(() => {
    expect script_of(file_of(with_temperatures(rain, "2027-01-31"))).lines() == [
      "January rain record tied. Jan 1 to Jan 31: 2.50 inches. Matches 2.50 inches in 2023.",
      "Daily rain record broken. Jan 25: 0.50 inches. Beats 0.30 inches in 2025.",
    ]
  })
}

// Returns dry days from `first` through `last`, with a wet day on either side.
fn dry_run(first: Str, last: Str) -> List<Row> {
  ends = [date(first).day_number() - 1, date(last).day_number() + 1]
  span(first, last, "0") + ends.map(number => ("{time.Date.from_day_number(number)}", Text("0.10")))
}

test "a dry spell looks back past a shorter one to its equal" with scenarios {
  rain = showers("2023-01-01", "2023-01-02", "2027-01-20", "0.01")
    + dry_run("2023-12-23", "2024-01-12")
    + dry_run("2025-06-01", "2025-06-20")
    + dry_run("2026-12-23", "2027-01-12")
    + [("2027-01-02", "T")]
  with_tool(() => {
    file = file_of(with_temperatures(rain, "2027-01-20")).replace("2027-01-17,60", "2027-01-17,70")
    expect script_of(file, "--about rain")
      == "21 dry days in a row. Dec 23, 2026 to Jan 12. Longest in 3 years.\n"
  })
}

test "a gap makes a dry spell's years a lower bound, or rules it out" with scenarios {
  rain = showers("2023-01-01", "2023-01-02", "2027-02-10", "0.01")
    + dry_run("2024-01-10", "2024-01-14")
    + dry_run("2027-01-03", "2027-01-12")
    + span("2027-01-14", "2027-02-10", "0")
    + [("2024-01-09", "M"), ("2027-01-13", "")]
  with_tool(() => {
    expect script_of(file_of(with_temperatures(rain, "2027-02-10")))
      == "10 dry days in a row. Jan 3 to Jan 12. Longest in at least 2 years.\n"
  })
}

test "rain and temperature share a spell's days, but not one date" with scenarios {
  rain = showers("2021-01-01", "2021-01-03", "2027-01-10", "0.01")
    + span("2027-01-05", "2027-01-07", "0.10")
    + [("2021-09-14", "4.80"), ("2027-01-04", "4.801")]
  with_tool(() => {
    file = file_of(with_temperatures(rain, "2027-01-10"))
      .replace("2027-01-04,60", "2027-01-04,70")
      .replace("2027-01-07,60,40", "2027-01-07,60,31")
    expect script_of(file).lines() == [
      "All-time rain record broken. Jan 4: 4.801 inches. Beats 4.80 inches on Sep 14, 2021.",
      "Coldest night of 2027 so far. Jan 7: low of 31°. 9° below normal.",
    ]
  })
}

// Gives the same cells to January and February of 2022 to 2024, and to 2025 through `last`. That's
// just enough for daily records in those two months of 2027.
fn five_winters(last: Str, cells: Str) -> List<Row> {
  span("2022-01-01", "2022-02-28", cells)
    + span("2023-01-01", "2023-02-28", cells)
    + span("2024-01-01", "2024-02-29", cells)
    + span("2025-01-01", last, cells)
}

// Returns a file through February 10, 2027, whose January has the three remarks below.
fn february_file(changes: [Row]) -> Text {
  january: List<Row> = [
    ("2027-01-03", "65,40,"),
    ("2027-01-12", "60,36,"),
    ("2027-01-20", "63,40,"),
  ]
  file_of(five_winters("2027-02-10", "60,40,") + january + changes)
}

const january_3 = "Daily record high broken. Jan 3: high of 65°. Beats 60° in 2026.\n"
const january_12 = "Daily record low broken. Jan 12: low of 36°. Beats 40° in 2026.\n"
const january_20 = "Daily record high broken. Jan 20: high of 63°. Beats 60° in 2026.\n"

test "the script leads with the best remark from the recent days, if they have one" with scenarios {
  with_tool(() => {
    file = february_file([("2027-02-03", "60,38,"), ("2027-02-04", "61,40,")])
    february_3 = "Daily record low broken. Feb 3: low of 38°. Beats 40° in 2026.\n"
    february_4 = "Daily record high broken. Feb 4: high of 61°. Beats 60° in 2026.\n"
    expect script_of(file, "--callouts 3 --recent 7") == february_4 + january_3 + january_12
    expect script_of(file, "--recent 8")
      == february_3 + january_3 + january_12 + january_20 + february_4
    expect script_of(file, "--callouts 2 --recent 6") == january_3 + january_12
    expect script_of(file, "--callouts 0 --recent 7") == ""
    expect labels(saved_picture(file, "--callouts 2 --recent 7"), "detail").sorted()
      == ["Feb 4: high of 61°", "Jan 3: high of 65°"]
  })
}

test "the lead isn't discounted for repeats" with scenarios {
  with_tool(() => {
    file = february_file([("2027-02-05", "62,40,"), ("2027-02-09", "60,38.2,")])
    expect script_of(file, "--callouts 2 --recent 7")
      == "Daily record high broken. Feb 5: high of 62°. Beats 60° in 2026.\n" + january_3
  })
}

test "a remark can lead though its spell had a better one" with scenarios {
  with_tool(() => {
    file = february_file([("2027-02-02", "62,40,")] + span("2027-02-03", "2027-02-05", "61,40,"))
    lead = "Daily record high broken. Feb 5: high of 61°. Beats 60° in 2026.\n"
    expect script_of(file, "--callouts 2 --recent 7") == lead + january_3
    expect script_of(file, "--recent 7") == lead + january_3 + january_12 + january_20
  })
}

test "a streak leads by its last day, counting back from --through" with scenarios {
  rows = span("2025-01-01", "2027-02-20", "60,40,")
    + span("2027-01-02", "2027-01-13", "66,40,")
    + span("2027-01-27", "2027-01-28", "56,40,")
    + span("2027-01-29", "2027-02-04", "58,40,")
    + [("2027-02-08", "60,37,")]
  with_tool(() => {
    expect script_of(file_of(rows), "--through 2027-02-10 --recent 7").lines() == [
      "9 cool days in a row. Jan 27 to Feb 4. Highs averaged 2.4° below normal.",
      "12 warm days in a row. Jan 2 to Jan 13. Highs averaged 6° above normal.",
      "Coldest night of 2027 so far. Feb 8: low of 37°. 3° below normal.",
    ]
  })
}

test "a month leads by its last day, and --about applies to the lead" with scenarios {
  changes = span("2025-03-01", "2025-12-31", "60,40,")
    + span("2026-03-01", "2026-12-31", "60,40,")
    + span("2027-01-10", "2027-01-12", "60,40,0.2")
    + [
      ("2023-01-09", "60,40,1.5"),
      ("2025-02-06", "60,40,1.2"),
      ("2027-01-09", "60,40,1.1"),
      ("2027-02-06", "60,40,1"),
      ("2027-02-07", "60,40,0.2"),
      ("2027-02-27", "70,40,0"),
    ]
  with_tool(() => {
    file = file_of(five_winters("2027-03-02", "60,40,0") + changes)
    lines = [
      "February rain record tied. Feb 1 to Feb 28: 1.20 inches. Matches 1.20 inches in 2025.",
      "January rain record broken. Jan 1 to Jan 31: 1.70 inches. Beats 1.50 inches in 2023.",
    ]
    expect script_of(file, "--callouts 2 --about rain --recent 3").lines() == lines
    expect script_of(file, "--about temperature --recent 3")
      == "Daily record high broken. Feb 27: high of 70°. Beats 60° in 2026.\n"
  })
}

test "--recent takes any whole number from 1 up, and nothing else" with scenarios {
  with_tool(() => {
    file = february_file([])
    for days in ["1", "+7", "007", "366", "9223372036854775807", "99999999999999999999999"] {
      expect script_of(file, "--recent {days}") == january_3 + january_12 + january_20
    }

    for days in ["0", "-1", "1.5", "7d", "week", "+", "++7", "", "-99999999999999999999999"] {
      expect run_command("chart in.csv --script --recent={days}") == CommandResult {
        exit_code: 2,
        stderr: "thisyear: --recent must be a whole number of days, 1 or more (see --help)\n",
      }
    }

    expect run_command("chart in.csv --script --recent 0").exit_code == 2
    expect run_command("chart --help").stdout.contains("--recent DAYS")
  })
}

// Returns the sample for seed 14, with each row's date, high, low and rain passed through `change`.
fn changed_sample(change: fn(Str, Str, Str, Str) -> Text) -> Text {
  rows = run_command("sample --seed 14").stdout.lines()[1..].map(row => {
    cells = row.split(',').list()
    (Text(cells[0]), change(cells[0], cells[1], cells[2], cells[3]))
  })

  file_of(rows)
}

test "an old gap doesn't put a cooler day on air in place of a hotter one" with scenarios {
  with_tool(() => {
    sample_file = changed_sample((day, high, low, rain) => match day {
      "1998-01-15" => ",{low},{rain}"
      "2026-07-20" => "101,{low},{rain}"
      "2026-07-22" => "104,{low},{rain}"
      else => "{high},{low},{rain}"
    })

    expect script_of(sample_file, "--through 2026-07-22 --recent 7").lines()[0]
      == "Warmest day in at least 28 years. Jul 22: high of 104°. Readings complete since Jan 16, 1998."

    rows = span("2023-06-01", "2027-01-09", "60,40,") + [
      ("2023-07-01", "70,40,"),
      ("2023-08-15", ",40,"),
      ("2024-07-07", "66,40,"),
      ("2027-01-05", "65,40,"),
      ("2027-01-07", "68,40,"),
    ]
    expect script_of(file_of(rows), "--recent 7")
      == "Warmest day in at least 3 years. Jan 7: high of 68°. Readings complete since Aug 16, 2023.\n"
  })
}

test "at least takes two whole years since a gap, and the file's start isn't one" with scenarios {
  with_tool(() => {
    rows = span("2024-12-01", "2027-01-20", "60,40,0") + [
      ("2025-01-02", "60,,0"),
      ("2025-01-10", "60,40,"),
      ("2027-01-03", "60,31,0"),
      ("2027-01-10", "60,40,1.5"),
      ("2027-01-17", "67,40,0"),
    ]
    expect script_of(file_of(rows)).lines() == [
      "Coldest night in at least 2 years. Jan 3: low of 31°. Readings complete since Jan 3, 2025.",
      "Warmest day of 2027 so far. Jan 17: high of 67°. 7° above normal.",
    ]
  })
}

test "a storm that takes out the thermometer is reported" with scenarios {
  with_tool(() => {
    (before, _) = run_command("sample --seed 14").stdout.cut_text("2026-09-11")
    sample_file = "{before}2026-09-11,,,9.00\n"
    expect script_of(sample_file, "--recent 7").starts_with("All-time rain record broken. Sep 11")
    expect saved_picture(sample_file).contains("through Sep 11, 2026")

    // Rain in a later year than the last temperature still isn't shown.
    rows = span("2025-01-01", "2027-01-09", "60,40,0") + span("2024-12-21", "2024-12-31", ",,0") + [
      ("2024-12-20", ",,4"),
      ("2027-01-03", "60,40,0.1"),
      ("2027-01-10", ",,3.5"),
      ("2028-01-02", ",,9"),
    ]
    expect script_of(file_of(rows), "--about rain --recent 1").lines() == [
      "Wettest day in 2 years. Jan 10: 3.50 inches. Last as wet on Dec 20, 2024.",
      "743 dry days in a row. Dec 21, 2024 to Jan 2. Longest in at least 2 years.",
    ]
  })
}

test "one year's rain doesn't pass for a thirty-year normal" with scenarios {
  with_tool(() => {
    picture = saved_picture(
      changed_sample(
        (day, high, low, rain) => "{high},{low},{if day < "2025" { "" } else { rain }}"
      )
    )
    expect labels(picture, "rain-key").is_empty() and not picture.contains("class='rain-normal'")
    expect labels(picture, "key")
      == ["Records, 1967–2025", "Normal, 1996–2025", "2026", "Rain readings from 2025"]
  })
}

test "ten Aprils in thirty years make a normal, and nine Mays don't" with scenarios {
  var changes: List<Row> = [("1997-01-01", "60,40,")]
  for year in 2015..=2024 {
    changes += span("{year}-04-01", "{year}-05-31", ",,0")
      + [("{year}-04-10", ",,3"), ("{year}-05-10", if year == 2020 { ",," } else { ",,2" })]
  }

  with_tool(() => {
    picture = saved_picture(file_of(span("2025-01-01", "2027-01-09", "60,40,") + changes))
    expect labels(picture, "rain-key") == ["normal 3.00"]
    expect picture.count("class='rain-normal'") == 1
    expect labels(picture, "key")
      == ["Records, 1997–2026", "Normal, 1997–2026", "2027", "Rain readings from 2015"]
  })
}

test "a streak comes before a wet day with the same score and ring" with scenarios {
  set_time_limit(120s)
  changes = span("1900-07-01", "1900-07-31", "100,40,0")
    + span("2026-07-12", "2026-07-31", "70,40,0")
    + [("1895-07-01", "60,40,5"), ("2026-01-05", "75,40,0"), ("2026-07-30", "71,40,3")]
  with_tool(() => {
    file = file_of(span("1890-01-01", "2026-07-31", "60,40,0") + changes)
    expect script_of(file, "--recent 7").starts_with("20 warm days in a row. Jul 12 to Jul 31.")
    expect script_of(file).contains("20 warm days in a row. Jul 12 to Jul 31.")
  })
}

test "of two rain records by the same share, the later comes first" with scenarios {
  var rain = span("2027-01-01", "2027-01-20", "0")
  for year in 2022..=2026 { rain += [("{year}-01-15", "0"), ("{year}-01-19", "0")] }
  rain += [
    ("2023-01-15", "0.4"),
    ("2024-01-19", "0.6"),
    ("2027-01-15", "0.7"),
    ("2027-01-19", "1.05"),
  ]
  with_tool(() => {
    file = file_of(with_temperatures(rain, "2027-01-20"))
    expect script_of(file, each("", "--recent 7")).lines() == [
      "Daily rain record broken. Jan 19: 1.05 inches. Beats 0.60 inches in 2024.",
      "Daily rain record broken. Jan 15: 0.70 inches. Beats 0.40 inches in 2023.",
    ]
  })
}

test "a warm day comes before a wet one with the same years since a gap" with scenarios {
  changes: List<Row> = [("2024-12-01", ",,"), ("2027-01-07", "70,40,1.25")]
  with_tool(() => {
    file = file_of(span("2024-11-01", "2027-01-09", "60,40,0") + changes)
    expect script_of(file, each("", "--recent 7"))
      == "Warmest day in at least 2 years. Jan 7: high of 70°. Readings complete since Dec 2, 2024.\n"
  })
}
