// What the tests of the whole command share: ways to run it, and then rows for its file.
import time
import server/scenarios { CommandResult, read_file, run_command, write_file }
import /src/fixtures { Row, date, file_of, span }

pub fn refusal(message: Str) -> CommandResult {
  CommandResult { exit_code: 1, stderr: "thisyear: {message}\n" }
}

pub fn script_of(file: Str, options: Str = "") -> Text {
  write_file("in.csv", file)
  result = run_command("chart in.csv --script {options}")
  expect result.exit_code == 0 and result.stderr == ""
  result.stdout
}

pub fn saved_picture(file: Str, options: Str = "") -> Text {
  write_file("in.csv", file)
  expect run_command("chart in.csv -o out.svg {options}") == CommandResult {}
  read_file("out.svg") else panic("the picture was saved")
}

pub fn mild_years() -> List<Row> { span("2000-01-01", "2024-12-31", "60,40,0.1") }

// Gives the same cells to January and February of 2022 to 2024, and to 2025 through `last`. That's
// just enough for daily records in those two months of 2027.
pub fn five_winters(last: Str, cells: Str) -> List<Row> {
  span("2022-01-01", "2022-02-28", cells)
    + span("2023-01-01", "2023-02-28", cells)
    + span("2024-01-01", "2024-02-29", cells)
    + span("2025-01-01", last, cells)
}

// Returns the sample for seed 14, with each row's date, high, low and rain passed through `change`.
pub fn changed_sample(change: fn(Str, Str, Str, Str) -> Text) -> Text {
  rows = run_command("sample --seed 14").stdout.lines()[1..].map(row => {
    cells = row.split(',').list()
    (Text(cells[0]), change(cells[0], cells[1], cells[2], cells[3]))
  })

  file_of(rows)
}

// `rain` has only the rain's cells. This adds steady temperatures from 2025 through `last`, and
// leaves the other days' rain missing.
pub fn with_temperatures(rain: [Row], last: Str, temperatures: Str = "60,40") -> List<Row> {
  (span("2025-01-01", last, "") + rain).map(
    ((day, depth)) => (day, "{if day < "2025" { "," } else { temperatures }},{depth}")
  )
}

// Returns the rain from `start` through `last`: `depth` on `first` and every third day from it, and
// none on the others.
pub fn showers(start: Str, first: Str, last: Str, depth: Str) -> List<Row> {
  date(start).through(date(last)).map(day => {
    ("{day}", Text(if time.days_between(date(first), day) % 3 == 0 { depth } else { "0" }))
  })
}
