// These tests run the real main on a simulated machine.
import server/scenarios { CommandResult, read_file, run_command, write_file }
import ./fixtures { date }
import ./station_file

fn with_tool(scene: fn()) { scenarios.run(main, autostart: false, scene) }

test "the sample is a complete station file that its seed repeats" with scenarios {
  with_tool(() => {
    text = run_command("sample").stdout
    station = station_file.parse(text, :us)
    expect station.last_date() == date("2026-12-31")
    expect station.days.size == 21_915
    expect station.days.all(day => day.high is not none and day.low is not none)
    expect run_command("sample --seed 1").stdout == text
    expect run_command("sample --seed 2").stdout != text
  })
}

// Returns a station's file for 2000 through 2024, where every day was mild apart from `changes`.
fn mild_file(changes: [(Text, Text)]) -> Text {
  var rows = Map<Text, Text>()
  for day in date("2000-01-01").through(date("2024-12-31")) { rows["{day}"] = "60,40,0.1" }
  for (day, cells) in changes { rows[day] = cells }
  "date,high,low,rain\n" + rows.map((day, cells) => "{day},{cells}\n").join("")
}

fn refusal(message: Str) -> CommandResult {
  CommandResult { exit_code: 1, stderr: "thisyear: {message}\n" }
}

test "a chart is printed or saved" with scenarios {
  with_tool(() => {
    write_file("in.csv", mild_file([]))
    printed = run_command("chart - --through 2023-05-06", input: mild_file([])).stdout
    expect printed.contains("through May 6, 2023")
    expect run_command("chart in.csv --through 2023-05-06 -o out.svg") == CommandResult {}
    expect read_file("out.svg") == printed
    expect run_command("chart in.csv --normals 2001-2010").stdout.contains("Normal, 2001–2010")
  })
}

test "a mistake is explained, and nothing is saved" with scenarios {
  with_tool(() => {
    write_file("in.csv", "date,high,low\n2024-01-01,1,2\n")
    expect run_command("chart in.csv -o out.svg") == refusal("line 2: the low is above the high")
    expect read_file("out.svg") is none
    expect run_command("chart in.csv -o ./in.csv") == refusal("--out names the station's file")
    expect run_command("chart absent.csv") == refusal("\"absent.csv\": no such file or folder")
    expect run_command("chart in.csv --through soon").exit_code == 2
  })
}

test "the script has the best remarks in order" with scenarios {
  with_tool(() => {
    write_file("in.csv", mild_file([
      ("2012-01-05", "20,10,0"),
      ("2024-01-20", "25,10,0"),
      ("2003-08-04", "99,40,0"),
      ("2024-08-04", "95,40,0"),
      ("2019-10-01", "80,40,0"),
      ("2024-10-01", "80,40,0"),
    ]))
    first = "All-time record low tied. Jan 20: low of 10°. Matches 10° on Jan 5, 2012.\n"
    second = "Warmest day in 21 years. Aug 4: high of 95°. Last as warm on Aug 4, 2003.\n"
    third = "Daily record high tied. Oct 1: high of 80°. Matches 80° in 2019.\n"
    expect run_command("chart in.csv --script") == CommandResult { stdout: first + second + third }
    expect run_command("chart in.csv --script --callouts 1") == CommandResult { stdout: first }
  })
}
