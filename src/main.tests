// These tests run the real main on a simulated machine. They cover how it reads, prints and
// refuses, and command/ has a file for each other subject.
import server/scenarios { CommandResult, read_file, run_command, write_file }
import ./fixtures { date, file_of, span, steady_file }
import ./command/helpers { mild_years, refusal, saved_picture, script_of }
import ./station_file

pub fn with_tool(scene: fn()) { scenarios.run(main, autostart: false, scene) }

test "the sample is a complete station file that its seed repeats" with scenarios {
  with_tool(() => {
    text = run_command("sample").stdout
    station = station_file.parse(text, :us)
    expect station.last_date_to_show() == date("2026-12-31")
    expect station.days.size == 21_915
    expect station.days.all(day => day.high is not none and day.low is not none)
    expect run_command("sample --seed 1").stdout == text
    expect run_command("sample --seed 2").stdout != text
  })
}

test "a chart is printed or saved" with scenarios {
  with_tool(() => {
    write_file("in.csv", file_of(mild_years()))
    printed = run_command("chart - --through 2023-05-06", input: file_of(mild_years())).stdout
    expect printed.contains("through May 6, 2023")
    expect run_command("chart in.csv --through 2023-05-06 -o out.svg") == CommandResult {}
    expect read_file("out.svg") == printed
    expect run_command("chart in.csv --normals 2001-2010").stdout.contains("Normal, 2001–2010")
  })
}

test "a mistake is explained, and nothing is saved" with scenarios {
  with_tool(() => {
    write_file("in.csv", "date,high,low\n2024-01-01,1,2\n")
    expect run_command("chart in.csv -o out.svg") == refusal("line 2: the low is above the high")
    expect read_file("out.svg") is none
    expect run_command("chart in.csv -o ./in.csv") == refusal("--out names the station's file")
    expect run_command("chart absent.csv") == refusal("\"absent.csv\": no such file or folder")
    expect run_command("chart in.csv --through soon").exit_code == 2
  })
}

test "a code for a missing reading is refused, and nothing is saved" with scenarios {
  with_tool(() => {
    write_file("code.csv", "date,high,low\n2027-01-01,60,40\n2027-01-02,60,-99\n")
    expect run_command("chart code.csv -o year.svg") == refusal(
      "line 3: a reading is out of range: check --units, and leave missing readings blank"
    )
    expect read_file("year.svg") is none
  })
}

test "a file from NOAA is read from standard input, newest row first" with scenarios {
  lines = date("2024-01-01")
    .through(date("2026-12-31"))
    .reversed()
    .map(day => "\"A, B\",40,{day},{if day == date("2026-07-04") { "72.35" } else { "60" }}\r\n")
  input = "\"NAME\",\"TMIN\",\"DATE\",\"TMAX\"\r\n" + lines.join("")
  with_tool(() => {
    expect run_command("chart - --script", input) == CommandResult {
      stdout: "Warmest day of 2026. Jul 4: high of 72.35°. 12.4° above normal.\n",
    }
  })
}

test "a last line with no line ending is read like any other" with scenarios {
  with_tool(() => {
    expect script_of(steady_file("60", "60").replace("2027-01-03,60,40\n", "2027-01-03,60,31"))
      == "Coldest night of 2027 so far. Jan 3: low of 31°. 9° below normal.\n"
  })
}

test "a storm that takes out the thermometer is reported" with scenarios {
  with_tool(() => {
    (before, _) = run_command("sample --seed 14").stdout.cut_text("2026-09-11")
    sample_file = "{before}2026-09-11,,,9.00\n"
    expect script_of(sample_file, "--recent 7").starts_with("All-time rain record broken. Sep 11")
    expect saved_picture(sample_file).contains("through Sep 11, 2026")

    // Rain in a later year than the last temperature still isn't shown.
    rows = span("2025-01-01", "2027-01-09", "60,40,0") + span("2024-12-21", "2024-12-31", ",,0") + [
      ("2024-12-20", ",,4"),
      ("2027-01-03", "60,40,0.1"),
      ("2027-01-10", ",,3.5"),
      ("2028-01-02", ",,9"),
    ]
    expect script_of(file_of(rows), "--about rain --recent 1").lines() == [
      "Wettest day in 2 years. Jan 10: 3.50 inches. Last as wet on Dec 20, 2024.",
      "743 dry days in a row. Dec 21, 2024 to Jan 2. Longest in at least 2 years.",
    ]
  })
}
