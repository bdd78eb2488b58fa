// Which files --out replaces, and which it refuses.
import random
import server/scenarios { CommandResult, read_file, read_file_bytes, run_command, write_file }
import /src/fixtures { file_of, steady_file }
import /src/main { with_tool }
import ./helpers { mild_years, refusal }

test "the file to be charted isn't saved over, even if it has no known headings" with scenarios {
  with_tool(() => {
    file = "day,max,min\n2027-01-01,60,40\n"
    write_file("odd.csv", file)
    expect run_command("chart odd.csv -o ./odd.csv") == refusal("--out names the station's file")
    expect read_file("odd.csv") == file
  })
}

test "another station's file is refused after a bad row, and before too few years" with scenarios {
  with_tool(() => {
    write_file("other.csv", "date,high,low\n")
    expect run_command("chart - -o other.csv", input: "date,high,low\n2027-01-01,1,2\n")
      == refusal("line 2: the low is above the high")
    expect run_command("chart - -o other.csv", input: "date,high,low\n2027-01-01,2,1\n")
      == refusal("--out names the station's file")
  })
}

test "a station's file that comes by standard input isn't saved over" with scenarios {
  with_tool(() => {
    file = file_of(mild_years())
    write_file("in.csv", file)
    expect run_command("chart - -o in.csv", input: file)
      == refusal("--out names the station's file")
    expect read_file("in.csv") == file
  })
}

test "a station's file isn't saved over when only part of it was read" with scenarios {
  with_tool(() => {
    input = steady_file("60", "60")
    file = "# Riverton\n" + input.replace("date,high,low", "DATE,TMAX,TMIN")
    write_file("a.csv", file)
    expect run_command("chart - -o a.csv", input) == refusal("--out names the station's file")
    expect read_file("a.csv") == file
  })
}

test "a file that only mentions the headings is saved over" with scenarios {
  with_tool(() => {
    remark = "Daily record high broken. Jan 3: high of 65°. Beats 60° in 2026.\n"
    write_file("script.txt", "Check the date, high and low before air.\n" + remark)
    expect run_command("chart - --script -o script.txt", input: steady_file("60", "60"))
      == CommandResult {}
    expect read_file("script.txt") == ""
  })
}

fn one_of(edit rng: random.Rng, choices: [Text]) -> Text { choices[rng.below(choices.size)] }

// Returns a row with each of `names`, spelled in any way, among other headings.
fn drawn_headings(edit rng: random.Rng, names: [Text]) -> Text {
  var cells = names.map(name => {
    spelling = if rng.chance(0.5) { name.upper_ascii() } else { copy name }
    one_of(edit rng, [spelling, " {spelling} ", "\"{spelling}\""])
  })

  others: List<Text> = ["", "rain", "PRCP", "highest", "\"a,date,high,low,b\"", "\"Snow\n(in)\""]
  for _ in 0..rng.below(4) { cells.push(one_of(edit rng, others)) }
  rng.shuffle(edit cells)
  one_of(edit rng, ["", "\u{feff}"]) + cells.join(",")
}

test "--out replaces any file but one with a station's headings" (seed: Int) with scenarios {
  var rng = random.new(seed)
  var names: List<Text> = [
    "date",
    one_of(edit rng, ["high", "tmax"]),
    one_of(edit rng, ["low", "tmin"]),
  ]
  is_station = rng.chance(0.7)
  if not is_station { _ = names.remove(rng.below(3)) }
  if rng.chance(0.2) { names.push(names[rng.below(names.size)]) }

  // The other lines needn't be CSV, or UTF-8.
  others: List<Text> = ["", "# Riverton", "\"Riverton", "a 6\" gauge", "2024-01-01,9,2", "high,low"]
  var lines = List.filled_by(rng.below(5), _ => concat([one_of(edit rng, others)]))
  if rng.chance(0.3) { lines.push([0xb0, 'F']) }
  lines.push(concat([drawn_headings(edit rng, names)]))
  rng.shuffle(edit lines)
  file = lines.join(one_of(edit rng, ["\n", "\r\n"]).bytes)
  with_tool(() => {
    write_file("out", file)
    result = run_command("chart - --script -o out", input: steady_file("60", "60"))
    if is_station {
      expect result == refusal("--out names the station's file") and read_file_bytes("out") == file
    } else {
      expect result == CommandResult {} and read_file("out") == ""
    }
  })
}
