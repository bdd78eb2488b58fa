// Which remark leads with --recent, and which follow it.
import server/scenarios { CommandResult, run_command }
import /src/fixtures { Row, file_of, labels, span }
import /src/main { with_tool }
import ./helpers { five_winters, saved_picture, script_of }

// Returns a file through February 10, 2027, whose January has the three remarks below.
fn february_file(changes: [Row]) -> Text {
  january: List<Row> = [
    ("2027-01-03", "65,40,"),
    ("2027-01-12", "60,36,"),
    ("2027-01-20", "63,40,"),
  ]
  file_of(five_winters("2027-02-10", "60,40,") + january + changes)
}

const january_3 = "Daily record high broken. Jan 3: high of 65°. Beats 60° in 2026.\n"
const january_12 = "Daily record low broken. Jan 12: low of 36°. Beats 40° in 2026.\n"
const january_20 = "Daily record high broken. Jan 20: high of 63°. Beats 60° in 2026.\n"

test "the script leads with the best remark from the recent days, if they have one" with scenarios {
  with_tool(() => {
    file = february_file([("2027-02-03", "60,38,"), ("2027-02-04", "61,40,")])
    february_3 = "Daily record low broken. Feb 3: low of 38°. Beats 40° in 2026.\n"
    february_4 = "Daily record high broken. Feb 4: high of 61°. Beats 60° in 2026.\n"
    expect script_of(file, "--callouts 3 --recent 7") == february_4 + january_3 + january_12
    expect script_of(file, "--recent 8")
      == february_3 + january_3 + january_12 + january_20 + february_4
    expect script_of(file, "--callouts 2 --recent 6") == january_3 + january_12
    expect script_of(file, "--callouts 0 --recent 7") == ""
    expect labels(saved_picture(file, "--callouts 2 --recent 7"), "detail").sorted()
      == ["Feb 4: high of 61°", "Jan 3: high of 65°"]
  })
}

test "the lead isn't discounted for repeats" with scenarios {
  with_tool(() => {
    file = february_file([("2027-02-05", "62,40,"), ("2027-02-09", "60,38.2,")])
    expect script_of(file, "--callouts 2 --recent 7")
      == "Daily record high broken. Feb 5: high of 62°. Beats 60° in 2026.\n" + january_3
  })
}

test "a remark can lead though its spell had a better one" with scenarios {
  with_tool(() => {
    file = february_file([("2027-02-02", "62,40,")] + span("2027-02-03", "2027-02-05", "61,40,"))
    lead = "Daily record high broken. Feb 5: high of 61°. Beats 60° in 2026.\n"
    expect script_of(file, "--callouts 2 --recent 7") == lead + january_3
    expect script_of(file, "--recent 7") == lead + january_3 + january_12 + january_20
  })
}

test "one ordinary day doesn't part the lead from its spell's better remark" with scenarios {
  rows = five_winters("2027-02-01", "60,40")
    + [("2027-01-12", "60,36"), ("2027-01-29", "66,40"), ("2027-01-31", "61,40")]
  with_tool(() => {
    expect script_of(file_of(rows, "date,high,low"), "--recent 2")
      == "Daily record high broken. Jan 31: high of 61°. Beats 60° in 2026.\n" + january_12
  })
}

test "a streak leads by its last day, counting back from --through" with scenarios {
  rows = span("2025-01-01", "2027-02-20", "60,40,")
    + span("2027-01-02", "2027-01-13", "66,40,")
    + span("2027-01-27", "2027-01-28", "56,40,")
    + span("2027-01-29", "2027-02-04", "58,40,")
    + [("2027-02-08", "60,37,")]
  with_tool(() => {
    expect script_of(file_of(rows), "--through 2027-02-10 --recent 7").lines() == [
      "9 cool days in a row. Jan 27 to Feb 4. Highs averaged 2.4° below normal.",
      "12 warm days in a row. Jan 2 to Jan 13. Highs averaged 6° above normal.",
      "Coldest night of 2027 so far. Feb 8: low of 37°. 3° below normal.",
    ]
  })
}

test "a month leads by its last day, and --about applies to the lead" with scenarios {
  changes = span("2025-03-01", "2025-12-31", "60,40,")
    + span("2026-03-01", "2026-12-31", "60,40,")
    + span("2027-01-10", "2027-01-12", "60,40,0.2")
    + [
      ("2023-01-09", "60,40,1.5"),
      ("2025-02-06", "60,40,1.2"),
      ("2027-01-09", "60,40,1.1"),
      ("2027-02-06", "60,40,1"),
      ("2027-02-07", "60,40,0.2"),
      ("2027-02-27", "70,40,0"),
    ]
  with_tool(() => {
    file = file_of(five_winters("2027-03-02", "60,40,0") + changes)
    lines = [
      "February rain record tied. Feb 1 to Feb 28: 1.20 inches. Matches 1.20 inches in 2025.",
      "January rain record broken. Jan 1 to Jan 31: 1.70 inches. Beats 1.50 inches in 2023.",
    ]
    expect script_of(file, "--callouts 2 --about rain --recent 3").lines() == lines
    expect script_of(file, "--about temperature --recent 3")
      == "Daily record high broken. Feb 27: high of 70°. Beats 60° in 2026.\n"
  })
}

test "--recent takes any whole number from 1 up, and nothing else" with scenarios {
  with_tool(() => {
    file = february_file([])
    for days in ["1", "+7", "007", "366", "9223372036854775807", "99999999999999999999999"] {
      expect script_of(file, "--recent {days}") == january_3 + january_12 + january_20
    }

    for days in ["0", "-1", "1.5", "7d", "week", "+", "++7", "", "-99999999999999999999999"] {
      expect run_command("chart in.csv --script --recent={days}") == CommandResult {
        exit_code: 2,
        stderr: "thisyear: --recent must be a whole number of days, 1 or more (see --help)\n",
      }
    }

    expect run_command("chart in.csv --script --recent 0").exit_code == 2
    expect run_command("chart --help").stdout.contains("--recent DAYS")
  })
}
