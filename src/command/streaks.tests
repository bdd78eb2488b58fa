// Remarks about warm and cool days in a row.
import server/scenarios { run_command }
import /src/fixtures { labels, steady_file }
import /src/main { with_tool }
import ./helpers { saved_picture, script_of }

test "a streak's average is rounded once, on the card and in the script" with scenarios {
  (file, units, opening, average) = each(
    // These average 6.236 above normal, 6.369 below, and exactly 2.05 below.
    (
      steady_file("60.05", "66,67,66,66,67,66,66,60.05,60.05"),
      "us",
      "7 warm days in a row. Jan 3 to Jan 9",
      "6.2° above",
    ),
    (
      steady_file("59.94", "54,53,54,53,54,53,54,59.94,59.94"),
      "us",
      "7 cool days in a row. Jan 3 to Jan 9",
      "6.4° below",
    ),
    (
      steady_file("15", "12.96,12.96,12.92,12.92,12.96,12.96,12.96,12.96,15,15", low: "5"),
      "metric",
      "8 cool days in a row. Jan 3 to Jan 10",
      "2.1° below",
    ),
  )
  with_tool(() => {
    expect script_of(file, "--units {units}") == "{opening}. Highs averaged {average} normal.\n"
    expect labels(saved_picture(file, "--units {units}"), "context")
      == ["Highs averaged {average} normal"]
  })
}

test "an average of 0.95° is no streak, and one of exactly 1° is" with scenarios {
  with_tool(() => {
    expect script_of(steady_file("60.05", "61,61,61,61,61,61,61,60.05,60.05")) == ""
    expect script_of(steady_file("59.96", "61,61,61,60.72,61,61,61,59.96,59.96"))
      == "7 warm days in a row. Jan 3 to Jan 9. Highs averaged 1° above normal.\n"
  })
}

test "a sample's streak isn't exaggerated" with scenarios {
  with_tool(() => {
    // These highs average 7.03° above normal.
    expect script_of(run_command("sample --seed 82").stdout)
      .contains("14 warm days in a row. Jul 12 to Jul 25. Highs averaged 7° above normal.\n")
  })
}

test "eight days with no highs don't split a heat wave, and nine do" with scenarios {
  with_tool(() => {
    highs = "70,".repeat(9) + ",".repeat(8) + "68,".repeat(8) + ",".repeat(9) + "65,".repeat(7)
    expect script_of(steady_file("60", highs + "60,60")).lines() == [
      "9 warm days in a row. Jan 3 to Jan 11. Highs averaged 10° above normal.",
      "7 warm days in a row. Feb 6 to Feb 12. Highs averaged 5° above normal.",
    ]
  })
}
