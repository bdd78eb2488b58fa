// Remarks about records that were broken or tied.
import server/scenarios
import /src/fixtures { Row, file_of, span }
import /src/main { with_tool }
import ./helpers { five_winters, script_of, showers, with_temperatures }

test "an all-time record and a daily one are tied, and not broken" with scenarios {
  rows = span("2022-01-01", "2027-01-09", "60,40") + [
    ("2024-07-04", "90,40"),
    ("2025-01-09", "60,35"),
    ("2026-12-01", "60,20"),
    ("2027-01-05", "90,40"),
    ("2027-01-09", "60,35"),
  ]
  with_tool(() => {
    expect script_of(file_of(rows, "date,high,low"), "--normals 2022-2023").lines() == [
      "All-time record high tied. Jan 5: high of 90°. Matches 90° on Jul 4, 2024.",
      "Daily record low tied. Jan 9: low of 35°. Matches 35° in 2025.",
    ]
  })
}

test "February 29 and March 1 each have their own record" with scenarios {
  rows = span("2026-01-01", "2028-03-05", "60,40") + [
    ("2008-02-29", "60,40"),
    ("2012-02-29", "64,40"),
    ("2016-02-29", "60,40"),
    ("2020-02-29", "60,25"),
    ("2021-02-28", "80,40"),
    ("2021-03-01", "60,40"),
    ("2022-03-01", "60,40"),
    ("2023-03-01", "75,33"),
    ("2024-02-29", "60,40"),
    ("2028-02-29", "65,40"),
    ("2028-03-01", "60,31"),
  ]
  with_tool(() => {
    expect script_of(file_of(rows, "date,high,low"), "--normals 2026-2027").lines() == [
      "Daily record low broken. Mar 1: low of 31°. Beats 33° in 2023.",
      "Daily record high broken. Feb 29: high of 65°. Beats 64° in 2012.",
    ]
  })
}

test "a warm low and a cold high are records too, and come after a lesser high" with scenarios {
  rows = five_winters("2027-01-25", "60,40")
    + [("2027-01-05", "55,40"), ("2027-01-12", "60,45"), ("2027-01-20", "63.5,40")]
  with_tool(() => {
    expect script_of(file_of(rows, "date,high,low")).lines() == [
      "Daily record high broken. Jan 20: high of 63.5°. Beats 60° in 2026.",
      "Daily record warm low broken. Jan 12: low of 45°. Beats 40° in 2026.",
      "Daily record cold high broken. Jan 5: high of 55°. Beats 60° in 2026.",
    ]
  })
}

test "a daily rain record needs 0.25 inches and five readings, from any years" with scenarios {
  var rain: List<Row> = [
    ("2019-03-01", "0.40"),
    ("2020-02-29", "2.60"),
    ("2020-03-01", "1.80"),
    ("2021-03-01", "T"),
    ("2022-03-01", "0"),
    ("2023-03-01", "1.8"),
    ("2024-02-29", "2.10"),
    ("2024-03-01", "0.95"),
    ("2027-01-10", "0.24"),
    ("2027-02-10", "0.90"),
    ("2027-03-01", "1.80"),
  ]
  for year in 2019..=2024 { rain.push(("{year}-01-10", "0.05")) }
  for year in 2021..=2024 { rain.push(("{year}-02-10", "0.05")) }
  rain += span("2027-01-11", "2027-01-12", "0") + span("2027-02-11", "2027-02-12", "0")
  with_tool(() => {
    expect script_of(file_of(with_temperatures(rain, "2027-03-02")))
      == "Daily rain record tied. Mar 1: 1.80 inches. Matches 1.80 inches in 2023.\n"
  })
}

test "missing readings don't split a storm, and a trace is a dry day" with scenarios {
  rain = showers("2021-01-01", "2021-01-03", "2027-01-15", "0.2") + [
    ("2022-08-02", "45.6"),
    ("2024-01-14", "4.5"),
    ("2027-01-05", "45.8"),
    ("2027-01-07", "M"),
    ("2027-01-08", "0"),
    ("2027-01-09", ""),
    ("2027-01-10", ""),
    ("2027-01-11", "30"),
    ("2027-01-13", "T"),
    ("2027-01-14", "6"),
  ]
  with_tool(() => {
    file = file_of(with_temperatures(rain, "2027-01-15", "15,5"))
    expect script_of(file, "--units metric").lines() == [
      "All-time rain record broken. Jan 5: 45.8 mm. Beats 45.6 mm on Aug 2, 2022.",
      "Daily rain record broken. Jan 14: 6 mm. Beats 4.5 mm in 2024.",
    ]
  })
}

test "a month with a gap can only break a record, and only a complete month's" with scenarios {
  var rain = List<Row>()
  for year in 2021..=2026 { rain += span("{year}-01-01", "{year}-03-31", "0.01") }
  rain += span("2021-03-01", "2021-03-31", "0.10")
    + span("2022-01-01", "2022-01-31", "0.10")
    + span("2023-02-01", "2023-02-28", "0.10")
    + span("2024-03-01", "2024-03-31", "0.10")
    + span("2027-01-01", "2027-03-20", "0.20")
    + span("2027-02-01", "2027-02-02", "0")
    + span("2027-02-05", "2027-02-28", "0.10")
    + span("2027-03-01", "2027-03-02", "0")
    + [("2022-01-09", ""), ("2027-02-09", "M"), ("2027-02-10", "0.20"), ("2027-03-08", "")]
  with_tool(() => {
    expect script_of(file_of(with_temperatures(rain, "2027-03-20")))
      == "March rain record broken. Mar 1 to Mar 20: at least 3.40 inches. Beats 3.10 inches in 2024.\n"
  })
}

test "a month's record speaks for the spell that has its wettest day, and no other" with scenarios {
  var rain = List<Row>()
  for year in 2022..=2027 { rain += span("{year}-01-01", "{year}-01-31", "0") }
  rain += [
    ("2023-01-20", "2.50"),
    ("2025-01-25", "0.30"),
    ("2027-01-05", "1.20"),
    ("2027-01-07", "0.80"),
    ("2027-01-25", "0.50"),
  ]
  with_tool(() => {
    expect script_of(file_of(with_temperatures(rain, "2027-01-31"))).lines() == [
      "January rain record tied. Jan 1 to Jan 31: 2.50 inches. Matches 2.50 inches in 2023.",
      "Daily rain record broken. Jan 25: 0.50 inches. Beats 0.30 inches in 2025.",
    ]
  })
}
