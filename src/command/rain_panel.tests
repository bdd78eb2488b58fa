// The normals and totals in the picture's rain panel.
import time
import server/scenarios { run_command }
import /src/fixtures { Row, date, file_of, labels, span }
import /src/main { with_tool }
import ./helpers { changed_sample, saved_picture }

// `rain` has only the rain's cells. This adds the temperatures, and dry days for the rest of its
// months and of 2024 through February 2026.
fn among_dry_days(rain: [Row], temperatures: Str = "60,40") -> List<Row> {
  months = rain.flat_map(((day, _)) => {
    month = time.YearMonth { year: date(day).year, month: date(day).month }
    span("{month.first_day()}", "{month.last_day()}", "0")
  })

  (span("2024-01-01", "2026-02-28", "0") + months + rain).map(
    ((day, depth)) => (day, "{temperatures},{depth}")
  )
}

fn rain_normals(file: Str, options: Str = "") -> List<Text> {
  labels(saved_picture(file, options), "rain-key")
}

test "a rain normal that's just short of a half goes down" with scenarios {
  with_tool(() => {
    // These eleven total 33.05, and average 3.004545. No other month has enough years for a normal.
    var aprils: List<Row> = [("2020-04-20", "0.05")]
    for year in 2015..=2025 { aprils.push(("{year}-04-10", "3")) }
    expect rain_normals(file_of(among_dry_days(aprils))) == ["normal 3.00"]

    // A twelfth has a day missing, so it isn't counted.
    aprils += [("2014-04-10", "9"), ("2014-04-11", "")]
    expect rain_normals(file_of(among_dry_days(aprils))) == ["normal 3.00"]
  })
}

test "a rain normal goes up from an exact half, and no sooner" with scenarios {
  (first, second, units, label) = each(
    ("2", "2.01", "us", "normal 2.01"),
    ("1.004", "1.005", "us", "normal 1.00"),
    ("10.499", "10.5", "metric", "normal 10"),
  )
  with_tool(() => {
    rows = among_dry_days(
      [("2024-04-10", first), ("2025-04-10", second)],
      if units == "us" { "60,40" } else { "15,5" },
    )
    expect rain_normals(file_of(rows), "--units {units}")[3] == label
  })
}

test "a rain normal counts a month from before the first temperature" with scenarios {
  with_tool(() => {
    // Temperatures begin in June 2023, so the picture names 2023 among the normal years.
    early = date("2023-04-01").through(date("2023-12-31")).map(day => {
      temperatures = if day.month < 6 { "," } else { "60,40" }
      ("{day}", "{temperatures},{if day.day == 10 { 6 } else { 0 }}")
    })

    later = among_dry_days([("2024-04-10", "1"), ("2025-04-10", "2")])
    picture = saved_picture(file_of(later + early))
    expect labels(picture, "key").has("Normal, 2023–2025")
    expect labels(picture, "rain-key")[3] == "normal 3.00"
  })
}

test "a sample's rain normals are the ones that its file gives" with scenarios {
  with_tool(() => {
    normals = labels(saved_picture(run_command("sample --seed 35").stdout), "rain-key")
    expect normals[1] == "normal 1.99"  // 59.84 inches in thirty Februaries
    expect normals[4] == "normal 3.66"  // 109.94 in thirty Mays
    expect normals[9] == "normal 3.17"  // 95.24 in thirty Octobers
  })
}

test "one year's rain doesn't pass for a thirty-year normal" with scenarios {
  with_tool(() => {
    picture = saved_picture(
      changed_sample(
        (day, high, low, rain) => "{high},{low},{if day < "2025" { "" } else { rain }}"
      )
    )
    expect labels(picture, "rain-key").is_empty() and not picture.contains("class='rain-normal'")
    expect labels(picture, "key")
      == ["Records, 1967–2025", "Normal, 1996–2025", "2026", "Rain readings from 2025"]
  })
}

test "ten Aprils in thirty years make a normal, and nine Mays don't" with scenarios {
  var changes: List<Row> = [("1997-01-01", "60,40,")]
  for year in 2015..=2024 {
    changes += span("{year}-04-01", "{year}-05-31", ",,0")
      + [("{year}-04-10", ",,3"), ("{year}-05-10", if year == 2020 { ",," } else { ",,2" })]
  }

  with_tool(() => {
    picture = saved_picture(file_of(span("2025-01-01", "2027-01-09", "60,40,") + changes))
    expect labels(picture, "rain-key") == ["normal 3.00"]
    expect picture.count("class='rain-normal'") == 1
    expect labels(picture, "key")
      == ["Records, 1997–2026", "Normal, 1997–2026", "2027", "Rain readings from 2015"]
  })
}

test "a complete total goes to the nearest figure, and one with a gap goes down" with scenarios {
  with_tool(() => {
    rows = among_dry_days([("2026-01-10", "3.455"), ("2026-02-10", "3.459"), ("2026-02-11", "")])
    expect labels(saved_picture(file_of(rows)), "rain-total") == ["3.46", "at least 3.45"]
  })
}
