import ./fixtures { days, drawn_almanac, labels, mild_almanac, mild_station, rainy, steady_file }
import ./normals { Years }
import ./shortlist
import ./station { Day, Rain, Station }
import ./station_file
import ./viewer { Hue, Shape, overlap, shapes_of }
import ./wording

fn picture_of(changes: [(Text, Day)], through: Str = "2024-12-31", title: Str = "Title") -> Text {
  almanac = mild_almanac(changes, through)
  draw(almanac, title, shortlist.choose(almanac, remarks.find(almanac), 6)).source
}

// Returns the x of each day's bar of this class.
fn bar_positions(picture: Str, class: Str) -> List<Int> {
  picture.lines().filter_map(line => {
    (x, _) = (try line.strip_prefix("<rect class='{class}' x='")).cut('\'')
    if line.contains(" width='3'") { x.to_int() } else { none }
  })
}

test "March 1 is drawn in the same place in a leap year and a common one" {
  year = each("2023", "2024")
  picture = picture_of([("{year}-03-01", Day { high: 70, low: 45 })], "{year}-12-31")
  expect bar_positions(picture, "warm") == [431]
  expect bar_positions(picture, "bar").has(426) == (year == "2024")
}

test "only days with a reading get a bar, up to the last date" {
  picture = picture_of([("2024-01-02", Day {}), ("2024-01-03", Day { low: 30 })], "2024-01-04")
  expect bar_positions(picture, "bar") == [131, 141, 146]
  expect bar_positions(picture, "cold") == [141]
}

test "the legend doesn't begin or end with years when the station was closed" {
  closed = days("2002-01-01", "2014-12-31", Day {}) + days("2020-01-01", "2023-12-31", Day {})
  almanac = Almanac.of(mild_station(closed), :us, baseline: Years { first: 2005, last: 2023 })
  expect labels(draw(almanac, "Title", []).source, "key")
    == ["Records, 2000–2019", "Normal, 2015–2019", "2024"]
}

expect picture_of([], title: "<Rain & shine>").contains(">&lt;Rain &amp; shine&gt;</text>")

test "the rain panel admits to missing days" {
  picture = picture_of([("2024-02-10", Day { high: 60 }), ("2024-03-01", Day {})], "2024-03-01")
  for label in ["3.10", "at least 2.80", "no readings", "normal 3.00"] {
    expect picture.contains(">{label}</text>")
  }
}

test "a heat wave gets one card, though it sets forty records" {
  picture = picture_of(days("2024-07-01", "2024-07-20", Day { high: 80, low: 55 }))
  expect picture.count("class='card ") == 1
  expect picture.contains(">All-time record high broken</text>")
}

test "room is made for a card where there are no seasons" {
  picture = picture_of(
    days("2010-01-01", "2010-12-31", Day { high: 70, low: 30 })
      + [("2024-06-01", Day { high: 70, low: 40 })]
  )
  expect picture.contains(">All-time record high tied</text>")
}

test "a crowded picture counts the remarks that it leaves out, and keeps the best" {
  set_time_limit(120s)
  almanac = drawn_almanac(3)
  chosen = shortlist.choose(almanac, remarks.find(almanac), 24)
  picture = draw(almanac, "Title", chosen)
  expect picture.left_out > 0
  expect picture.left_out + picture.source.count("class='card ") == chosen.size
  expect picture.source.contains(wording.describe(chosen[0], almanac.through, :us).detail)
}

fn seen(almanac: Almanac) -> List<Shape> {
  shapes_of(draw(almanac, "Title", shortlist.choose(almanac, remarks.find(almanac), 6)).source)
}

// January 3 to 9 is a warm streak, and January 30 has a cold night.
fn streak_and_cold_night() -> Almanac {
  file = steady_file("60", "66,70,74,72,68,66,65" + ",60".repeat(28))
  Almanac.of(station_file.parse(file.replace("2027-01-30,60,40", "2027-01-30,58,22"), :us), :us)
}

// A bar's colored parts count as the bar, and the legend's swatch doesn't.
fn is_bar(shape: Shape) -> Bool {
  shape.kind() is "bar" | "warm" | "cold" and shape.area().top >= temperature_panel.top
}

fn is_ring(shape: Shape) -> Bool { shape.kind() is "halo" | "anchor" }

// Returns the kinds of shape that overlap a bar, in order, with "bar" for the bars themselves.
fn layers_at_bars(shapes: [Shape]) -> List<Text> {
  areas = shapes.filter(shape => is_bar(shape)).map(shape => shape.area())
  var layers = shapes.filter_map(shape => {
    area = shape.area()
    if not areas.any(other => overlap(area, other)) { return none }
    Text(if is_bar(shape) { "bar" } else if is_ring(shape) { "ring" } else { shape.kind() })
  })

  layers.dedup()
  layers
}

fn check_only_rings_cover_bars(shapes: [Shape]) {
  layers = layers_at_bars(shapes)
  first = layers.find("bar") else panic("the year has bars")
  expect layers[first..].all(layer => layer is "bar" | "ring")
}

test "the bars lie over both bands, the streak's shading and the dotted lines" {
  expect layers_at_bars(seen(streak_and_cold_night()))
    == ["sky", "record-range", "normal-range", "grid", "leader", "streak", "leader", "bar", "ring"]
}

test "the bars are solid, and nothing but a ring is drawn over them" (seed: Int) {
  set_time_limit(120s)
  shapes = seen(drawn_almanac(seed))
  expect shapes.all(
    shape => not is_bar(shape) or (shape.is_opaque() and shape.stroke_width() == 0.0)
  )
  check_only_rings_cover_bars(shapes)
}

// Returns each callout's ring, card and words.
fn callouts_in(shapes: [Shape]) -> List<List<Shape>> {
  shapes.filter(shape => shape.group is not none).group_by(shape => shape.group).values()
}

fn check_ring(parts: [Shape]) {
  for part in parts {
    expect part.tag.name == "circle" and part.style.get("fill") == "none"
    expect part.attribute("r") == 10 and 0.0 < part.stroke_width() <= 7.0
    expect ["cx", "cy"].all(name => part.attribute(name) == parts[0].attribute(name))
  }
}

fn check_card(card: Shape, lines: [Shape]) {
  expect card.is_opaque() and card.stroke_width() <= 2.0
  for index, line in lines {
    expect card.area().grown(-2).holds(line.area())
    expect lines[..index].all(earlier => not overlap(earlier.area(), line.area()))
  }
}

fn check_callouts_hide_little(shapes: [Shape]) {
  for parts in callouts_in(shapes) {
    expect parts.map(part => Text(part.kind()))
      == ["halo", "anchor", "card", "headline", "detail", "context"]
    check_ring(parts[..2])
    check_card(parts[2], parts[3..])
  }

  // The bands show through the dotted lines and the shading, and there are no other rings.
  for shape in shapes {
    match shape.kind() {
      "leader" => expect shape.stroke_width() <= 2.5 and shape.style.has("stroke-dasharray")
      "streak" => expect shape.style.get("fill-opacity")?.to_float() is some(share) and share <= 0.2
      else => expect not is_ring(shape) or shape.group is not none
    }
  }
}

test "both rings are hollow with a radius of 10, and both cards hold their words" {
  shapes = seen(streak_and_cold_night())
  expect callouts_in(shapes).size == 2
  check_callouts_hide_little(shapes)
}

test "any year's rings are small and hollow, and its cards hold their words" (seed: Int) {
  set_time_limit(120s)
  check_callouts_hide_little(seen(drawn_almanac(seed)))
}

// Returns the hues that show in a date's bar, from the top down.
fn hues_of_bar(bars: [Shape], date: Date) -> List<Hue> {
  parts = bars.filter(shape => shape.attribute("x") == left_of(slot_of(date)) + 1)
  layers = parts.map(part => (part.area(), part.hue("fill")))
  edges = layers.flat_map(((area, _)) => [area.top, area.bottom]).sorted()
  var hues = edges.filter_map(y => layers.last_where(((area, _)) => area.top <= y < area.bottom)?.1)
  hues.dedup()
  hues
}

// Returns the hues of a callout's ring, its card's edge and its headline.
fn hues_of_callout(parts: [Shape]) -> List<Hue> {
  [parts[1].hue("stroke"), parts[2].hue("stroke"), parts[3].hue("fill")]
}

test "the warm streak is orange, and the cold night is blue" {
  shapes = seen(streak_and_cold_night())
  expect callouts_in(shapes).map(parts => (parts[3].words, hues_of_callout(parts))) == [
    ("7 warm days in a row", [:orange, :orange, :orange]),
    ("Coldest night of 2027 so far", [:blue, :blue, :blue]),
  ]
  shading = shapes.filter(shape => shape.kind() == "streak")
  expect shading.map(shape => shape.hue("fill")) == List.filled(7, Hue.orange)

  bars = shapes.filter(shape => is_bar(shape))
  expect hues_of_bar(bars, fixtures.date("2027-01-05")) == [:orange, :other]
  expect hues_of_bar(bars, fixtures.date("2027-01-30")) == [:other, :blue]
}

test "a cool streak's shading is blue" {
  file = steady_file("60", "55,55,55,55,55,55,55,60,60")
  shapes = seen(Almanac.of(station_file.parse(file, :us), :us))
  shading = shapes.filter(shape => shape.kind() == "streak")
  expect shading.map(shape => shape.hue("fill")) == List.filled(7, Hue.blue)
}

test "in any year, what's warm is orange and what's cold is blue" (seed: Int) {
  set_time_limit(120s)
  almanac = drawn_almanac(seed)
  shapes = seen(almanac)
  for parts in callouts_in(shapes) {
    is_cold =
      ["Coldest", "cool", "cold high", "record low"].any(words => parts[3].words.contains(words))
    expect hues_of_callout(parts) == List.filled(3, if is_cold { Hue.blue } else { Hue.orange })
  }

  bars = shapes.filter(shape => is_bar(shape))
  for date in almanac.dates() {
    day = almanac.station.on(date)
    readings = [day.high, day.low].filter_map(reading => reading)
    normal_high = almanac.normals.at(:high, slot_of(date)).mean
    normal_low = almanac.normals.at(:low, slot_of(date)).mean
    hues = hues_of_bar(bars, date)
    expect hues.has(:orange) == readings.any(reading => reading > normal_high)
    expect hues.has(:blue) == readings.any(reading => reading < normal_low)
  }
}

test "each swatch has the color of what it names, and no two are the same" {
  shapes = seen(streak_and_cold_night())
  var fills = Set.of([shapes[0].style.get("fill")])
  names: List<(Text, Text)> = [
    ("2027", "bar"),
    ("Normal", "normal-range"),
    ("Records", "record-range"),
  ]
  for (name, kind) in names {
    key = shapes.first_where(shape => shape.kind() == "key" and shape.words.starts_with(name))
      else panic("the legend names {name}")
    beside = Rect { ..key.area(), left: key.area().left - 15, right: key.area().left }
    swatch = shapes.last_where(shape => overlap(shape.area(), beside)) else panic("there's a sky")
    named = shapes.first_where(
      shape => shape.kind() == kind and shape.area().top >= temperature_panel.top
    ) else panic("the chart has a {kind}")
    expect swatch.style == named.style
    fills.add(swatch.style.get("fill"))
  }

  // None is the sky's color either.
  expect fills.size == 4
}

// Every callout's ring and leader has to be clear of every text, by the real widths of its letters.
fn check_labels_are_clear(shapes: [Shape]) {
  texts = shapes.filter(shape => shape.tag.name == "text").map(shape => shape.area())
  for shape in shapes {
    if is_ring(shape) { expect texts.all(area => not overlap(area, shape.area())) }
    if shape.kind() != "leader" { continue }

    // A path that bends would be filled in black.
    expect shape.segments().size == 1 or shape.style.get("fill") == "none"
    for segment in shape.segments() { expect texts.all(area => not segment.meets(area.grown(2))) }
  }
}

test "a rain card is green, and its ring is on its date in the rain panel" {
  shapes = seen(mild_almanac([("2024-07-16", rainy(2))]))
  [parts] = callouts_in(shapes) else panic("a storm gets one card")
  expect parts[3].words == "All-time rain record broken"
  expect hues_of_callout(parts) == List.filled(3, Hue.green)
  column = shapes.filter(shape => shape.kind() == "rain")[197]
  expect parts[1].attribute("cx") == column.attribute("x") + 2
  expect parts[1].attribute("cy") == column.attribute("y")
  expect parts[0].style.get("stroke") == shapes[0].style.get("fill")

  // The rain doesn't hide the ring.
  expect shapes.find_last_where(shape => shape.kind() == "rain") is some(last)
    and shapes[..last].all(shape => not is_ring(shape))
  check_callouts_hide_little(shapes)
}

test "a ring at the top of the rain panel crosses no label, and nor does its dotted line" {
  day = each("01-01", "02-15", "02-29", "07-01", "07-16", "12-31")
  check_labels_are_clear(seen(mild_almanac([("2024-{day}", rainy(40))])))
}

test "a dotted line finds a way around labels that leave no gaps" {
  rain: Rain = each(4, 79)
  gaps = List.filled_by(12, index => ("2024-{(index + 1).zero_pad(2)}-09", rainy(none)))
  shapes = seen(
    mild_almanac(days("2024-01-01", "2024-12-31", rainy(rain)) + gaps + [("2024-06-15", rainy(80))])
  )
  expect callouts_in(shapes).size == 1
  check_labels_are_clear(shapes)
}

test "two storms in one week have dotted lines of their own" {
  dry = days("2024-07-11", "2024-07-12", rainy(0))
  shapes = seen(mild_almanac(dry + [("2024-07-10", rainy(2)), ("2024-07-13", rainy(1))]))
  [first, second] = shapes
      .filter(shape => shape.kind() == "leader")
      .map(shape => shape.segments()[2])
    else panic("each storm gets a card")
  expect (first.from.x - second.from.x).abs() >= 12
}

test "a dry spell's card is tan, and this year's days of it are shaded behind the rain" {
  shapes = seen(mild_almanac(days("2023-12-20", "2024-02-10", rainy(0))))
  [parts] = callouts_in(shapes) else panic("a dry spell gets one card")
  expect parts[3].words == "53 dry days in a row"
  expect hues_of_callout(parts) == List.filled(3, Hue.tan)

  columns = shapes.filter(shape => shape.kind() == "rain").map(shape => shape.area())
  [band] = shapes.filter(shape => shape.kind() == "drought") else panic("it has one band")
  expect band.hue("fill") == :tan and not band.is_opaque()
  expect (band.area().left, band.area().right) == (columns[0].left, columns[40].right)
  expect columns.all(column => band.area().top < column.top)
  expect parts[1].attribute("cx") == columns[40].left + 2
  expect shapes.find_where(shape => shape.kind() == "rain") is some(first)
    and shapes[first..].all(shape => shape.kind() != "drought")
  check_callouts_hide_little(shapes)
  check_labels_are_clear(shapes)
}

test "in any rainy year, callouts cross no label and hide no bar, and cards hold their words" (
  seed: Int,
) {
  set_time_limit(120s)
  shapes = seen(fixtures.drawn_rainy_almanac(seed))
  check_labels_are_clear(shapes)
  check_callouts_hide_little(shapes)
  check_only_rings_cover_bars(shapes)
}

test "rain that starts in a later year than the records is owned up to, in the clear" (seed: Int) {
  set_time_limit(120s)
  full = fixtures.drawn_rainy_almanac(seed)
  first_year = 2017 + seed.floor_mod(9)
  rows = Map.of(fixtures.date("2017-01-01").through(full.through), date => {
    day = full.station.on(date)
    (date, Day { ..day, rain: if date.year < first_year { none } else { day.rain } })
  })

  shapes = seen(Almanac { ..full, station: Station.of(rows) })
  notes = shapes.filter(shape => shape.words.starts_with("Rain readings"))
  is_late = first_year > 2017 and rows.any((_, day) => day.rain is not none)
  expect notes.size == (if is_late { 1 } else { 0 })
  for note in notes {
    expect note.words == "Rain readings from {first_year}" and page.holds(note.area())
    expect shapes.filter(shape => overlap(shape.area(), note.area())).map(shape => shape.tag)
      == [shapes[0].tag, note.tag]
  }
}
