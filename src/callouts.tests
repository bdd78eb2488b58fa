import ./chart
import ./fixtures { mild_almanac }
import ./station { Day }
import ./viewer { shapes_of }

test "a card's words are set in the sizes that it's measured for" {
  almanac = mild_almanac([("2024-07-04", Day { high: 90, low: 40 })])
  shapes = shapes_of(chart.draw(almanac, "Title", remarks.find(almanac)[..1]).source)
  lines = shapes.filter(shape => shape.group is not none and shape.tag.name == "text")
  expect lines.map(line => line.font_size()) == [headline_size, detail_size, detail_size]
}

// The sizes are style.html's.
test "a card is as wide as its longest line, whichever that is" {
  long = "Highs averaged 12.5° below normal"
  (words, size) = each(
    (Words { headline: long, detail: "", context: "" }, 26),
    (Words { headline: "", detail: long, context: "" }, 20),
    (Words { headline: "", detail: "", context: long }, 20),
  )
  expect card_width(words) == text_width(long, size) + 2 * padding
}
