// The sizes are style.html's.
test "a card is as wide as its longest line, whichever that is" {
  long = "Highs averaged 12.5° below normal"
  (words, size) = each(
    (Words { headline: long, detail: "", context: "" }, 26),
    (Words { headline: "", detail: long, context: "" }, 20),
    (Words { headline: "", detail: "", context: long }, 20),
  )
  expect card_width(words) == text_width(long, size) + 2 * padding
}
