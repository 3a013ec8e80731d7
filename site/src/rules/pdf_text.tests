fn has_twelve(line: Str) -> Bool { numbers_of(line).has(12) }

expect has_twelve(each("12", "— 12 —", "-12-", "[12]", "( 12 )", "<12>", "\u{a0}12\t"))
expect has_twelve(each("12 THE LAST FERRY", "AMALIA 12", "AMALIA—12", "- 12 - AMALIA"))
expect not has_twelve(each("at 12 sharp", "got to 12.", "12-year-old", "12th", "112", "—", "„12"))
expect numbers_of("3 CHAPTER 12") == [3, 12]

expect wording_of(each("2 THE LAST FERRY", " THE  LAST FERRY 130")) == "THE LAST FERRY"
expect wording_of("ferry.indd 2 08/01/2027 10:15 am") == "ferry.indd // : am"

test "a form feed ends a line, and only a line with nothing on it is blank" {
  text = PdfText.read("one\u{c}\u{c}  two\r\n \nsix\n\u{c}ten\u{c}\nred\u{c}")
  expect text.lines.map(line => (line.text, line.feeds, line.follows_blank)) == [
    ("one", 0, false),
    ("  two", 2, false),
    ("six", 2, true),
    ("ten", 3, false),
    ("red", 4, false),
  ]
  expect text.feeds == 5
}

test "reading loses nothing but spaces" (pasted: Text) {
  expect tidy(PdfText.read(pasted).lines.map(line => line.text).join(" "))
    == tidy(pasted.trim_prefix("\u{feff}"))
}
