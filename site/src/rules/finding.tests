import ./helpers { span_of }

const passage = "A clamp held the lamp on the Café’s wall, “high” up.\nThe lamb slept."

fn found(letters: Str) -> List<Text> {
  text = Prose.parse(passage)
  phrases(text, letters, text.whole()).map(span => text.quote(span))
}

fn after_stretch(phrase: Str, stretch: Stretch) -> Text {
  text = Prose.parse(passage)
  text.quote(stretched(text, span_of(text, phrase), stretch))
}

expect Search.read(" 12  old  lan") == Search { page: 12, letters: "old lan" }
expect Search.read("12 1984") == Search { page: 12, letters: "1984" }
expect Search.read("lan") == Search { page: none, letters: "lan" }

test "a few letters find whole words, and those that begin with them come first" {
  expect found("lam") == ["lamp", "lamb", "clamp"]
  expect found("the la") == ["the lamp", "The lamb"]
  expect found("ld the l") == ["held the lamp"]
  expect found(",") == [","]
  expect found("").is_empty() and found("up. The").is_empty()
}

test "a plain keyboard finds accents and curly quotes" {
  expect found("cafe") == ["Café’s"]
  expect found("e's w") == ["Café’s wall"]
  expect found("\"hi") == ["“high"]
}

test "letters after a soft hyphen find the whole word" {
  text = Prose.parse("How un\u{ad}con\u{ad}vincing it was.")
  expect phrases(text, "con", text.whole()) == [Span { from: 1, to: 6 }]
}

test "a phrase grows and shrinks by words, within its paragraph" {
  expect after_stretch("on the", :take_next) == "on the Café’s"
  expect after_stretch("wall", :take_previous) == "Café’s wall"
  expect after_stretch("the Café’s", :drop_last) == "the"
  expect after_stretch("Café’s wall", :drop_first) == "wall"
  expect after_stretch("Café’s", each(Stretch.drop_first, Stretch.drop_last)) == "Café’s"
  expect after_stretch("up.", :take_next) == "up."
  expect after_stretch("A", :take_previous) == "A"
}

test "a phrase's context keeps its spacing" {
  text = Prose.parse(passage)
  expect context(text, span_of(text, "high"), reach: 2).before == "“"
  expect context(text, span_of(text, "wall"), reach: 1)
    == Context { before: "Café’s ", phrase: "wall", after: "," }
}
