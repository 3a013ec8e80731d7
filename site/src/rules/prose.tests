fn paragraphs_of(pasted: Str) -> List<Text> {
  prose = Prose.parse(pasted)
  prose.paragraphs.map(span => prose.quote(span))
}

test "blank lines separate paragraphs, and without any each line is one" {
  expect paragraphs_of("\nUno\ndos.\r\n \r\n\r\nTres.\n") == ["Uno dos.", "Tres."]
  expect paragraphs_of("Uno\ndos.\nTres.\n\n") == ["Uno", "dos.", "Tres."]
  expect paragraphs_of(" \n").is_empty()
}

test "a blank line below a title doesn't make one paragraph of all the rest" {
  expect paragraphs_of("Uno\n\nLa ola.\nOtra ola.") == ["Uno", "La ola.", "Otra ola."]
}

type Paragraph = heading | speech | narration
type Layout = wrapped | spaced | line_each

test "the paragraphs are found in each usual layout" (kinds: List<Paragraph>, layout: Layout) {
  var pasted = "", expected = List<Text>()
  for kind in kinds {
    text = match kind {
      :heading => "Capítulo uno"
      :speech => "—¿Vienes?"
      :narration => "La ola avisa, pero\nla resaca no.\nLo decía del\nmar."
    }

    expected.push(tokens.tidy(text))
    pasted.add(match layout {
      :wrapped => "{text}\n\n"
      :spaced => "{tokens.tidy(text)}\n\n"
      :line_each => if kind == :heading { "\n{text}\n\n" } else { "{tokens.tidy(text)}\n" }
    })
  }

  // With no blank line at all, each line is a paragraph, and the pairing joins them up.
  if layout == :wrapped and kinds.size == 1 {
    expected = pasted.trim().lines().map(line => "{line}")
  }

  expect paragraphs_of(pasted) == expected
}

test "a word appears whatever its case, but not inside another or with another accent" {
  prose = Prose.parse("Sí, si la ola. Sola, ¡OLA! l’ola")
  expect prose.token_matches("ola", prose.whole()).map(span => span.from) == [4, 9, 13]
  expect prose.token_matches("sí", prose.whole()) == [Span.at(0)]
  expect prose.token_matches(" ", prose.whole()).is_empty()
}

test "a phrase doesn't run from one paragraph into the next" {
  prose = Prose.parse("la ola y la\n\nola")
  expect prose.token_matches("la ola", prose.whole()) == [Span { from: 0, to: 2 }]
}

test "a sentence keeps its quotation marks and its speaker" {
  prose = Prose.parse("He sat. “Who is it?” he asked. Nobody.")
  expect prose.quote(prose.sentence_around(5)) == "“Who is it?” he asked."
  expect prose.quote(prose.sentence_around(0)) == "He sat."
}
