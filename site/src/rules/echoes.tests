import ./tokens

test "a run stops where the original breaks the word at a line's end, or with soft hyphens" {
  original = Prose.parse(
    "Resaca.\n\nRe-\nsaca, re\u{ad}sa\u{ad}ca, resa\u{ad}\nca, anti-\nresaca, re-saca, re - saca, re-\nsacas-"
  )
  run = Run { id: 1, source: Span.at(0), forms: ["resaca"], was: "tide", now: "undertow" }
  expect other_appearances(run, original).map(span => original.quote(span))
    == ["Re- saca", "re\u{ad}sa\u{ad}ca", "resa\u{ad} ca", "resaca"]
}

test "a run stops at a broken phrase, at a ligature and at a word with a footnote's number" {
  (form, pasted) = each(
    ("la resaca", "la re- saca"),
    ("fin", "ﬁn"),
    ("resaca", "resaca12"),
    ("resaca", "re-\n\nsaca"),
  )
  original = Prose.parse("Uno, {pasted}.")
  run = Run { id: 1, source: Span.at(0), forms: [form], was: "tide", now: "undertow" }
  expect other_appearances(run, original).map(span => original.quote(span)) == [tokens.tidy(pasted)]
}

data Setting { has_ligature: Bool, is_broken: Bool, has_soft_hyphen: Bool, has_footnote: Bool }

fn Setting.of(self, head: Str, middle: Str, tail: Str) -> Text {
  var word = if @has_ligature { head.replace("fi", "ﬁ").replace("fl", "ﬂ") } else { "{head}" }
  word.add(if @is_broken { "-\n{middle}" } else { middle })
  word.add(if @has_soft_hyphen { "\u{ad}{tail}" } else { tail })
  if @has_footnote { "{word}12" } else { word }
}

test "how a word was set never hides it, or its phrase" (first: Setting, second: Setting) {
  (fiery, arrow) = (first.of("fie", "r", "a"), second.of("fle", "ch", "a"))
  original = Prose.parse("Uno.\n\nLa {fiery} {arrow}, las {fiery} {second.of("fle", "ch", "as")}.")
  for (form, set) in [("flecha", copy arrow), ("fiera flecha", "{fiery} {arrow}")] {
    run = Run { id: 1, source: Span.at(0), forms: [form], was: "dart", now: "arrow" }
    expect other_appearances(run, original).map(span => original.quote(span)) == [tokens.tidy(set)]
  }
}
