// Sets a paragraph with every kind of line end, and compares what's quoted with what was set.
import ./finding
import ./pasted_proofs
import ./printing { Row }
import ./span { Span }

// Some pairs of these make another, so a hyphen may be guessed to be either the typesetter's or
// hers.
table Word | text: Str {
  head     | "day"
  tail     | "break"
  whole    | "daybreak"
  name     | "Émile"
  quoted   | "“no”"
}

table Ending | pasted: Str | seen: Str  | is_hyphen: Bool {
  bare       | ""          | ""         | false
  comma      | ","         | ","        | false
  hyphen     | "-"         | "-"        | true
  typeset    | "\u{2010}"  | "\u{2010}" | true
  soft       | "\u{ad}"    | "-"        | true
  en_dash    | "–"         | "–"        | false
  em_dash    | "—"         | "—"        | false
  long_dash  | "\u{2015}"  | "\u{2015}" | false
  doubled    | "--"        | "--"       | false
  open_dash  | " —"        | " —"       | false
  minus      | " -"        | " -"       | false
}

type Gap = space | new_line | new_page
data Step { ending: Ending, gap: Gap, word: Word, is_hyphen_typed: Bool }

// The proofs to paste, what they read, and a search for all of them.
fn typeset(steps: [Step]) -> (Text, Text, Text) {
  var pasted = "[0]\nday", reads = "day", search = "day"
  for index, step in steps {
    (ending, word) = (step.ending, step.word.text)
    is_break = step.gap != :space and ending is not :bare | :comma | :open_dash | :minus
    pasted.add(match step.gap {
      :space => "{ending.seen} {word}"
      :new_line => "{ending.pasted} \n{word}"
      :new_page => "{ending.pasted}\n\n[{index + 1}]\n{word}"
    })

    reads.add("{ending.seen}{if is_break { "|" } else { " " }}{word}")
    if not is_break or not ending.is_hyphen or step.is_hyphen_typed { search.add(ending.seen) }
    search.add(if is_break { word } else { " {word}" })
  }

  (pasted, reads, search)
}

test "a phrase reads as it was set, with a bar at each closed-up break inside it" (
  steps: [Step; 6],
) {
  (pasted, reads, _) = typeset(steps)
  proofs = pasted_proofs.parse(pasted)
  expect Row.of(proofs, 1, proofs.prose.whole(), "").reads == reads
  for to in 1..=proofs.prose.tokens.size {
    for from in 0..to {
      part = Row.of(proofs, 1, Span { from, to }, "").reads
      expect reads.contains(part) and not part.starts_with("|") and not part.ends_with("|")
    }
  }
}

test "a phrase is found with or without each hyphen that ends a line" (steps: [Step; 6]) {
  (pasted, _, search) = typeset(steps)
  text = pasted_proofs.parse(pasted).prose
  expect finding.phrases(text, search, text.whole()) == [text.whole()]
  expect finding.phrases(text, "{search}x", text.whole()).is_empty()
}
