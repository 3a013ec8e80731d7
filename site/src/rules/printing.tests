import ./helpers { span_of }
import ./pasted_proofs

type Break = new_line | new_page
type Piece = tide | wave | after(Break) | harbor_across(Break)

// A word, with the page and line on which it begins and those on which it ends.
data SetWord { text: Text, start: (Int, Int), end: (Int, Int) }

// Returns the proofs to paste, and their words.
fn typeset(pieces: [Piece]) -> (Text, List<SetWord>) {
  var pasted = "[9]\nsea", place = (9, 1)
  var words: List<SetWord> = [SetWord { text: "sea", start: place, end: place }]
  for piece in pieces {
    (gap, end) = match piece {
      :after(:new_line) | :harbor_across(:new_line) => ("\n", (place.0, place.1 + 1))
      :after(:new_page) | :harbor_across(:new_page) => ("\n\n[{place.0 + 2}]\n", (place.0 + 2, 1))
      else => ("", place)
    }

    (printed, text, start) = match piece {
      :tide => (" tide", "tide", place)
      :wave => (" wave", "wave", place)
      :after(_) => ("{gap}tide", "tide", end)
      :harbor_across(_) => (" har-{gap}bor", "har-|bor", place)
    }

    pasted.add(printed)
    words.push(SetWord { text, start, end })
    place = end
  }

  (pasted, words)
}

fn phrase_at(words: [SetWord], from: Size, length: Size) -> Text {
  words[from..min(words.size, from + length)].map(word => word.text).join(" ")
}

// How the sheet should cite a phrase, from where its words were set.
fn citation_of(words: [SetWord], span: Span) -> Text {
  ((page, line), (last_page, last_line)) = (words[span.from].start, words[span.to - 1].end)
  reads = phrase_at(words, span.from, span.size())
  var cited = "p. {page}, line {line}"
  if last_page != page {
    cited.add("–p. {last_page}, {last_line}")
  } else if last_line != line {
    cited.add("–{last_line}")
  }

  cited.add(": “{reads}”")
  alike = List
    .filled_by(words.size, from => from)
    .filter(
      from => words[from].start == (page, line) and phrase_at(words, from, span.size()) == reads
    )
  if alike.size > 1 {
    cited.add(" ({ordinal(alike.count(from => from <= span.from))} of {alike.size} on the line)")
  }

  cited
}

type Gap = Size where it <= 2
type Length = Size where 1 <= it <= 4

test "the sheet cites each phrase where it was set, whatever is corrected before it" (
  pieces: List<Piece>,
  phrases: List<(Gap, Length)>,
) {
  (pasted, words) = typeset(pieces)
  var spans = List<Span>()
  for (gap, length) in phrases {
    from = (spans.last()?.to else 0) + gap
    if from + length <= words.size { spans.push(Span { from, to: from + length }) }
  }

  var ledger = Ledger()
  for _, span in reverse spans {
    ledger.add(span, :query, "why {span.from}?")
    ledger.add(span, :change, "much longer {span.from}")
    ledger.add(span, :keep, "")
  }

  printout = Printout.of(pasted_proofs.parse(pasted), ledger) else panic("no changes overlap")
  changes = spans.map(span => "\n{citation_of(words, span)} should read “much longer {span.from}”")
  queries = spans.map(span => "\nQuery on {citation_of(words, span)}: why {span.from}?")
  has_break = changes.any(line => line.contains("har-|bor"))
  note = "\nA bar (|) marks the end of a line in the proofs, and isn’t to be set."
  counting = if changes.any(line => line.contains("on the line")) {
    "\n{Note.on_counting.text()}"
  } else {
    ""
  }

  expect printout.plain_text("Sea")
    == "Corrections to the proofs: Sea{if has_break { note } else { "" }}{counting}{(changes + queries).join("")}"
}

// A typesetter who does as the sheet says takes it for the word `counts_as`. If it `is_below`,
// that's on the second of its two lines.
table Setting | text: Str        | counts_as: Str | is_below: Bool {
  plain       | "fit"            | "fit"          | false
  capital     | "Fit"            | "fit"          | false
  capitals    | "FIT"            | "fit"          | false
  ligature    | "ﬁt"             | "fit"          | false
  soft_hyphen | "f\u{ad}it"      | "fit"          | false
  quoted      | "‘fit’"          | "fit"          | false
  owned       | "fit’s"          | "fit"          | false
  straight    | "FIT'S"          | "fit"          | false
  compound    | "well-fit"       | "fit"          | false
  broken      | "f-\nit"         | "fit"          | false
  first_half  | "fit-\nful"      | "fit"          | false
  second_half | "well-\nfit"     | "fit"          | true
  soft_half   | "mis\u{ad}\nfit" | "fit"          | true
  front       | "fit’ll"         | "fit’ll"       | false
  back        | "o’fit"          | "o’fit"        | false
  longer      | "fit’st"         | "fit’st"       | false
  inside      | "un\u{ad}fit"    | "un\u{ad}fit"  | false
  plural      | "fits"           | "fits"         | false
}

// She corrects each "fit" that can be told apart. Saved work may have one inside a longer word.
test "counting as the sheet says leads to the word that she corrected" (settings: List<Setting>) {
  var pasted = "[1]\nfit mis", lines = List<Int>(), line = 1
  for index, setting in settings {
    pasted.add(" n{index} {setting.text}")
    lines.push(if setting.is_below { line + 1 } else { line })
    if setting.text.has('\n') { line += 1 }
  }

  proofs = pasted_proofs.parse("{pasted} n{settings.size}")
  text = proofs.prose
  for index, setting in settings {
    place = Span { from: span_of(text, "n{index}").to, to: span_of(text, "n{index + 1}").from }
    span = text.readings("fit", place).first() else continue
    word = setting.counts_as
    alike = List
      .filled_by(settings.size, at => at)
      .filter(at => lines[at] == lines[index] and settings[at].counts_as == word)
    first = if lines[index] == 1 and word == "fit" { 1 } else { 0 }
    var notes = List<Text>()
    if word != "fit" { notes.push("in “{word}”") }
    if first + alike.size > 1 {
      notes.push(
        "{ordinal(first + alike.count(at => at <= index))} of {first + alike.size} on the line"
      )
    }

    expect Row.of(proofs, 1, span, "").which
      == if notes.is_empty() { "" } else { "({notes.join(", ")})" }
  }
}

test "a phrase is counted where it begins, and its digits count though a footnote's don't" {
  proofs = pasted_proofs.parse("[1]\nRoom101, Room102, the tide12, the tide and the\ntide can’t.")
  notes = [("Room102", 0), ("the tide", 0), ("the tide", 1), ("can’t", 0)].map(
    ((phrase, skip)) => Row.of(proofs, 1, span_of(proofs.prose, phrase, skip: skip), "").which
  )
  expect notes == ["", "(2nd of 3 on the line)", "(3rd of 3 on the line)", ""]
}
