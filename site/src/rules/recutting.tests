import ./changeover { Changeover }
import ./cuts { Cuts, Start, Step }
import ./cutting { Cutting }
import ./helpers { span_of }
import ./ledger { Echo }
import ./pdf_cases { pdf }
import ./pdf_text { PdfText }
import ./printing { Printout }
import ./swap { Swap }
import ./texts { Edition, Texts, Work }
import ./tokens

fn texts_of(lines: Str, steps: List<Step> = []) -> Texts {
  Texts { original: "Una ola, otra ola.", proofs: pdf(lines), cuts: Cuts { steps } }
}

// The sheet once the work has been carried over to these texts.
fn sheet_after(work: Work, before: Edition, take texts: Texts) -> List<Text> {
  after = texts.edition_after(before, work.ledger)
  printout = Printout.of(after.proofs.value, work.carried(Changeover(before, after)).ledger)
  (printout?.plain_text("") else "").lines()
    .filter(line => line.starts_with("p. "))
    .map(it => "{it}")
}

test "an entry follows its own line, though another that reads the same takes its place" {
  lines = "No. / No. / 1 / Go. / 2"
  before = texts_of(lines, steps: [:set_aside([0])]).edition()
  var work = Work {}
  work.ledger.add(Span.at(0), :change, "Never")
  expect sheet_after(work, before, texts_of(lines)) == ["p. 1, line 2: “No” should read “Never”"]
  expect sheet_after(work, before, texts_of(lines, steps: [:set_aside([1])])) == []
}

test "an echo keeps its run, and a merge stands, when their page starts elsewhere" {
  lines = "the cold / surf fell / 1 / at last / 2"
  before = texts_of(lines).edition()
  var work = Work {}
  run = work.ledger.start_run(Span.at(1), "ola", Swap { was: "surf", now: "wave" })
  work.ledger.add(Span { from: 1, to: 3 }, :change, "icy surf")
  work.ledger.decide(Echo { run, passage: 4 }, Span.at(2), :change, "wave")
  work.ledger.merge(work.ledger.marks.map(mark => mark.id), "icy wave")

  repaired = texts_of(lines, steps: [:start(Start { page: 2, line: 1 })])
  expect sheet_after(work, before, repaired)
    == ["p. 1, line 1–p. 2, 1: “cold surf” should read “icy wave”"]
  expect work.carried(Changeover(before, repaired.edition())).ledger == work.ledger
}

test "half of a word keeps its entry when the head between the halves is set aside" {
  lines = "it was uncon- / 1 / SEA / vincing / 2"
  before = texts_of(lines).edition()
  (half, cited) = each(("uncon", "p. 1, line 1"), ("vincing", "p. 2, line 1"))
  var work = Work {}
  work.ledger.add(span_of(before.proofs.prose, half), :change, "x")
  expect sheet_after(work, before, texts_of(lines, steps: [:set_aside([2])]))
    == ["{cited}: “{half}” should read “x”"]
}

test "a phrase that a line is put back into is named before it goes" {
  lines = "the cold / 1 / surf / 2"
  (before, after) = (texts_of(lines).edition(), texts_of(lines, steps: [:put_back([1])]).edition())
  var work = Work {}
  work.ledger.add(Span { from: 1, to: 3 }, :change, "ice")
  expect work.losses(Changeover(before, after)) == [
    "1 entry whose words are set aside or no longer together will be removed.",
    "Page 1, line 1–p. 2, 1: “cold surf” should read “ice”",
  ]
}

// With so few lines, many read alike, and whether "day-" is mended depends on what's kept.
table Row  | text: Str {
  head     | "day"
  tail     | "break"
  whole    | "daybreak"
  broken   | "break day-"
  half     | "day-"
  dashed   | "break—"
  indented | "  day break"
  spaced   | "\nbreak"
  first    | "1"
  second   | "day 2"
}

type Repair = start(page: Bool, line: u8) | line(u8)

fn repaired(texts: Texts, repairs: [Repair]) -> Texts {
  text = PdfText.read(texts.proofs)
  var cuts = texts.cuts else Cuts {}
  for repair in repairs {
    // The last line is never set aside, so there's always one to read.
    count = text.lines.size - 1
    cuts.steps.push(match repair {
      :start(is_third, line) =>
        :start(Start { page: if is_third { 3 } else { 2 }, line: line % count })
      :line(line) => Cutting.of(text, cuts).switch_line(line % count)
    })
  }

  Texts { ..texts, cuts }
}

// For each token, the pasted line and the place on it of each word or mark that it's made of. This
// only counts letters, and knows nothing of columns.
fn pieces_of(texts: Texts, edition: Edition) -> List<List<(Size, Int)>> {
  text = PdfText.read(texts.proofs)
  var pasted = List<(Size, Int, Text)>()
  for line in Cutting.of(text, texts.cuts else Cuts {}).kept_lines() {
    for at, token in tokens.tokenize(text.lines[line].text) { pasted.push((line, at, token.text)) }
  }

  var found = List<List<(Size, Int)>>(), from = 0
  for token in edition.proofs.prose.tokens {
    to = from + if token.text == pasted[from].2 { 1 } else { 3 }
    found.push(pasted[from..to].map(piece => (piece.0, piece.1)))
    from = to
  }

  found
}

type Length = Size where 1 <= it <= 4

test "an entry stays on its own words, unless one is set aside or they're parted" (
  rows: [Row; 10],
  earlier: [Repair; 2],
  later: [Repair; 3],
  phrases: [(u8, Length); 8],
) {
  was = repaired(texts_of(rows.map(row => row.text).join("\n") + "\nend"), earlier)
  var now = repaired(was, later)
  before = was.edition()
  var work = Work {}
  for (start, length) in phrases {
    from = start % before.proofs.prose.tokens.size
    to = min(before.proofs.prose.paragraph_around(from).to, from + length)
    work.ledger.add(Span { from, to }, :change, "")
  }

  after = now.edition_after(before, work.ledger)
  expect now.edition() == after  // This is how they're read after a reload.
  (old_pieces, new_pieces) = (pieces_of(was, before), pieces_of(now, after))
  carried = work.carried(Changeover(before, after)).ledger
  for mark in work.ledger.marks {
    own = old_pieces[mark.span.from..mark.span.to].flat_map(it => copy it)
    is_together = after.proofs.prose.paragraphs.any(paragraph => {
      whole = new_pieces[paragraph.from..paragraph.to].flat_map(it => copy it)
      whole.find(own[0]) is some(at) and whole[at..].starts_with(own)
    })

    kept = carried.mark(mark.id)?.span
    expect (kept is not none) == is_together
    if kept is some(span) {
      expect new_pieces[span.from..span.to].flat_map(it => copy it) == own
    }
  }
}
