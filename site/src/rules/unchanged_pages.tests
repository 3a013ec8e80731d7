// Pastes drawn books again, with any of their pages mended, added or left out.
import ./changeover { Changeover }
import ./ledger { Echo }
import ./proofs { Reference }
import ./sheet { Instruction, instructions }
import ./span { Span }
import ./swap { Swap }
import ./texts { Texts, Work }

// With so few lines, pages often read alike. Whether "day-" and "break" are taken for one word
// depends on the other pages.
table Words | text: Str {
  head      | "day"
  tail      | "break"
  whole     | "daybreak"
  broken    | "break day-"
  half      | "day-"
  dashed    | "break—"
}

type Fate = same | indented | split | mended | added | removed
data Page { fate: Fate, top: Words, foot: Words }

// A new paragraph changes none of a page's lines.
fn Page.is_unchanged(self) -> Bool { @fate is :same | :indented | :split }

fn texts_of(pages: [Page], is_new: Bool) -> Texts {
  var proofs = ""
  for number, page in pages {
    if page.fate == (if is_new { Fate.removed } else { Fate.added }) { continue }
    (top, foot) = (page.top.text, page.foot.text)
    proofs.add(match page.fate {
      :indented if is_new => "[{number}]\n  {top}\n{foot}\n"
      :split if is_new => "[{number}]\n{top}\n\n{foot}\n"
      :mended if is_new => "[{number}]\n{top}\nat {foot}\n"
      else => "[{number}]\n{top}\n{foot}\n"
    })
  }

  Texts { original: "Uno.", proofs }
}

// The lines that a phrase has on unchanged pages.
fn unchanged_lines(pages: [Page], cited: Reference) -> List<(Int, Int)> {
  List.filled_by(pages.size * 2, index => (Int(index) / 2, Int(index) % 2 + 1)).filter(line => {
    is_cited = (cited.page, cited.line) <= line and line <= (cited.last_page, cited.last_line)
    is_cited and pages[line.0].is_unchanged()
  })
}

// It's wholly on unchanged pages, and no page or paragraph now begins inside it.
fn must_stay(pages: [Page], cited: Reference) -> Bool {
  pages[cited.page..cited.last_page + 1].all(page => page.is_unchanged())
    and unchanged_lines(pages, cited)[1..].all(
      ((page, line)) => pages[page].fate != (if line == 1 { Fate.indented } else { Fate.split })
    )
}

type Length = Size where 1 <= it <= 5

test "what's on an unchanged page stays at its lines, and nothing moves onto one or off it" (
  pages: [Page; 5],
  phrases: [(u8, Length); 12],
) {
  was = texts_of(pages, false)
  var now = texts_of(pages, true)
  if was.proofs.is_empty() or now.proofs.is_empty() { return }  // Proofs with no words are refused.
  before = was.edition()
  size = before.proofs.prose.tokens.size
  var work = Work {}
  for (start, length) in phrases {
    work.ledger.add(Span { from: start % size, to: min(size, start % size + length) }, :change, "")
  }

  after = now.edition_after(before, work.ledger)
  expect now.edition() == after  // This is how they're read after a reload.
  carried = work.carried(Changeover(before, after)).ledger
  for mark in work.ledger.marks {
    (cited, kept) = (before.proofs.reference(mark.span), carried.mark(mark.id)?.span)
    if must_stay(pages, cited) {
      expect kept.map(span => after.proofs.reference(span)) == cited
      expect kept.map(span => after.proofs.prose.quote(span))
        == before.proofs.prose.quote(mark.span)
    } else if kept is some(span) {
      expect unchanged_lines(pages, after.proofs.reference(span)) == unchanged_lines(pages, cited)
    }
  }
}

test "any part of a broken compound stays, though the new proofs would make one word of it" {
  before = Texts { original: "Uno.", proofs: "[1]\nday-\nbreak\n[2]\nday break" }.edition()
  (from, to) = each((0, 1), (0, 2), (0, 3), (1, 2), (1, 3), (2, 3))
  var work = Work {}, now = Texts { original: "Uno.", proofs: "[1]\nday-\nbreak" }
  work.ledger.add(Span { from, to }, :query, "Why?")
  after = now.edition_after(before, work.ledger)
  expect work.carried(Changeover(before, after)).ledger.marks
      .map(mark => after.proofs.prose.quote(mark.span))
    == [before.proofs.prose.quote(Span { from, to })]
}

test "between two changed pages, an echo keeps its run and a merge stands" {
  texts = Texts { original: "Una ola, otra ola.", proofs: "[1]\nsixx\n[2]\ncold surf\n[3]\nlastt" }
  var work = Work {}
  run = work.ledger.start_run(Span.at(1), "ola", Swap { was: "surf", now: "wave" })
  work.ledger.add(Span { from: 1, to: 3 }, :change, "icy surf")
  work.ledger.decide(Echo { run, passage: 4 }, Span.at(2), :change, "wave")
  work.ledger.merge(work.ledger.marks.map(mark => mark.id), "icy wave")

  after = Texts { ..texts, proofs: "[1]\nat six\n[2]\ncold surf\n[3]\nlast" }.edition()
  var ledger = work.carried(Changeover(texts.edition(), after)).ledger
  span = Span { from: 2, to: 4 }
  expect instructions(ledger) == some([Instruction { span, wording: "icy wave" }])
  ledger.undo_run(run)
  expect instructions(ledger) == some([Instruction { span, wording: "icy surf" }])
}
