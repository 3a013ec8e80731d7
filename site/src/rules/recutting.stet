// Where the words of the proofs have gone, when the same text is cut into other pages. A phrase is
// known by its place in what she pasted, so it can't be taken for another that reads alike.
import ./cut_proofs { CutProofs }
import ./places { Extent, Place, is_found_again, is_phrase }
import ./proofs { lines_descend, spans_rise }
import ./span { Span }

pub data Recut { before: CutProofs, after: CutProofs }

// The pasted lines that a phrase is on, and where it begins on the first and ends on the last.
data Words { lines: List<Size>, first_column: Int, last_column: Int }

fn Words.of(cut: CutProofs, span: Span) -> Words {
  (top, foot) = (cut.proofs.line_at(span.from), cut.proofs.last_line_of(span))
  extent = Extent.of(cut.proofs.value, span)
  Words {
    lines: cut.sources[top..foot + 1],
    first_column: extent.first.column,
    last_column: extent.last.column,
  }
}

// It's none if one of its lines is set aside, or another has come between them.
fn Words.extent_in(self, cut: CutProofs) -> Extent? {
  top = cut.line_from(@lines[0])
  if not cut.sources[top..].starts_with(@lines) { return none }
  (first, last) = (cut.proofs.lines[top], cut.proofs.lines[top + @lines.size - 1])
  Extent {
    first: Place { page: first.page, line: first.number, column: @first_column },
    last: Place { page: last.page, line: last.number, column: @last_column },
  }
}

// `now` is the very words that `was` had of the pasted text, together in one paragraph.
pub spec fn Recut.has_own_words(self, was: Span, now: Span) -> Bool {
  is_phrase(@before.proofs.value, was)
    and is_phrase(@after.proofs.value, now)
    and Words.of(@before, was) == Words.of(@after, now)
    and @before.proofs.prose.quote(was) == @after.proofs.prose.quote(now)
    and @after.proofs.prose.paragraphs.any(paragraph => paragraph.covers(now))
}

pub fn Recut.moved(self, span: Span) -> Span? {
  claim if result is some(now) { @has_own_words(span, now) }
  claim every now: Span {
    if @has_own_words(span, now) { result == now }
  }

  if span.is_empty() or span.to > @before.proofs.prose.tokens.size { return none }
  prove every other: Span {
    if is_phrase(@after.proofs.value, other) {
      Words.of(@after, other).extent_in(@after) == Extent.of(@after.proofs.value, other)
        and Extent.of(@after.proofs.value, other).span_in(@after.proofs.value) == other
    }
  } by {
    if is_phrase(@after.proofs.value, other) { is_traced(@after, other) }
  }

  (was, now) = (@before.proofs, @after.proofs)
  same = try (try Words.of(@before, span).extent_in(@after)).span_in(now.value)
  proof is_read_back(@after, Words.of(@before, span), same)
  is_together = now.prose.paragraph_around(same.from).covers(same)
  if is_together and now.prose.quote(same) == was.prose.quote(span) { same } else { none }
}

// The lines of the new proofs that have to be left unmended, for this phrase to keep its words.
pub fn Recut.lines_in_the_way(self, span: Span) -> List<Size> {
  extent = Words.of(@before, span).extent_in(@after) else return []
  extent.lines_cutting_words(@after.proofs.value)
}

// A phrase's words lead back to it.
proof fn is_traced(cut: CutProofs, span: Span) {
  require is_phrase(cut.proofs.value, span)
  claim Words.of(cut, span).extent_in(cut) == Extent.of(cut.proofs.value, span)
  claim Extent.of(cut.proofs.value, span).span_in(cut.proofs.value) == span

  is_found_again(cut.proofs.value, span)
  spans_rise(cut.proofs.lines)
}

// And they lead to no other phrase.
proof fn is_read_back(cut: CutProofs, words: Words, span: Span) {
  require is_phrase(cut.proofs.value, span)
  require words.extent_in(cut) == Extent.of(cut.proofs.value, span)
  claim Words.of(cut, span) == words

  lines_descend(cut.proofs.lines)
}

spec fn Words.first(self) -> (Int, Int) { (@lines[0], @first_column) }
spec fn Words.last(self) -> (Int, Int) { (@lines[@lines.size - 1], @last_column) }

// Phrases are in the same order in the pasted text as in the proofs.
proof fn follows_the_pasting(cut: CutProofs, a: Span, b: Span) {
  require is_phrase(cut.proofs.value, a) and is_phrase(cut.proofs.value, b)
  claim Words.of(cut, a).lines.size >= 1 and Words.of(cut, b).lines.size >= 1
  claim (a.from < b.from) == (Words.of(cut, a).first() < Words.of(cut, b).first())
  claim (a.to <= b.from) == (Words.of(cut, a).last() < Words.of(cut, b).first())

  spans_rise(cut.proofs.lines)
  (top, foot, other) =
    (cut.proofs.line_at(a.from), cut.proofs.last_line_of(a), cut.proofs.line_at(b.from))
  prove if a.to <= b.from { foot <= other } else { other <= foot }
}

// Phrases that overlap still do, in the same order, so their merge stands. Others never come to.
pub proof fn keeps_overlaps(recut: Recut, a: Span, new_a: Span, b: Span, new_b: Span) {
  require recut.has_own_words(a, new_a) and recut.has_own_words(b, new_b)
  claim a.overlaps(b) == new_a.overlaps(new_b)
  claim (a.from < b.from) == (new_a.from < new_b.from)

  follows_the_pasting(recut.before, a, b)
  follows_the_pasting(recut.before, b, a)
  follows_the_pasting(recut.after, new_a, new_b)
  follows_the_pasting(recut.after, new_b, new_a)
}
