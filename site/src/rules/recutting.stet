// Where the words of the proofs have gone, when the same text is cut into other pages. A phrase is
// known by its place in what she pasted, so it can't be taken for another that reads alike.
import ./cut_proofs { CutProofs }
import ./places { Extent, Place, is_phrase }
import ./span { Span }

pub data Recut { before: CutProofs, after: CutProofs }

// The pasted lines that a phrase is on, and where it begins on the first and ends on the last.
data Words { lines: List<Size>, first_column: Int, last_column: Int }

fn Words.of(cut: CutProofs, span: Span) -> Words {
  (top, foot) = (cut.proofs.line_at(span.from), cut.proofs.last_line_of(span))
  extent = Extent.of(cut.proofs.value, span)
  Words {
    lines: cut.sources[top..foot + 1],
    first_column: extent.first.column,
    last_column: extent.last.column,
  }
}

// It's none if one of its lines is set aside, or another has come between them.
fn Words.extent_in(self, cut: CutProofs) -> Extent? {
  top = cut.sources.partition_point(source => source < @lines[0])
  if not cut.sources[top..].starts_with(@lines) { return none }
  (first, last) = (cut.proofs.lines[top], cut.proofs.lines[top + @lines.size - 1])
  Extent {
    first: Place { page: first.page, line: first.number, column: @first_column },
    last: Place { page: last.page, line: last.number, column: @last_column },
  }
}

// `now` is the very words that `was` had of the pasted text, together in one paragraph.
pub spec fn Recut.has_own_words(self, was: Span, now: Span) -> Bool {
  is_phrase(@before.proofs.value, was)
    and is_phrase(@after.proofs.value, now)
    and Words.of(@before, was) == Words.of(@after, now)
    and @before.proofs.prose.quote(was) == @after.proofs.prose.quote(now)
    and @after.proofs.prose.paragraphs.any(paragraph => paragraph.covers(now))
}

pub fn Recut.moved(self, span: Span) -> Span? {
  claim every now: Span { (result == now) == @has_own_words(span, now) }

  if span.is_empty() or span.to > @before.proofs.prose.tokens.size { return none }
  (was, now) = (@before.proofs, @after.proofs)
  same = try (try Words.of(@before, span).extent_in(@after)).span_in(now.value)
  is_together = now.prose.paragraph_around(same.from).covers(same)
  if is_together and now.prose.quote(same) == was.prose.quote(span) { same } else { none }
}

// The lines of the new proofs that have to be left unmended, for this phrase to keep its words.
pub fn Recut.lines_in_the_way(self, span: Span) -> List<Size> {
  extent = Words.of(@before, span).extent_in(@after) else return []
  extent.lines_cutting_words(@after.proofs.value)
}
