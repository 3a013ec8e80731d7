// Where the words of the proofs have gone, when they're pasted again with a slip mended or a
// chapter added. Those on unchanged pages stay put, and the rest go by the ends that the texts share.
import ./places { Extent }
import ./proofs { Proofs }
import ./shared_ends { SharedEnds }
import ./span { Span }

// Each page that's in either pasting is `unchanged` or `changed`.
pub type Revision {
  before: Frozen<Proofs>,
  after: Frozen<Proofs>,
  unchanged: List<Int>,
  changed: List<Int>,
  ends: SharedEnds,
}

pub fn Revision.between(before: Frozen<Proofs>, after: Frozen<Proofs>) -> Revision {
  pages = Set.of(before.lines.map(line => line.page) + after.lines.map(line => line.page)).keys()
  Revision {
    before,
    after,
    unchanged: pages.filter(page => before.text_on(page) == after.text_on(page)),
    changed: pages.filter(page => before.text_on(page) != after.text_on(page)),
    ends: SharedEnds.between(before.value, after.value),
  }
}

// It's none if the phrase may have changed, or is no longer within one paragraph.
pub fn Revision.moved(self, span: Span) -> Span? {
  if span.is_empty() or span.to > @before.prose.tokens.size { return none }
  was = Extent.of(@before.value, span)
  if @is_unchanged(was) and was.span_in(@after.value) is some(same) {
    is_together = @after.prose.paragraph_around(same.from).covers(same)
    if is_together and @after.prose.quote(same) == @before.prose.quote(span) { return same }
  }

  moved = try @ends.moved(span)
  now = Extent.of(@after.value, moved)
  if @unchanged.all(page => was.agrees_on(now, page)) { moved } else { none }
}

// The lines of the new proofs that have to be left unmended, for this phrase to stay where it is.
pub fn Revision.lines_in_the_way(self, span: Span) -> List<Size> {
  was = Extent.of(@before.value, span)
  if @is_unchanged(was) { was.lines_cutting_words(@after.value) } else { [] }
}

// A page that's added in the middle of a phrase changes it too.
fn Revision.is_unchanged(self, extent: Extent) -> Bool {
  not @changed.any(page => extent.touches(page))
}
