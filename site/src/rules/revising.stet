// Where the words of the proofs have gone, when they're pasted again with a slip mended or a
// chapter added. Those on unchanged pages stay put, and the rest go by the ends that the texts
// share.
import ./places { Extent, follows_the_text, is_found_again, is_phrase }
import ./proofs { Proofs }
import ./shared_ends { SharedEnds, is_after_changes, is_before_changes, is_same_phrase }
import ./span { Span }

pub type Revision {
  pub readonly before: Frozen<Proofs>,
  pub readonly after: Frozen<Proofs>,
  unchanged: List<Int>,
  changed: List<Int>,
  ends: SharedEnds,
}
  claim @ends == SharedEnds.between(@before.value, @after.value)
  // Each page of either pasting is in one of the two lists.
  claim every page: Int {
    is_page = is_in_either(page, @before.value, @after.value)
    is_same = is_unchanged(page, @before.value, @after.value)
    @unchanged.has(page) == (is_page and is_same)
      and @changed.has(page) == (is_page and not is_same)
  }

pub fn Revision.between(before: Frozen<Proofs>, after: Frozen<Proofs>) -> Revision {
  claim identical(result.before, before) and identical(result.after, after)

  pages = Set.of(before.lines.map(line => line.page) + after.lines.map(line => line.page)).keys()
  Revision {
    before,
    after,
    unchanged: pages.filter(page => is_unchanged(page, before.value, after.value)),
    changed: pages.filter(page => not is_unchanged(page, before.value, after.value)),
    ends: SharedEnds.between(before.value, after.value),
  }
}

spec fn is_in_either(page: Int, before: Proofs, after: Proofs) -> Bool {
  before.lines.any(line => line.page == page) or after.lines.any(line => line.page == page)
}

fn is_unchanged(page: Int, before: Proofs, after: Proofs) -> Bool {
  before.text_on(page) == after.text_on(page)
}

// The phrase has the same words or is quoted the same, and is within one paragraph.
pub spec fn reads_the_same(before: Proofs, was: Span, after: Proofs, now: Span) -> Bool {
  is_same_phrase(before.prose, was, after.prose, now) or is_quoted_the_same(before, was, after, now)
}

spec fn is_quoted_the_same(before: Proofs, was: Span, after: Proofs, now: Span) -> Bool {
  is_phrase(before, was)
    and is_phrase(after, now)
    and before.prose.quote(was) == after.prose.quote(now)
    and after.prose.paragraphs.any(paragraph => paragraph.covers(now))
}

// Going from `was` to `now` takes a phrase neither onto an unchanged page, nor off one, nor along
// it.
pub spec fn respects_unchanged_pages(before: Proofs, was: Span, after: Proofs, now: Span) -> Bool {
  is_phrase(before, was) and is_phrase(after, now) and every page: Int {
    if is_in_either(page, before, after) and is_unchanged(page, before, after) {
      Extent.of(before, was).agrees_on(Extent.of(after, now), page)
    }
  }
}

// The phrase is wholly on unchanged pages, and `now` is the same words at the same place.
spec fn is_still_at(before: Proofs, was: Span, after: Proofs, now: Span) -> Bool {
  if not is_quoted_the_same(before, was, after, now) { return false }
  extent = Extent.of(before, was)
  extent == Extent.of(after, now) and every page: Int {
    if extent.touches(page) { is_unchanged(page, before, after) }
  }
}

// The phrase is before the first difference or after the last, and `now` is as far from that end.
spec fn is_beside_changes(before: Proofs, was: Span, after: Proofs, now: Span) -> Bool {
  growth = after.prose.tokens.size - before.prose.tokens.size
  is_shifted = now.from == was.from + growth and now.to == was.to + growth
  (is_before_changes(was, before, after) and now == was)
    or (is_after_changes(was, before, after) and is_shifted)
}

pub spec fn must_be_kept(before: Proofs, was: Span, after: Proofs, now: Span) -> Bool {
  opaque
  is_still_at(before, was, after, now)
    or (is_beside_changes(before, was, after, now)
      and respects_unchanged_pages(before, was, after, now))
}

// It's none if the phrase may have changed, or is no longer within one paragraph.
pub fn Revision.moved(self, span: Span) -> Span? {
  claim if result is some(now) {
    reads_the_same(@before.value, span, @after.value, now)
      and respects_unchanged_pages(@before.value, span, @after.value, now)
  }

  claim every now: Span {
    if must_be_kept(@before.value, span, @after.value, now) { result is not none }
  }

  if span.is_empty() or span.to > @before.prose.tokens.size { return none }
  @in_place(span) else @shifted(span)
}

fn Revision.in_place(self, span: Span) -> Span? {
  proved require is_phrase(@before.value, span)
  claim if result is some(now) {
    is_quoted_the_same(@before.value, span, @after.value, now)
      and Extent.of(@after.value, now) == Extent.of(@before.value, span)
      and @is_untouched(Extent.of(@before.value, span))
  }

  claim every now: Span {
    if is_still_at(@before.value, span, @after.value, now) { result == now }
  }

  prove every now: Span {
    if is_phrase(@after.value, now) { Extent.of(@after.value, now).span_in(@after.value) == now }
  } by {
    if is_phrase(@after.value, now) { is_found_again(@after.value, now) }
  }

  was = Extent.of(@before.value, span)
  prove every now: Span {
    if is_still_at(@before.value, span, @after.value, now) {
      @is_untouched(was) and was.span_in(@after.value) == now
    }
  }

  if not @is_untouched(was) { return none }
  same = try was.span_in(@after.value)
  is_together = @after.prose.paragraph_around(same.from).covers(same)
  if is_together and @after.prose.quote(same) == @before.prose.quote(span) { same } else { none }
}

fn Revision.shifted(self, span: Span) -> Span? {
  proved require is_phrase(@before.value, span)
  claim if result is some(now) {
    @ends.moved(span) == now
      and is_same_phrase(@before.prose, span, @after.prose, now)
      and respects_unchanged_pages(@before.value, span, @after.value, now)
  }

  claim every now: Span {
    if is_beside_changes(@before.value, span, @after.value, now)
        and respects_unchanged_pages(@before.value, span, @after.value, now) {
      result == now
    }
  }

  moved = try @ends.moved(span)
  (was, there) = (Extent.of(@before.value, span), Extent.of(@after.value, moved))
  if @unchanged.all(page => was.agrees_on(there, page)) { moved } else { none }
}

// The lines of the new proofs that have to be left unmended, for this phrase to stay where it is.
pub fn Revision.lines_in_the_way(self, span: Span) -> List<Size> {
  was = Extent.of(@before.value, span)
  if @is_untouched(was) { was.lines_cutting_words(@after.value) } else { [] }
}

// A page that's added in the middle of a phrase changes it too.
fn Revision.is_untouched(self, extent: Extent) -> Bool {
  not @changed.any(page => extent.touches(page))
}

// Phrases that overlap still do, in the same order, so their merge stands. Others never come to.
pub proof fn keeps_overlaps(revision: Revision, a: Span, b: Span) {
  claim if revision.moved(a) is some(new_a) and revision.moved(b) is some(new_b) {
    a.overlaps(b) == new_a.overlaps(new_b)
      and if a.overlaps(b) { (a.from < b.from) == (new_a.from < new_b.from) }
  }

  new_a = revision.moved(a) else return
  new_b = revision.moved(b) else return
  if revision.in_place(a) is not none {
    stays_beside(revision, a, new_a, b, new_b)
  } else if revision.in_place(b) is not none {
    stays_beside(revision, b, new_b, a, new_a)
  } else {
    shared_ends.keeps_overlaps(revision.before.value, revision.after.value, a, b)
  }
}

// `a` stays put on unchanged pages, and so does any part of `b` that's on them.
proof fn stays_beside(revision: Revision, a: Span, new_a: Span, b: Span, new_b: Span) {
  spec before = revision.before.value
  spec after = revision.after.value

  require is_phrase(before, a) and is_phrase(after, new_a)
  require Extent.of(before, a) == Extent.of(after, new_a)
  require revision.is_untouched(Extent.of(before, a))
  require respects_unchanged_pages(before, b, after, new_b)

  claim a.overlaps(b) == new_a.overlaps(new_b)
  claim if a.overlaps(b) {
    (a.from < b.from) == (new_a.from < new_b.from)
      and (b.from < a.from) == (new_b.from < new_a.from)
  }

  follows_the_text(before, a, b)
  follows_the_text(before, b, a)
  follows_the_text(after, new_a, new_b)
  follows_the_text(after, new_b, new_a)
  (fixed, was, now) = (Extent.of(before, a), Extent.of(before, b), Extent.of(after, new_b))
  prove is_in_either(fixed.first.page, before, after)
  prove is_in_either(was.first.page, before, after) and is_in_either(now.first.page, before, after)
  prove was.agrees_on(now, fixed.first.page)
}
