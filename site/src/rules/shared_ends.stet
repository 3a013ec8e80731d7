// The stretches that are the same at the front and at the back of two pastings of the proofs,
// whatever pages they're on.
import ./pasted_proofs
import ./proofs { Proofs }
import ./prose { Prose }
import ./span { Span }

pub type SharedEnds { same_front: Span, same_back: Span, growth: Int, paragraphs: List<Span> }

// The two spans have the same words, and the second is within one paragraph.
pub spec fn is_same_phrase(before: Prose, was: Span, after: Prose, now: Span) -> Bool {
  if was.to > before.tokens.size or now.to > after.tokens.size { return false }
  before.tokens[was.from..was.to] == after.tokens[now.from..now.to]
    and after.paragraphs.any(paragraph => paragraph.covers(now))
}

// The texts are the same up to a line's end at or after the phrase, and it's still within one
// paragraph.
pub spec fn is_before_changes(span: Span, before: Proofs, after: Proofs) -> Bool {
  after.prose.paragraphs.any(paragraph => paragraph.covers(span))
    and any count in span.to..=before.prose.tokens.size { share_first_lines(before, after, count) }
}

// The texts have parted by a line's start at or before the phrase and are the same from there on,
// and it's still within one paragraph.
pub spec fn is_after_changes(span: Span, before: Proofs, after: Proofs) -> Bool {
  was = before.prose.tokens.size
  growth = Int(after.prose.tokens.size) - was
  (from, to) = (span.from + growth, span.to + growth)
  span.to <= was
    and after.prose.paragraphs.any(paragraph => paragraph.from <= from and to <= paragraph.to)
    and any count in was - span.from..=was { share_last_lines(before, after, count) }
}

spec fn share_first_lines(a: Proofs, b: Proofs, count: Int) -> Bool {
  begin_alike(a.prose, b.prose, count) and count >= 0 and a.breaks_at(count) and b.breaks_at(count)
}

spec fn share_last_lines(a: Proofs, b: Proofs, count: Int) -> Bool {
  (in_a, in_b) = (a.prose.tokens.size - count, b.prose.tokens.size - count)
  end_alike(a.prose, b.prose, count)
    and not begin_alike(a.prose, b.prose, min(in_a, in_b) + 1)
    and count >= 0
    and a.breaks_at(in_a)
    and b.breaks_at(in_b)
}

spec fn begin_alike(a: Prose, b: Prose, count: Int) -> Bool {
  count <= min(a.tokens.size, b.tokens.size)
    and every at in 0..count { a.tokens[at] == b.tokens[at] }
}

spec fn end_alike(a: Prose, b: Prose, count: Int) -> Bool {
  count <= min(a.tokens.size, b.tokens.size) and every at in a.tokens.size - count..a.tokens.size {
    a.tokens[at] == b.tokens[at + b.tokens.size - a.tokens.size]
  }
}

// Its two stretches are the same in both texts, and don't meet.
pub spec fn SharedEnds.is_between(self, before: Prose, after: Prose) -> Bool {
  (was, now) = (before.tokens.size, after.tokens.size)
  (front, back) = (@same_front.size(), @same_back.size())
  @same_front.from == 0
    and @same_back.to == was
    and was + @growth == now
    and @paragraphs == after.paragraphs
    and begin_alike(before, after, front)
    and end_alike(before, after, back)
    and front + back <= min(was, now)
}

pub fn SharedEnds.between(before: Proofs, after: Proofs) -> SharedEnds {
  claim result.is_between(before.prose, after.prose)
  claim every count: Int {
    if share_first_lines(before, after, count) { count <= result.same_front.size() }
  }

  claim every count: Int {
    if share_last_lines(before, after, count) { count <= result.same_back.size() }
  }

  (was, now) = (before.prose.tokens.size, after.prose.tokens.size)
  (front, back) = trusted_ends(before, after)
  SharedEnds {
    same_front: Span { from: 0, to: front },
    same_back: Span { from: was - back, to: was },
    growth: Int(now) - was,
    paragraphs: after.prose.paragraphs,
  }
}

// Different lines often begin or end with the same words. So part of a line is only trusted if
// that line is all that was mended.
fn trusted_ends(before: Proofs, after: Proofs) -> (Int, Int) {
  (was, now) = (before.prose.tokens.size, after.prose.tokens.size)
  (front, back) = shared_ends(before.prose, after.prose)

  var top = front
  while top > 0 and not (before.breaks_at(top) and after.breaks_at(top)) { top -= 1 }
  if top + back >= min(was, now) { return (top, min(was, now) - top) }

  rest = min(back, min(was, now) - front)
  is_one_line = before.page_at(top) == after.page_at(top)
    and before.line_at(top) == before.line_at(was - rest - 1)
    and after.line_at(top) == after.line_at(now - rest - 1)
  if is_one_line { return (front, rest) }

  var foot = back
  while foot > 0 and not (before.breaks_at(was - foot) and after.breaks_at(now - foot)) {
    foot -= 1
  }

  (top, foot)
}

// How many tokens are the same at the front, and at the back. The two may overlap.
fn shared_ends(before: Prose, after: Prose) -> (Int, Int) {
  (was, now) = (before.tokens.size, after.tokens.size)
  var front = 0, back = 0
  while front < min(was, now) and before.tokens[front] == after.tokens[front] { front += 1 }
  while back < min(was, now) and before.tokens[was - back - 1] == after.tokens[now - back - 1] {
    back += 1
  }

  (front, back)
}

// It's none if the phrase may have changed, or is no longer within one paragraph.
pub fn SharedEnds.moved(self, span: Span) -> Span? {
  shift = if @same_front.covers(span) {
    0
  } else if @same_back.covers(span) {
    @growth
  } else {
    return none
  }

  moved = Span { from: span.from + shift, to: span.to + shift }
  if @paragraphs.any(paragraph => paragraph.covers(moved)) { moved } else { none }
}

// Phrases that overlap move together, so their merge still fits. Others never come to overlap.
pub proof fn keeps_overlaps(before: Proofs, after: Proofs, a: Span, b: Span) {
  spec ends = SharedEnds.between(before, after)
  claim if ends.moved(a) is some(new_a) and ends.moved(b) is some(new_b) {
    if a.overlaps(b) {
      new_a.from + b.from == new_b.from + a.from
    } else {
      not new_a.overlaps(new_b)
    }
  }
}

type Word = wave | tide | sea

test "a phrase that's carried over has the same words" (before: List<Word>, after: List<Word>) {
  if before.is_empty() or after.is_empty() { return }  // Proofs with no words are refused.
  was = pasted_proofs.parse("[1]\n" + before.map(word => word.name).join(" "))
  now = pasted_proofs.parse("[1]\n" + after.map(word => word.name).join(" "))
  for to in 2..=before.size {
    span = Span { from: to - 2, to }
    if SharedEnds.between(was, now).moved(span) is some(moved) {
      expect now.prose.quote(moved) == was.prose.quote(span)
    }

    expect SharedEnds.between(was, was).moved(span) == span
  }
}
