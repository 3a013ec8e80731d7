// Where the words of the proofs have gone, when they're pasted again with a slip mended or a
// chapter added. Only the stretches that are the same at the front and at the back are trusted.
import ./prose { Prose }
import ./span { Span }

pub type Revision { same_front: Span, same_back: Span, growth: Int, paragraphs: List<Span> }

// The two spans have the same words, and the second is within one paragraph.
pub spec fn is_same_phrase(before: Prose, was: Span, after: Prose, now: Span) -> Bool {
  if was.to > before.tokens.size or now.to > after.tokens.size { return false }
  before.tokens[was.from..was.to] == after.tokens[now.from..now.to]
    and after.paragraphs.any(paragraph => paragraph.covers(now))
}

// The phrase comes before the first difference, and is still within one paragraph.
pub spec fn is_before_changes(span: Span, before: Prose, after: Prose) -> Bool {
  begin_alike(before, after, span.to) and after.paragraphs.any(paragraph => paragraph.covers(span))
}

// The texts have parted by the phrase's first word and are the same from there on, and it's still
// within one paragraph.
pub spec fn is_after_changes(span: Span, before: Prose, after: Prose) -> Bool {
  growth = Int(after.tokens.size) - before.tokens.size
  (from, to) = (span.from + growth, span.to + growth)
  span.to <= before.tokens.size
    and not begin_alike(before, after, min(span.from, from) + 1)
    and end_alike(before, after, before.tokens.size - span.from)
    and after.paragraphs.any(paragraph => paragraph.from <= from and to <= paragraph.to)
}

spec fn begin_alike(a: Prose, b: Prose, count: Int) -> Bool {
  count <= min(a.tokens.size, b.tokens.size)
    and every at in 0..count { a.tokens[at] == b.tokens[at] }
}

spec fn end_alike(a: Prose, b: Prose, count: Int) -> Bool {
  count <= min(a.tokens.size, b.tokens.size) and every at in a.tokens.size - count..a.tokens.size {
    a.tokens[at] == b.tokens[at + b.tokens.size - a.tokens.size]
  }
}

// Its two stretches are the same in both texts, and as long as they can be without meeting.
pub spec fn Revision.is_between(self, before: Prose, after: Prose) -> Bool {
  (was, now) = (before.tokens.size, after.tokens.size)
  (front, back) = (@same_front.size(), @same_back.size())
  @same_front.from == 0
    and @same_back.to == was
    and was + @growth == now
    and @paragraphs == after.paragraphs
    and begin_alike(before, after, front)
    and not begin_alike(before, after, front + 1)
    and end_alike(before, after, back)
    and front + back <= min(was, now)
    and (front + back == min(was, now) or not end_alike(before, after, back + 1))
}

pub fn Revision.between(before: Prose, after: Prose) -> Revision {
  claim result.is_between(before, after)

  (was, now) = (before.tokens.size, after.tokens.size)
  var front = 0, back = 0
  while front < min(was, now) and before.tokens[front] == after.tokens[front] { front += 1 }
  while front + back < min(was, now)
      and before.tokens[was - back - 1] == after.tokens[now - back - 1] {
    back += 1
  }

  Revision {
    same_front: Span { from: 0, to: front },
    same_back: Span { from: was - back, to: was },
    growth: Int(now) - was,
    paragraphs: after.paragraphs,
  }
}

// It's none if the phrase may have changed, or is no longer within one paragraph.
pub fn Revision.moved(self, span: Span) -> Span? {
  shift = if @same_front.covers(span) {
    0
  } else if @same_back.covers(span) {
    @growth
  } else {
    return none
  }

  moved = Span { from: span.from + shift, to: span.to + shift }
  if @paragraphs.any(paragraph => paragraph.covers(moved)) { moved } else { none }
}

// Phrases that overlap move together, so their merge still fits. Others never come to overlap.
pub proof fn keeps_overlaps(before: Prose, after: Prose, a: Span, b: Span) {
  spec revision = Revision.between(before, after)
  claim if revision.moved(a) is some(new_a) and revision.moved(b) is some(new_b) {
    if a.overlaps(b) {
      new_a.from + b.from == new_b.from + a.from
    } else {
      not new_a.overlaps(new_b)
    }
  }
}

type Word = wave | tide | sea

test "a phrase that's carried over has the same words" (before: List<Word>, after: List<Word>) {
  was = Prose.parse(before.map(word => word.name).join(" "))
  now = Prose.parse(after.map(word => word.name).join(" "))
  for to in 2..=before.size {
    span = Span { from: to - 2, to }
    if Revision.between(was, now).moved(span) is some(moved) {
      expect now.quote(moved) == was.quote(span)
    }

    expect Revision.between(was, was).moved(span) == span
  }
}
