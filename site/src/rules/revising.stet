// Where the words of the proofs have gone, when they're pasted again with a slip mended or a
// chapter added. Only the stretches that are the same at the front and at the back are trusted.
import ./prose { Prose }
import ./span { Span }

pub type Revision { same_front: Span, same_back: Span, growth: Int, paragraphs: List<Span> }

pub fn Revision.between(before: Prose, after: Prose) -> Revision {
  (was, now) = (before.tokens.size, after.tokens.size)
  var front = 0, back = 0
  while front < min(was, now) and before.tokens[front] == after.tokens[front] { front += 1 }
  while front + back < min(was, now)
      and before.tokens[was - back - 1] == after.tokens[now - back - 1] {
    back += 1
  }

  Revision {
    same_front: Span { from: 0, to: front },
    same_back: Span { from: was - back, to: was },
    growth: Int(now) - was,
    paragraphs: after.paragraphs,
  }
}

// It's none if the phrase may have changed, or is no longer within one paragraph.
pub fn Revision.moved(self, span: Span) -> Span? {
  shift = if @same_front.covers(span) {
    0
  } else if @same_back.covers(span) {
    @growth
  } else {
    return none
  }

  moved = Span { from: span.from + shift, to: span.to + shift }
  if @paragraphs.any(paragraph => paragraph.covers(moved)) { moved } else { none }
}

type Word = wave | tide | sea

test "a phrase that's carried over has the same words" (before: List<Word>, after: List<Word>) {
  was = Prose.parse(before.map(word => word.name).join(" "))
  now = Prose.parse(after.map(word => word.name).join(" "))
  for to in 2..=before.size {
    span = Span { from: to - 2, to }
    if Revision.between(was, now).moved(span) is some(moved) {
      expect now.quote(moved) == was.quote(span)
    }

    expect Revision.between(was, was).moved(span) == span
  }
}
