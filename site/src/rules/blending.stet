// Suggests one wording for overlapping changes. She reads it, and may retype it, before it's
// merged.
import diff
import ./ledger { Mark }
import ./prose { Prose }
import ./sheet { Group }
import ./span { Span }
import ./tokens

// It `has_conflict` if two changes alter the same words differently. The newer one is then used.
pub data Blend { wording: Text, has_conflict: Bool }

// Puts `text` in place of some bytes of what the group reads.
data Edit { from: Int, to: Int, text: Text = "" }

pub fn blend(text: Prose, group: Group) -> Blend {
  var edits = List<Edit>(), has_conflict = false
  for mark in group.parts.sorted_by(part => -part.id) {
    for next in edits_of(text, group.span, mark) {
      if edits.has(next) { continue }
      if edits.any(made => made.collides_with(next)) {
        has_conflict = true
      } else {
        edits.push(next)
      }
    }
  }

  Blend { wording: apply(edits, text.quote(group.span)), has_conflict }
}

// Two insertions at one place collide, and so do an insertion and the change that follows it.
fn Edit.collides_with(self, other: Edit) -> Bool {
  @from == other.from or (@from < other.to and other.from < @to)
}

// Only the words that a change really alters, since its phrase may take in more.
fn edits_of(text: Prose, whole: Span, mark: Mark) -> List<Edit> {
  reads = text.quote(mark.span)
  var at = text.quote(Span { from: whole.from, to: mark.span.to }).size - reads.size
  var edits = List<Edit>(), rest = mark.text[..]
  for segment in diff.words(masked(text, mark.span, reads), masked(text, mark.span, mark.text)) {
    if segment.kind != :same and edits.last()?.to != at { edits.push(Edit { from: at, to: at }) }
    if segment.kind != :added { at += segment.text.size }
    if segment.kind == :added { edits[edits.size - 1].text.add(rest[..segment.text.size]) }
    if segment.kind == :removed { edits[edits.size - 1].to = at }
    if segment.kind != :removed { rest = rest[segment.text.size..] }
  }

  edits
}

// Puts as many underscores in place of the break in a word, so that its halves are compared as one.
fn masked(text: Prose, span: Span, take wording: Text) -> Text {
  for position in span.from..span.to {
    if text.breaks.get(position) is some(broken) and broken.is_mended() {
      wording = wording.replace("{broken.mark}|", "_".repeat(broken.mark.size + 1))
    }
  }

  wording
}

fn apply(edits: [Edit], reads: Str) -> Text {
  var wording = "", at = 0
  for next in edits.sorted_by(it => it.from) {
    wording.add("{reads[at..next.from]}{next.text}")
    at = next.to
  }

  tokens.tidy(wording + reads[at..])
}
