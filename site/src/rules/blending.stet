// Suggests one wording for overlapping changes. She reads it, and may retype it, before it's
// merged.
import diff
import ./entries { Entry }
import ./ledger { Mark }
import ./prose { Prose }
import ./sheet { Cluster }
import ./span { Span }
import ./tokens

// It `has_conflict` if two changes alter the same words differently. The newer one is then used,
// unless that would undo what she wrote while merging.
pub data Blend { wording: Text, has_conflict: Bool }

// Puts `text` in place of some bytes of a wording.
data Edit { from: Int, to: Int, text: Text = "" }

// `merged` has the wordings that she has already given to some of the cluster's changes.
pub fn blend(text: Prose, cluster: Cluster, merged: [Entry]) -> Blend {
  (with_all, clashes) = combined(text, cluster.span, cluster.parts)
  if merged.is_empty() {
    return Blend { wording: with_all, has_conflict: not clashes.is_empty() }
  }

  // She made some edits to what the merged changes came to, and the later ones make others.
  (base, settled) = combined(text, cluster.span, merged.flat_map(entry => entry.marks))
  as_merged = apply(
    merged.flat_map(entry => edits_of(text, cluster.span, entry.span, entry.text)),
    text.quote(cluster.span),
  )

  hers = edits_between(text, cluster.span, base, as_merged)
  later = edits_between(text, cluster.span, base, with_all).filter(next => not hers.has(next))
  fitting = later.filter(next => not hers.any(made => made.leaves_no_room_for(next)))
  Blend {
    wording: apply(hers + fitting, base),
    has_conflict: fitting.size < later.size or clashes.any(clash => not settled.has(clash)),
  }
}

// The words at `whole` with these changes made, and the edits that gave way to newer ones.
fn combined(text: Prose, whole: Span, changes: [Mark]) -> (Text, List<Edit>) {
  var edits = List<Edit>(), clashes = List<Edit>()
  for mark in changes.sorted_by(change => -change.id) {
    for next in edits_of(text, whole, mark.span, mark.text) {
      if edits.has(next) { continue }
      if edits.any(made => made.collides_with(next)) {
        clashes.push(next)
      } else {
        edits.push(next)
      }
    }
  }

  (apply(edits, text.quote(whole)), clashes)
}

// Two insertions at one place collide, and so do an insertion and the change that follows it.
fn Edit.collides_with(self, other: Edit) -> Bool {
  @from == other.from or (@from < other.to and other.from < @to)
}

// A word that she put in while merging can stay in front of one that's changed later.
fn Edit.leaves_no_room_for(self, later: Edit) -> Bool {
  @collides_with(later) and not (@from == @to and @to == later.from and @to < later.to)
}

// Only the words that a change really alters, since its phrase may take in more.
fn edits_of(text: Prose, whole: Span, span: Span, wording: Str) -> List<Edit> {
  reads = text.quote(span)
  start = text.quote(Span { from: whole.from, to: span.to }).size - reads.size
  edits_between(text, span, reads, wording, start: start)
}

// Both are wordings for the phrase at `span`. The bytes of `before` count from `start`.
fn edits_between(text: Prose, span: Span, before: Str, after: Str, start: Int = 0) -> List<Edit> {
  var edits = List<Edit>(), at = start, rest = after
  for segment in diff.words(masked(text, span, before), masked(text, span, after)) {
    if segment.kind != :same and edits.last()?.to != at { edits.push(Edit { from: at, to: at }) }
    if segment.kind != :added { at += segment.text.size }
    if segment.kind == :added { edits[edits.size - 1].text.add(rest[..segment.text.size]) }
    if segment.kind == :removed { edits[edits.size - 1].to = at }
    if segment.kind != :removed { rest = rest[segment.text.size..] }
  }

  edits
}

// Puts as many underscores in place of the break in a word, so that its halves are compared as one.
fn masked(text: Prose, span: Span, take wording: Text) -> Text {
  for position in span.from..span.to {
    if text.breaks.get(position) is some(broken) and broken.is_mended() {
      wording = wording.replace("{broken.mark}|", "_".repeat(broken.mark.size + 1))
    }
  }

  wording
}

fn apply(edits: [Edit], reads: Str) -> Text {
  var wording = "", at = 0
  for next in edits.sorted_by(it => it.from) {
    wording.add("{reads[at..next.from]}{next.text}")
    at = next.to
  }

  tokens.tidy(wording + reads[at..])
}
