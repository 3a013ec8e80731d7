// Which paragraphs of the original go with which paragraphs of the proofs.
import json { Json }
import ./aligning { Lengths }
import ./span { Span }

pub type Side = original | proof

// The place between two pairs, with this many paragraphs of each text before it. One that the
// translator has placed is pinned, and stays where it is when other pairs are repaired.
pub data Boundary { original: Size = 0, proof: Size = 0, is_pinned: Bool = false }

// These spans count paragraphs. One of them may be empty.
pub data Pair { original: Span, proof: Span, is_checked: Bool }

pub type Pairing { pub readonly boundaries: List<Boundary> }
  // The pairs begin where both texts do, and never cross or go back.
  claim @boundaries.size >= 1 and @boundaries[0].original == 0 and @boundaries[0].proof == 0
  claim every index in 1..@boundaries.size { @boundaries[index - 1].precedes(@boundaries[index]) }

// Saved work has the field's first name.
pub Pairing is Json { boundaries as "cuts" }

fn Boundary.is_within(self, other: Boundary) -> Bool {
  @original <= other.original and @proof <= other.proof
}

fn Boundary.is_at(self, other: Boundary) -> Bool {
  @original == other.original and @proof == other.proof
}

fn Boundary.precedes(self, other: Boundary) -> Bool { @is_within(other) and not @is_at(other) }

pub fn Pairing.guess(lengths: Lengths) -> Pairing {
  // No paragraph is left out.
  claim result.end().original == lengths.original.size and result.end().proof == lengths.proof.size

  var pairing = Pairing { boundaries: [Boundary {}] }
  pairing.guess_up_to(
    Boundary { original: lengths.original.size, proof: lengths.proof.size },
    lengths,
  )
  pairing
}

pub fn Pairing.end(self) -> Boundary { @boundaries[@boundaries.size - 1] }

pub fn Pairing.fits(self, lengths: Lengths) -> Bool {
  @end().original == lengths.original.size and @end().proof == lengths.proof.size
}

fn Pairing.guess_up_to(edit self, goal: Boundary, lengths: Lengths) {
  require @end().is_within(goal)
  claim @end().is_at(goal)
  claim @boundaries.size >= old @boundaries.size
    and @boundaries[..old @boundaries.size] == old @boundaries

  start = @end()
  original = lengths.original[start.original..goal.original]
  for shape in aligning.align(original, lengths.proof[start.proof..goal.proof]) {
    next = Boundary {
      original: @end().original + shape.original,
      proof: @end().proof + shape.proof,
    }

    if next.precedes(goal) { @boundaries.push(next) }
  }

  if @end().precedes(goal) { @boundaries.push(goal) }
}

pub fn Pairing.size(self) -> Size { @boundaries.size - 1 }

pub fn Pairing.pair(self, index: Size) -> Pair {
  (start, end) = (@boundaries[index], @boundaries[index + 1])
  Pair {
    original: Span { from: start.original, to: end.original },
    proof: Span { from: start.proof, to: end.proof },
    is_checked: end.is_pinned,
  }
}

// The index of the pair that has this paragraph.
pub fn Pairing.index_of(self, side: Side, paragraph: Size) -> Size {
  @boundaries[1..].partition_point(
    boundary => (if side is :original { boundary.original } else { boundary.proof }) <= paragraph
  )
}

// Gives a pair more or fewer paragraphs of each text, and pins its end. The pairs below are guessed
// again, as far as the next pinned boundary. It's none if the pair would be empty or run off the
// end.
pub fn Pairing.resized(
  self,
  index: Size,
  more_original: Int,
  more_proof: Int,
  lengths: Lengths,
) -> Pairing? {
  require index < @size()

  // A repair loses no paragraph, and leaves the pairs above it alone.
  claim if result is some(repaired) { repaired.end().is_at(@end()) }
  claim if result is some(repaired) { repaired.boundaries[..index + 1] == @boundaries[..index + 1] }

  // The pair ends where she asked, and a repair is only refused if it can't end there.
  spec original = @boundaries[index + 1].original + more_original
  spec proof_side = @boundaries[index + 1].proof + more_proof
  spec start = @boundaries[index]
  claim if result is some(repaired) {
    repaired.boundaries.get(index + 1) is some(end)
      and end.original == original
      and end.proof == proof_side
      and end.is_pinned
  }

  claim (result is not none)
    == (start.original <= original <= @end().original
      and start.proof <= proof_side <= @end().proof
      and (original > start.original or proof_side > start.proof))

  moved = Boundary {
    original: try Size.of(@boundaries[index + 1].original + more_original),
    proof: try Size.of(@boundaries[index + 1].proof + more_proof),
    is_pinned: true,
  }

  if not @boundaries[index].precedes(moved) or not moved.is_within(@end()) { return none }

  var pairing = Pairing { boundaries: @boundaries[..index + 1] + [moved] }
  for boundary in @boundaries[index + 2..] {
    if boundary.is_pinned and pairing.end().is_within(boundary) and boundary.is_within(@end()) {
      pairing.guess_up_to(boundary, lengths)
    }
  }

  pairing.guess_up_to(Boundary { ..@end(), is_pinned: false }, lengths)
  pairing
}

// Whether a pair deserves a look, because it isn't one to one or its lengths disagree.
pub fn Pair.is_doubtful(self, lengths: Lengths) -> Bool {
  if @is_checked { return false }
  if @original.size() != 1 or @proof.size() != 1 { return true }
  aligning.mismatch([lengths.original[@original.from]], [lengths.proof[@proof.from]]) > 2.0
}
