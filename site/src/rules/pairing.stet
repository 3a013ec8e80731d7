// Which paragraphs of the original go with which paragraphs of the proofs.
import json { Json }
import ./aligning { Lengths }
import ./span { Span }

pub type Side = original | proof

// A boundary between two pairs, with this many paragraphs of each text before it. One that the
// translator has placed is pinned, and stays where it is when other pairs are repaired.
pub data Cut { original: Size = 0, proof: Size = 0, is_pinned: Bool = false }

// These spans count paragraphs. One of them may be empty.
pub data Pair { original: Span, proof: Span, is_checked: Bool }

pub type Pairing { pub readonly cuts: List<Cut> }
  // The pairs begin where both texts do, and never cross or go back.
  claim @cuts.size >= 1 and @cuts[0].original == 0 and @cuts[0].proof == 0
  claim every index in 1..@cuts.size { @cuts[index - 1].precedes(@cuts[index]) }

pub Pairing is Json

fn Cut.is_within(self, other: Cut) -> Bool { @original <= other.original and @proof <= other.proof }

fn Cut.is_at(self, other: Cut) -> Bool { @original == other.original and @proof == other.proof }

fn Cut.precedes(self, other: Cut) -> Bool { @is_within(other) and not @is_at(other) }

pub fn Pairing.guess(lengths: Lengths) -> Pairing {
  // No paragraph is left out.
  claim result.end().original == lengths.original.size and result.end().proof == lengths.proof.size

  var pairing = Pairing { cuts: [Cut {}] }
  pairing.guess_up_to(Cut { original: lengths.original.size, proof: lengths.proof.size }, lengths)
  pairing
}

pub fn Pairing.end(self) -> Cut { @cuts[@cuts.size - 1] }

pub fn Pairing.fits(self, lengths: Lengths) -> Bool {
  @end().original == lengths.original.size and @end().proof == lengths.proof.size
}

fn Pairing.guess_up_to(edit self, goal: Cut, lengths: Lengths) {
  require @end().is_within(goal)
  claim @end().is_at(goal)
  claim @cuts.size >= old @cuts.size and @cuts[..old @cuts.size] == old @cuts

  start = @end()
  original = lengths.original[start.original..goal.original]
  for shape in aligning.align(original, lengths.proof[start.proof..goal.proof]) {
    next = Cut { original: @end().original + shape.original, proof: @end().proof + shape.proof }
    if next.precedes(goal) { @cuts.push(next) }
  }

  if @end().precedes(goal) { @cuts.push(goal) }
}

pub fn Pairing.size(self) -> Size { @cuts.size - 1 }

pub fn Pairing.pair(self, index: Size) -> Pair {
  (start, end) = (@cuts[index], @cuts[index + 1])
  Pair {
    original: Span { from: start.original, to: end.original },
    proof: Span { from: start.proof, to: end.proof },
    is_checked: end.is_pinned,
  }
}

// The index of the pair that has this paragraph.
pub fn Pairing.index_of(self, side: Side, paragraph: Size) -> Size {
  @cuts[1..].partition_point(
    cut => (if side is :original { cut.original } else { cut.proof }) <= paragraph
  )
}

// Gives a pair more or fewer paragraphs of each text, and pins its end. The pairs below are guessed
// again, as far as the next pinned cut. It's none if the pair would be empty or run off the end.
pub fn Pairing.resized(
  self,
  index: Size,
  more_original: Int,
  more_proof: Int,
  lengths: Lengths,
) -> Pairing? {
  require index < @size()

  // A repair loses no paragraph, and leaves the pairs above it alone.
  claim if result is some(repaired) { repaired.end().is_at(@end()) }
  claim if result is some(repaired) { repaired.cuts[..index + 1] == @cuts[..index + 1] }

  // The pair ends where she asked, and a repair is only refused if it can't end there.
  spec original = @cuts[index + 1].original + more_original
  spec proof_side = @cuts[index + 1].proof + more_proof
  spec start = @cuts[index]
  claim if result is some(repaired) {
    repaired.cuts.get(index + 1) is some(end)
      and end.original == original
      and end.proof == proof_side
      and end.is_pinned
  }

  claim (result is not none)
    == (start.original <= original <= @end().original
      and start.proof <= proof_side <= @end().proof
      and (original > start.original or proof_side > start.proof))

  moved = Cut {
    original: try Size.of(@cuts[index + 1].original + more_original),
    proof: try Size.of(@cuts[index + 1].proof + more_proof),
    is_pinned: true,
  }

  if not @cuts[index].precedes(moved) or not moved.is_within(@end()) { return none }

  var pairing = Pairing { cuts: @cuts[..index + 1] + [moved] }
  for cut in @cuts[index + 2..] {
    if cut.is_pinned and pairing.end().is_within(cut) and cut.is_within(@end()) {
      pairing.guess_up_to(cut, lengths)
    }
  }

  pairing.guess_up_to(Cut { ..@end(), is_pinned: false }, lengths)
  pairing
}

// Whether a pair deserves a look, because it isn't one to one or its lengths disagree.
pub fn Pair.is_doubtful(self, lengths: Lengths) -> Bool {
  if @is_checked { return false }
  if @original.size() != 1 or @proof.size() != 1 { return true }
  aligning.mismatch([lengths.original[@original.from]], [lengths.proof[@proof.from]]) > 2.0
}
