// The two texts and their pairing, which together lead from a place in one to a place in the other.
import ./pairing { Pairing, Side }
import ./proofs { Proofs }
import ./prose { Prose }
import ./span { Span }

pub data Book { original: Frozen<Prose>, proofs: Frozen<Proofs>, pairing: Pairing }

// The tokens that a pair has in each text. One of the spans may be empty.
pub data Passage { original: Span, proof: Span }

pub fn Book.passage(self, index: Size) -> Passage {
  pair = @pairing.pair(index)
  Passage {
    original: @original.span_of_paragraphs(pair.original.from, pair.original.to),
    proof: @proofs.prose.span_of_paragraphs(pair.proof.from, pair.proof.to),
  }
}

// The index of the pair that has a token of one of the texts.
pub fn Book.pair_at(self, side: Side, position: Size) -> Size {
  match side {
    :original => @pairing.index_of(side, @original.paragraph_at(position))
    :proof => @pairing.index_of(side, @proofs.prose.paragraph_at(position))
  }
}

pub fn Book.passage_at(self, side: Side, position: Size) -> Passage {
  @passage(@pair_at(side, position))
}

// The token that's at about the same place in the other text, or none if nothing is paired with it.
pub fn Book.across_from(self, side: Side, position: Size) -> Size? {
  passage = @passage_at(side, position)
  if passage.original.is_empty() or passage.proof.is_empty() { return none }
  near = @narrowed(passage, side, position)
  match side {
    :original => near.original.project(position, near.proof)
    :proof => near.proof.project(position, near.original)
  }
}

// If both texts have the same number of sentences in a passage, those are taken to match.
fn Book.narrowed(self, passage: Passage, side: Side, position: Size) -> Passage {
  (original, proof) =
    (@original.sentences(passage.original), @proofs.prose.sentences(passage.proof))
  if original.size != proof.size { return passage }
  index = (if side == :original { original } else { proof }).count(span => span.to <= position)
  Passage { original: original[index], proof: proof[index] }
}

// The paragraphs of the original that a page of the proofs translates.
pub fn Book.paragraphs_facing(self, page: Int) -> Span {
  tokens = @proofs.tokens_on(page) else return Span { from: 0, to: 0 }
  top = @pairing.pair(@pair_at(:proof, tokens.from))
  top.original.joined(@pairing.pair(@pair_at(:proof, tokens.to - 1)).original)
}

// How many tokens a phrase of the translation is from where a phrase of the original would fall.
pub fn Passage.distance(self, source: Span, phrase: Span) -> Int {
  (Int(@original.project(source.from, @proof)) - phrase.from).abs()
}
