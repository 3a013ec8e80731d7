// What the rules' tests share.
import ./aligning { Lengths }
import ./book { Book }
import ./ledger { Ledger }
import ./losing
import ./pairing { Pairing }
import ./pasted_proofs
import ./proofs { Proofs }
import ./prose { Prose }
import ./rewording { RunRewording }
import ./span { Span }

pub const short_proofs = """
  [7]
    The keeper lit the lamp, and the old lan-
  tern threw its light on the café’s wall.

  [8]

  Light was all that he had left to give her.
    “Lights out,” she said.
  [10]
    Nobody answered.
  """

pub fn small_proofs() -> Proofs { pasted_proofs.parse(short_proofs) }

// Where a phrase first appears, or with `skip` one of its later appearances.
pub fn span_of(prose: Prose, phrase: Str, skip: Int = 0) -> Span {
  prose.token_matches(phrase, prose.whole())[skip]
}

pub fn book_of(original_text: Str, proofs_text: Str) -> Book {
  (original, proofs) = (Prose.parse(original_text), pasted_proofs.parse(proofs_text))
  pairing = Pairing.guess(Lengths.of(original, proofs.prose))
  Book { original: Frozen.of(original), proofs: Frozen.of(proofs), pairing }
}

// The lines of the question that she's asked before a run is reworded.
pub fn told_of(rewording: RunRewording, ledger: Ledger) -> List<Text> {
  var next = ledger
  next.reword_run(rewording)
  lost = losing.wordings_lost(ledger, next)
  rewording.question("resaca", ledger).lines(lost, rewording.proofs.value)
}
