// What the rules' tests share.
import ./pasted_proofs
import ./proofs { Proofs }
import ./prose { Prose }
import ./span { Span }

pub const short_proofs = """
  [7]
    The keeper lit the lamp, and the old lan-
  tern threw its light on the café’s wall.

  [8]

  Light was all that he had left to give her.
    “Lights out,” she said.
  [10]
    Nobody answered.
  """

pub fn small_proofs() -> Proofs { pasted_proofs.parse(short_proofs) }

// Where a phrase first appears, or with `skip` one of its later appearances.
pub fn span_of(prose: Prose, phrase: Str, skip: Int = 0) -> Span {
  prose.appearances(phrase, prose.whole())[skip]
}
