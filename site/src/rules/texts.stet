// What she pasted in, and the work that points into it. These are the two things that are saved.
import fnv
import json { Json }
import ./ledger { Ledger }
import ./pairing { Pairing }
import ./pasted_proofs
import ./proofs { Proofs }
import ./prose { Prose }
import ./revising { Revision }

pub data Texts { title: Text = "", original: Text = "", proofs: Text = "" }
pub Texts is Json

// The texts once they've been read.
pub data Edition { original: Frozen<Prose>, proofs: Frozen<Proofs>, fingerprint: u32 }

pub data Unreadable { explanation: Text }

pub fn Texts.edition(self) -> Edition {
  original = Prose.parse(@original)
  if original.tokens.is_empty() { fail Unreadable { explanation: "Paste the original first." } }
  proofs = pasted_proofs.parse(@proofs) catch problem {
    fail Unreadable { explanation: problem.explanation() }
  }

  Edition {
    original: Frozen.of(original),
    proofs: Frozen.of(proofs),
    fingerprint: fnv.hash_32(@proofs, earlier: fnv.hash_32(@original)),
  }
}

// The work is saved apart from the texts, which are too long to write again at each correction.
// Its fingerprint says which texts it points into. `pairing` is none until she repairs one.
pub data Work { fingerprint: u32 = 0, ledger: Ledger = Ledger(), pairing: Pairing? = none }
pub Work is Json

// As much of the work as still applies when one edition takes another's place.
pub fn Work.carried(self, before: Edition, after: Edition) -> Work {
  var work = Work { ..self, fingerprint: after.fingerprint }
  work.ledger.revise(Revision.between(before.proofs.prose, after.proofs.prose))
  is_same_original = before.original == after.original
  if not is_same_original { work.ledger.close_runs() }
  if not is_same_original
      or before.proofs.prose.paragraphs.size != after.proofs.prose.paragraphs.size {
    work.pairing = none
  }

  work
}

// What she would lose by going from this work to `next`, in sentences.
pub fn Work.losses(self, next: Work) -> List<Text> {
  dropped = @ledger.marks.count(mark => mark.kind != :keep and next.ledger.mark(mark.id) is none)
  var lost = List<Text>()
  if dropped > 0 {
    lost.push(
      "{dropped.with_noun("entry", "entries")} in the part of the proofs that differs will be removed."
    )
  }

  if next.ledger.runs.size < @ledger.runs.size { lost.push("Your runs of echoes will be closed.") }
  if next.pairing != @pairing { lost.push("The paragraphs will be paired afresh.") }
  lost
}
