// The texts and the work on them, which are saved in the browser.
import fnv
import json { Json }
import storage
import extra/undo { History }
import ../rules/aligning { Lengths }
import ../rules/book { Book }
import ../rules/concordance { Concordance }
import ../rules/entries { entries_of }
import ../rules/ledger { Ledger }
import ../rules/pairing { Pairing }
import ../rules/pasted_proofs
import ../rules/prose { Prose }
import ../rules/type_widths
import ../sample/story

pub data Texts { title: Text, original: Text, proofs: Text }
Texts is Json

// The work is saved apart from the texts, which are too long to write again at each correction.
// Its fingerprint says which texts it points into. `pairing` is none until she repairs one.
pub data Work { fingerprint: u32 = 0, ledger: Ledger = Ledger(), pairing: Pairing? = none }
Work is Json

const sample = Texts { title: story.title, original: story.original, proofs: story.proofs }

var history = History<Work>.new(max_steps: 200)

live saved_texts = storage.slot("texts", sample, area: :unsent)
live saved_work = storage.slot("work", Work {}, area: :unsent, on.outside_change: @history.clear())

pub live texts = @saved_texts.value
pub live original = Frozen.of(Prose.parse(@texts.original))

pub live proofs = Frozen.of(pasted_proofs.parse(@texts.proofs) catch _ {
  panic("only proofs that can be read are saved")
})

pub live concordance = Concordance.of(@original.value)
pub live measure = type_widths.measure(@proofs.value)
pub live lengths = Lengths.of(@original.value, @proofs.prose)
live fingerprint = fnv.hash_32(@texts.proofs, earlier: fnv.hash_32(@texts.original))
live guessed_pairing = Pairing.guess(@lengths)

live work = if @saved_work.value.fingerprint == @fingerprint {
  @saved_work.value
} else {
  Work { fingerprint: @fingerprint }
}

pub live pairing = @work.pairing else @guessed_pairing
pub live book = Book { original: @original, proofs: @proofs, pairing: @pairing }
pub live ledger = @work.ledger
pub live entries = entries_of(@ledger)
pub live changes = @entries.filter_map(entry => entry.change())

pub fn change<R: Owned>(make_change: fn(edit Work) -> R) -> R {
  var next = copy @work
  outcome = make_change(edit next)
  if next != @work {
    @history.record(@work)
    @saved_work.set(next)
  }

  outcome
}

// Undoes or redoes one change. It returns false if there's none.
pub fn retrace(is_undo: Bool) -> Bool {
  var next = copy @work
  has_moved = if is_undo { @history.undo(edit next) } else { @history.redo(edit next) }
  if has_moved { @saved_work.set(next) }
  has_moved
}
