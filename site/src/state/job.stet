// The texts and the work on them, which are saved in the browser.
import storage
import extra/undo { History }
import ../rules/aligning { Lengths }
import ../rules/book { Book }
import ../rules/concordance { Concordance }
import ../rules/entries { by_paragraph, entries_of }
import ../rules/pairing { Pairing }
import ../rules/sheet { Instruction }
import ../rules/texts { Edition, Texts, Work }
import ../rules/type_widths
import ../sample/story
import ./form
import ../rules/span { Span }

pub const sample = Texts { title: story.title, original: story.original, proofs: story.proofs }

var history = History<Work>.new(max_steps: 200)

live saved_texts = storage.slot("texts", sample, area: :unsent, on.outside_change: start_over())
live saved_work = storage.slot("work", Work {}, area: :unsent, on.outside_change: @history.clear())

pub live texts = @saved_texts.value
pub live is_sample = @texts == sample

// Saved texts that have been damaged give way to the sample, so that she can still get to mend
// them.
pub live edition = @texts.edition() catch _ {
  sample.edition() catch _ { panic("the sample can be read") }
}

pub live original = @edition.original
pub live proofs = @edition.proofs
pub live concordance = Concordance.of(@original.value)
pub live measure = type_widths.measure(@proofs.value)
pub live lengths = Lengths.of(@original.value, @proofs.prose)
live guessed_pairing = Pairing.guess(@lengths)

pub live work = if @saved_work.value.fingerprint == @edition.fingerprint {
  @saved_work.value
} else {
  Work { fingerprint: @edition.fingerprint }
}

pub live pairing = @work.pairing else @guessed_pairing
pub live book = Book { original: @original, proofs: @proofs, pairing: @pairing }
pub live ledger = @work.ledger
pub live entries = entries_of(@ledger)

// With these in a Map, a new correction has only its own paragraph set again.
live changes_by_paragraph = by_paragraph(@entries, @proofs.prose)

pub fn changes_around(span: Span) -> List<Instruction> {
  @changes_by_paragraph.get(@proofs.prose.paragraph_at(span.from)) else []
}

pub fn change<R: Owned>(make_change: fn(edit Work) -> R) -> R {
  var next = copy @work
  outcome = make_change(edit next)
  if next != @work {
    @history.record(@work)
    @saved_work.set(next)
  }

  outcome
}

// Undoes or redoes one change. It returns false if there's none.
pub fn retrace(is_undo: Bool) -> Bool {
  var next = copy @work
  has_moved = if is_undo { @history.undo(edit next) } else { @history.redo(edit next) }
  if has_moved { @saved_work.set(next) }
  has_moved
}

// Work that's already saved for these texts is kept, as when the browser had no room for them
// before. But two editions can share a fingerprint, so the work in hand is always carried over.
pub fn replace_texts(texts: Texts, edition: Edition) {
  saved_for = @saved_work.value.fingerprint
  if saved_for == @edition.fingerprint or saved_for != edition.fingerprint {
    @saved_work.set(@work.carried(@edition, edition))
  }

  @saved_texts.set(texts)
  start_over()
}

// Whatever was in hand pointed into the old texts.
fn start_over() {
  @history.clear()
  form.start_over()
}
