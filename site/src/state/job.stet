// The texts and the work on them, which are saved in the browser.
import json
import storage
import extra/undo { History }
import widgets/dialog
import widgets/toasts
import ../rules/aligning { Lengths }
import ../rules/asking { Question }
import ../rules/book { Book }
import ../rules/changeover { Changeover }
import ../rules/concordance { Concordance }
import ../rules/entries { Entry, by_paragraph, entries_of }
import ../rules/losing
import ../rules/pairing { Pairing }
import ../rules/sheet { Instruction }
import ../rules/span { Span }
import ../rules/texts { Edition, Texts, Work }
import ../rules/type_widths
import ../sample/story
import ./form

pub const sample = Texts { title: story.title, original: story.original, proofs: story.proofs }

var history = History<Work>.new(max_steps: 200)

live saved_texts = storage.slot("texts", sample, area: :unsent, on.outside_change: start_over())
live saved_work = storage.slot("work", Work {}, area: :unsent, on.outside_change: @history.clear())

pub live texts = @saved_texts.value
pub live is_sample = @texts == sample
pub live is_unsaved = @saved_texts.has_failed or @saved_work.has_failed

// Saved texts that have been damaged give way to the sample, so that she can still get to mend
// them.
pub live edition = @texts.edition() catch _ {
  sample.edition() catch _ { panic("the sample can be read") }
}

pub live original = @edition.original
pub live proofs = @edition.proofs
pub live is_cut = @edition.cut is not none
pub live concordance = Concordance.of(@original.value)
pub live measure = type_widths.measure(@proofs.value)
pub live lengths = Lengths.of(@original.value, @proofs.prose)
live guessed_pairing = Pairing.guess(@lengths)

// The saved work is stranded if it's for texts that the browser has lost, or never had room for.
live is_stranded = @saved_work.value.fingerprint != @edition.fingerprint

pub live work = if @is_stranded {
  Work { fingerprint: @edition.fingerprint }
} else {
  @saved_work.value
}

// How many entries the stranded work has.
pub live stranded = if @is_stranded { entries_of(@saved_work.value.ledger).size } else { 0 }

// Another version of the page may have counted the paragraphs differently.
pub live pairing = match @work.pairing {
  some(repaired) if repaired.fits(@lengths) => repaired
  else => @guessed_pairing
}

pub live book = Book { original: @original, proofs: @proofs, pairing: @pairing }
pub live ledger = @work.ledger
pub live entries = entries_of(@ledger)

// With these in a Map, a new correction has only its own paragraph set again.
live changes_by_paragraph = by_paragraph(@entries, @proofs.prose)

pub fn changes_around(span: Span) -> List<Instruction> {
  @changes_by_paragraph.get(@proofs.prose.paragraph_at(span.from)) else []
}

// `shown` has the merged wordings that she has just been shown, which are all that it may cost her.
pub fn change<R: Owned>(make_change: fn(edit Work) -> R, shown: [Entry] = []) -> R {
  var next = copy @work
  outcome = make_change(edit next)
  save(@work, next, shown)
  outcome
}

// Asks first if the question has anything to tell her, such as a merged wording that would go. It's
// none if the change isn't made.
pub fn change_if_agreed<R: Owned>(question: Question, make_change: fn(edit Work) -> R) -> R? {
  before = copy @work
  var next = copy before
  outcome = make_change(edit next)
  lost = losing.wordings_lost(before.ledger, next.ledger)
  lines = question.lines(lost, @proofs.value)
  if not lines.is_empty() {
    is_agreed = await dialog.confirm(
      question.title,
      detail: lines.join("\n"),
      accept: question.accept,
      is_destructive: not lost.is_empty(),
    )

    if not is_agreed { return none }
    if @work != before {
      toasts.show("Your work has changed in another tab, so {question.retry}.")
      return none
    }
  }

  save(before, next, lost.map(loss => loss.entry))
  outcome
}

fn save(before: Work, next: Work, shown: [Entry]) {
  // allow(slow-guard): it runs once for each key that changes the work.
  require losing.wordings_lost(before.ledger, next.ledger).all(loss => shown.has(loss.entry))

  if next != before {
    @history.record(before)
    @saved_work.set(next)
  }
}

// Undoes or redoes one change. It returns false if there's none.
pub fn retrace(is_undo: Bool) -> Bool {
  var next = copy @work
  has_moved = if is_undo { @history.undo(edit next) } else { @history.redo(edit next) }
  if has_moved { @saved_work.set(next) }
  has_moved
}

// Stranded work comes back with its texts. Work that's in hand is carried over instead, even if the
// new edition happens to have its fingerprint.
fn brings_back_work(edition: Edition) -> Bool {
  @is_stranded and @saved_work.value.fingerprint == edition.fingerprint
}

// What she would lose by going over to this edition. Each item is a line.
pub fn losses(edition: Edition) -> List<Text> {
  if @stranded > 0 and not brings_back_work(edition) {
    return [
      "{@stranded.with_noun("entry that’s", "entries that are")} saved for other texts will be removed.",
    ]
  }

  @work.losses(Changeover(@edition, edition))
}

// It returns false, and changes nothing, if a book that's saved would give way to one that can't
// be.
pub fn replace_texts(texts: Texts, edition: Edition) -> Bool {
  (old_texts, old_work) = (copy @texts, copy @saved_work.value)
  was_saved = not @is_sample and Storage.get(:unsent, "texts") == json.encode(old_texts)

  if not brings_back_work(edition) {
    @saved_work.set(@work.carried(Changeover(@edition, edition)))
  }

  @saved_texts.set(texts)
  if was_saved and @is_unsaved {
    @saved_texts.set(old_texts)
    @saved_work.set(old_work)
    return false
  }

  start_over()
  true
}

// Whatever was in hand pointed into the old texts.
fn start_over() {
  @history.clear()
  form.start_over()
}
