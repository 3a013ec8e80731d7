// The step at which she marks the author's word behind a change.
import widgets/combobox
import ../rules/concordance
import ../rules/entries { Entry }
import ../rules/span { Span }
import ../rules/swap { Swap }
import ./job
import ./walk

pub data Change { phrase: Span, swap: Swap }

pub var change: Change? = none
pub var typed = ""

live likely_words = match @change {
  some(change) => job.concordance.words_behind(job.book, change.phrase, change.swap.was)
  none => List<Span>()
}

pub live offered = match @change {
  some(change) => concordance.words_offered(job.book, change.phrase, @likely_words, @typed)
  none => List<Span>()
}

pub live choices = combobox.choices(@offered, mode: :always_open, on.pick: mark(value))
pub live word: Span? = @offered.get(@choices.active else 0)

// An entry that came from a run leads back to that run.
pub fn follow(entry: Entry) {
  cancel()
  if entry.marks[0].echo is some(echo) and job.ledger.run(echo.run) is not none {
    return walk.open_at(echo.run, entry.marks[0])
  }

  walk.close()
  @change = Change { phrase: entry.span, swap: Swap.at(job.proofs.prose, entry.span, entry.text) }

  set_typed("")
}

pub fn set_typed(typed: Str) {
  @typed = typed
  @choices.start_over()
}

pub fn cancel() { @change = none }

fn mark(source: Span) {
  swap = (@change.take() else return).swap
  if job.ledger.run_to_reword(source, swap) is some(run) { return walk.reword_run(run, swap) }

  form = job.original.plain_form(source)
  walk.open(job.change(work => work.ledger.start_run(source, form, swap)))
}
