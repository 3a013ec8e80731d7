// Getting the sheet to the typesetter.
import widgets/toasts
import ../rules/printing { Printout }
import ./form
import ./job
import ./merging
import ./screen

pub live printout = Printout.of(job.proofs.value, job.ledger, is_cut: job.is_cut)

// If the sheet isn't ready, this takes her to whatever is unfinished.
fn finished_sheet() -> Printout? {
  if form.is_wording {
    screen.show(:desk)
    form.remind()
    return none
  }

  if @printout is none { merging.open_next() }
  @printout
}

pub fn print() {
  if finished_sheet() is none { return }
  screen.show(:sheet)
  Window.print()
}

pub action copy_as_text() {
  skip if running

  text = finished_sheet()?.plain_text(job.texts.title) else return
  toasts.show(
    if await Clipboard.write(text) { "Copied." } else { "This browser wouldn’t copy it." }
  )
}
