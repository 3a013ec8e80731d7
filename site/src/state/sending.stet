// Getting the sheet to the typesetter. Each way leads to the merge first, if one is needed.
import widgets/toasts
import ../rules/printing { Printout }
import ./job
import ./merging
import ./screen

pub live printout = Printout.of(job.proofs.value, job.ledger)

pub fn print() {
  if @printout is none { return merging.open_next() }
  screen.show(:sheet)
  Window.print()
}

pub action copy_as_text() {
  skip if running

  text = @printout?.plain_text(job.texts.title) else return merging.open_next()
  toasts.show(
    if await Clipboard.write(text) { "Copied." } else { "This browser wouldn’t copy it." }
  )
}
