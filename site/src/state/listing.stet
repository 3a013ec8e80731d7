// The list of what's been entered, and the entry in it that the keys act on.
import widgets/toasts
import ../rules/asking { Question }
import ../rules/draft { Draft }
import ../rules/entries { Entry }
import ./form
import ./job
import ./merging
import ./screen

var selected_mark: Int? = none
var has_focus = false

// A wording keeps the keys until it's entered or canceled, so that it can't be lost by accident.
pub live is_active = @has_focus and not form.is_wording

live position = job.entries.find_where(entry => @selected_mark is some(id) and entry.has(id))
pub live selected: Entry? = @position.map(index => copy job.entries[index])

pub fn set_focus(has_focus: Bool) {
  @has_focus = has_focus
  if has_focus and @selected is none { select_at(0) }
}

// The help and the palette only borrow the focus, and have to offer the list's commands.
pub fn lose_focus() {
  if screen.overlay is none { @has_focus = false }
}

pub fn select(mark: Int) { @selected_mark = mark }

fn select_at(index: Int) {
  if job.entries.is_empty() { return }
  select(job.entries[index.clamp(0, job.entries.size - 1)].id())
}

pub fn move_by(rows: Int) {
  index = (@position else 0) + rows
  if index < 0 { form.focus() } else { select_at(index) }
}

pub fn reopen() {
  entry = @selected else return
  if entry.status == :merged { return merging.open(entry.id()) }
  form.begin(Draft { ..Draft.of(entry.marks[0], job.proofs.prose), is_only_opened: true })
}

pub action remove() {
  skip if running

  (entry, index) = (@selected else return, @position else return)
  question = Question { title: "Remove this correction?", accept: "Remove it" }
  _ = await job.change_if_agreed(question, work => {
    for mark in entry.marks { work.ledger.remove(mark.id) }
  }) else return

  toasts.show("Removed the entry for {job.proofs.reference(entry.span).in_words()}.")
  if job.entries.is_empty() { form.focus() } else { select_at(index) }
}
