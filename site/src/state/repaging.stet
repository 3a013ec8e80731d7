// Repairing and approving the pages, at the line that she's on.
import widgets/toasts
import ../rules/cuts { Start, Step }
import ./leafing
import ./pdf_pages

// `shift` is 0 for the page that the line is on, and 1 for the next.
pub fn start_page(shift: Int) {
  line = leafing.line else return
  leafing.select(line)
  make(:start(Start { page: leafing.page.number + shift, line }))
}

pub fn switch(is_group: Bool) {
  line = leafing.line else return
  leafing.select(line)
  make(
    if is_group {
      pdf_pages.cutting.switch_group(pdf_pages.text, pdf_pages.cuts, line)
    } else {
      pdf_pages.cutting.switch_line(line)
    }
  )
}

pub fn approve() {
  make(:approve(leafing.page.number))
  if not pdf_pages.doubtful.is_empty() { leafing.next_doubtful() }
}

fn make(step: Step) {
  pdf_pages.add(step)
  toasts.show("Done: {in_words(step)}.", duration: 2s)
}

// She's taken to where the step was.
pub fn retrace(is_undo: Bool) {
  step = (if is_undo { pdf_pages.undo() } else { pdf_pages.redo() })
    else return toasts.show("There’s nothing to {if is_undo { "undo" } else { "redo" }}.")
  match step {
    :start(start) => leafing.select(start.line)
    :set_aside(lines) | :put_back(lines) => if lines is [line] { leafing.select(line) }
    :approve(page) => leafing.turn_to(page)
  }

  toasts.show("{if is_undo { "Undone" } else { "Redone" }}: {in_words(step)}.", duration: 2s)
}

fn in_words(step: Step) -> Text {
  match step {
    :start(start) => "starting page {start.page} here"
    :set_aside(lines) => "setting aside {lines.size.with_noun("line", "lines")}"
    :put_back(lines) => if lines.size == 1 { "putting back a line" } else { "putting back a group" }
    :approve(page) => "approving page {page}"
  }
}
