// The page and the line that she's looking at while she checks the pages.
import widgets/toasts
import ../rules/cutting { Page }
import ./pdf_pages

// Once she's on a line, she stays on it, whichever page a repair puts it on.
type Cursor = page(Int) | line(Size)

var cursor = Cursor.page(0)

pub live page: Page = match @cursor {
  :page(number) => pdf_pages.cutting.page_nearest(number)
  :line(at) => pdf_pages.cutting.page_with(at)
}

// It's none if the page has no lines at all.
pub live line: Size? = match @cursor {
  :line(at) if @page.lines.has(at) => at
  else => if @page.lines.is_empty() { none } else { @page.lines.from }
}

pub fn turn_to(number: Int) { @cursor = :page(number) }

pub fn select(line: Int) {
  if 0 <= line < pdf_pages.text.lines.size { @cursor = :line(line) }
}

// These go on to the page before or after.
pub fn move_up() { select(Int(@line else @page.lines.from) - 1) }
pub fn move_down() { select(@line.map(at => at + 1) else @page.lines.to) }

pub fn next_doubtful() {
  here = @page.number
  next = pdf_pages.doubtful.first_where(number => number > here) else pdf_pages.doubtful.first()
  turn_to(next else return toasts.show("No page is doubtful.", duration: 2s))
}

// The group of the line that she's on, if that's set aside.
pub live group: Size? =
  pdf_pages.groups.find_where(group => @line is some(at) and group.lines.has(at))

pub fn select_group(index: Int) {
  if pdf_pages.groups.is_empty() { return toasts.show("Nothing is set aside.", duration: 2s) }
  select(pdf_pages.groups[index.floor_mod(pdf_pages.groups.size)].lines[0])
}

pub fn next_group() { select_group(@group.map(index => index + 1) else 0) }
pub fn previous_group() { select_group(Int(@group else 0) - 1) }

pub fn next_in_group() {
  (lines, here) = (pdf_pages.groups[@group else return].lines, @line else return)
  select(lines.first_where(at => at > here) else lines[0])
}
