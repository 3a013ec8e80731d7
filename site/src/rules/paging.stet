// Which page each line of a PDF's text is on, and which lines are the folios.
import ./cuts { Choice, Cuts, Start, are_in_order, outermost }
import ./pdf_text { PdfLine, PdfText }
import ./span { Span }

pub data Folio { line: Size, page: Int }

// `pages` has a number for each line. The first `preamble` lines are above the first page.
pub data Paging { pages: List<Int>, last_page: Int, folios: List<Folio>, preamble: Size }

// A folio may skip four numbers, for pages that have none.
const reach = 5

pub fn starts_in(text: PdfText, cuts: Cuts) -> List<Start> {
  cuts.starts(text.lines.size, (text.lines.size + 1) * reach + text.feeds)
}

pub spec fn never_fall(pages: [Int]) -> Bool {
  every later in 0..pages.size {
    every earlier in 0..later { pages[earlier] <= pages[later] }
  }
}

// The first page also holds whatever is above its start.
pub spec fn begins_at(pages: [Int], start: Start, first_page: Int) -> Bool {
  start.line < pages.size
    and pages[start.line] == start.page
    and (start.page == first_page or start.line == 0 or pages[start.line - 1] < start.page)
}

pub fn Paging.of(text: PdfText, cuts: Cuts, choices: [Choice]) -> Paging {
  claim result.pages.size == text.lines.size and never_fall(result.pages)
  claim cuts.first_page <= result.last_page
  claim every page in result.pages { cuts.first_page <= page <= result.last_page }
  claim every start in starts_in(text, cuts) { begins_at(result.pages, start, cuts.first_page) }

  parts = sections(starts_in(text, cuts), cuts.first_page, text.lines.size)
  if text.feeds > 0 {
    by_form_feeds(text, parts, cuts, choices)
  } else {
    by_folios(text.lines, parts, cuts, choices)
  }
}

// The indexes of a page's lines.
pub fn lines_on(pages: [Int], page: Int) -> Span {
  Span {
    from: pages.partition_point(other => other < page),
    to: pages.partition_point(other => other <= page),
  }
}

pub proof fn lines_begin_at(pages: [Int], start: Start, first_page: Int) {
  require never_fall(pages) and begins_at(pages, start, first_page)
  claim lines_on(pages, start.page).has(start.line)
  claim start.page == first_page or lines_on(pages, start.page).from == start.line
}

// The lines from the top of the text, or from a page that she started, up to the next that she
// started. That's page `end`. The rules only work within a section, so they can't overrule her.
data Section { lines: Span, first: Int, end: Int?, is_started: Bool }

spec fn are_chained(parts: [Section], first_page: Int, line_count: Int) -> Bool {
  if parts.is_empty() or parts[parts.size - 1].lines.to != line_count { return false }
  parts[0].lines.from == 0
    and parts[0].first == first_page
    and not parts[0].is_started
    and every index in 1..parts.size {
      (above, part) = (parts[index - 1], parts[index])
      part.is_started
        and not part.lines.is_empty()
        and above.lines.to == part.lines.from
        and above.end == part.first
        and first_page <= part.first
        and (index == 1 or above.first < part.first)
    }
}

fn sections(starts: [Start], first_page: Int, line_count: Size) -> List<Section> {
  proved require are_in_order(starts)
  proved require every start in starts { first_page <= start.page and start.line < line_count }
  claim are_chained(result, first_page, line_count) and result.size == starts.size + 1
  claim every index, start in starts {
    result[index + 1].first == start.page and result[index + 1].lines.from == start.line
  }

  List.filled_by(starts.size + 1, index => {
    top = if index == 0 { Start { page: first_page, line: 0 } } else { starts[index - 1] }
    next = starts.get(index)
    Section {
      lines: Span { from: top.line, to: next?.line else line_count },
      first: top.page,
      end: next?.page,
      is_started: index > 0,
    }
  })
}

spec fn Section.has_page(self, page: Int) -> Bool {
  page == @first or (@first < page and if @end is some(end) { page < end })
}

// The section's own page that's nearest to this one.
fn Section.nearest(self, page: Int) -> Int {
  max(@first, if @end is some(end) { min(page, end - 1) } else { page })
}

// If she started the first page, the lines above that are on no page.
fn Section.is_preamble(self) -> Bool { @end == @first }

// These are pages that the section's lines could be on.
spec fn Section.allows(self, pages: [Int]) -> Bool {
  pages.size == @lines.size()
    and never_fall(pages)
    and (not @is_started or pages[0] == @first)
    and every page in pages { @has_page(page) }
}

// `pages` is for all the lines of these sections, and each page that she started begins there.
spec fn keep_to(pages: [Int], parts: [Section], first_page: Int) -> Bool {
  pages.size == (parts.last()?.lines.to else 0)
    and never_fall(pages)
    and pages.all(page => first_page <= page)
    and every index in 1..parts.size {
      begins_at(
        pages,
        Start { page: parts[index].first, line: parts[index].lines.from },
        first_page,
      )
    }
}

fn joined(pieces: [List<Int>], parts: [Section]) -> List<Int> {
  proved require not parts.is_empty()
    and are_chained(parts, parts[0].first, parts[parts.size - 1].lines.to)
  proved require pieces.size == parts.size
    and every index, part in parts { part.allows(pieces[index]) }
  claim keep_to(result, parts, parts[0].first)

  var pages = List<Int>()
  for index, piece in pieces {
    invariant index == parts.size
      or every page in pages { page < parts[index].first or page == parts[0].first }

    pages.extend(piece)
  }

  pages
}

fn by_form_feeds(text: PdfText, parts: [Section], cuts: Cuts, choices: [Choice]) -> Paging {
  proved require are_chained(parts, cuts.first_page, text.lines.size)
  claim keep_to(result.pages, parts, cuts.first_page)
  claim (result.pages.last() else cuts.first_page) <= result.last_page

  var pieces = List<List<Int>>(), offset: Int = cuts.first_page
  for part in parts {
    lines = text.lines[part.lines.from..part.lines.to]
    if part.is_started { offset = offset_from(lines, part.first, offset) }
    pieces.push(lines.map(line => part.nearest(offset + line.feeds)))
  }

  pages = joined(pieces, parts)
  last_page = max(pages.last() else cuts.first_page, offset + text.feeds - 1)
  preamble = if parts[0].is_preamble() { parts[0].lines.to } else { 0 }
  var folios = List<Folio>()
  for page in cuts.first_page..=last_page {
    lines = lines_on(pages, page).positions().filter(at => at >= preamble)
    (top, bottom) = (outermost(lines, 1, choices), outermost(lines.reversed(), 1, choices))
    ends = if cuts.folios == :head { top + bottom } else { bottom + top }
    line = ends.first_where(at => choices[at] != :put_back and text.lines[at].numbers.has(page))
    if line is some(at) { folios.push(Folio { line: at, page }) }
  }

  Paging { pages, last_page, folios, preamble }
}

// What to add to a line's form feeds for its page, once she has started `page` with these lines.
// If that's above the page's own form feed, she has only moved its start. But if the page's folio
// is above that too, a form feed was missing, and the pages count up from hers.
fn offset_from(lines: [PdfLine], page: Int, offset: Int) -> Int {
  piece = lines[..lines.partition_point(line => line.feeds == lines[0].feeds)]
  has_folio = piece[0].numbers.has(page) or piece[piece.size - 1].numbers.has(page)
  counted = page - lines[0].feeds
  if has_folio { counted } else { min(counted, offset) }
}

fn by_folios(lines: [PdfLine], parts: [Section], cuts: Cuts, choices: [Choice]) -> Paging {
  proved require are_chained(parts, cuts.first_page, lines.size)
  claim keep_to(result.pages, parts, cuts.first_page)
  claim (result.pages.last() else cuts.first_page) <= result.last_page

  var pieces = List<List<Int>>(), folios = List<Folio>()
  for part in parts {
    found = search(lines, part, choices)
    pieces.push(if cuts.folios == :head { begun_by(found, part) } else { ended_by(found, part) })
    folios.extend(found)
  }

  preamble = match folios.first() {
    _ if parts[0].is_preamble() => parts[0].lines.to
    some(folio) if cuts.folios == :head and folio.page == cuts.first_page => folio.line
    else => 0
  }

  pages = joined(pieces, parts)
  last_page = pages.last() else cuts.first_page
  strays = stray_folios(lines, folios, cuts.first_page, last_page, choices)
  Paging { pages, last_page, folios: folios + strays, preamble }
}

// The folios go up, and each is the section's own.
spec fn Section.has_folios(self, folios: [Folio]) -> Bool {
  every later, folio in folios {
    @lines.has(folio.line)
      and @has_page(folio.page)
      and (not @is_started or folio.line > @lines.from or folio.page == @first)
      and every earlier in 0..later {
        folios[earlier].line < folio.line and folios[earlier].page < folio.page
      }
  }
}

fn search(lines: [PdfLine], part: Section, choices: [Choice]) -> List<Folio> {
  claim part.has_folios(result)

  var found = List<Folio>(), next = part.first
  for line in part.lines.from..part.lines.to {
    invariant part.has_folios(found) and part.first <= next
    invariant every folio in found { folio.line < line and folio.page < next }

    if choices[line] == :put_back { continue }
    page = lines[line].numbers.filter(number => next <= number < next + reach).min() else continue
    if part.end is some(end) and page >= end { continue }
    if part.is_started and line == part.lines.from and page != part.first { continue }
    found.push(Folio { line, page })
    next = page + 1
  }

  found
}

fn begun_by(folios: [Folio], part: Section) -> List<Int> {
  proved require part.has_folios(folios) and not (part.is_started and part.lines.is_empty())
  claim part.allows(result)

  part.lines.positions().map(line => {
    above = folios.partition_point(folio => folio.line <= line)
    if above == 0 { part.first } else { folios[above - 1].page }
  })
}

fn ended_by(folios: [Folio], part: Section) -> List<Int> {
  proved require part.has_folios(folios) and not (part.is_started and part.lines.is_empty())
  claim part.allows(result)

  one_more = match part.end {
    some(end) => part.nearest(end)
    none => folios.last().map(folio => folio.page + 1) else part.first
  }

  part.lines.positions().map(line => {
    above = folios.partition_point(folio => folio.line < line)
    is_started = part.is_started and above == 0 and folios.first()?.line != line
    if is_started { part.first } else { folios.get(above)?.page else one_more }
  })
}

// She may move a page's start past a folio, which is a folio still. So a page that has none looks
// for it between the folios on each side.
fn stray_folios(
  lines: [PdfLine],
  folios: [Folio],
  first_page: Int,
  last_page: Int,
  choices: [Choice],
) -> List<Folio> {
  var strays = List<Folio>(), from = 0, first = first_page
  for below in folios + [Folio { line: lines.size, page: last_page + 1 }] {
    gap = Section {
      lines: Span { from, to: below.line },
      first,
      end: below.page,
      is_started: false,
    }

    if first < below.page { strays.append(search(lines, gap, choices)) }
    (from, first) = (below.line + 1, below.page + 1)
  }

  strays
}
