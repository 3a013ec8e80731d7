// Which page each line of a PDF's text is on, and which lines are the folios.
import ./cuts { Cuts }
import ./pdf_text { PdfLine, PdfText }
import ./span { Span }

pub data Folio { line: Size, page: Int }

// `pages` has a number for each line. The first `preamble` lines are above the first page.
pub data Paging { pages: List<Int>, last_page: Int, folios: List<Folio>, preamble: Size = 0 }

pub fn Paging.of(text: PdfText, cuts: Cuts) -> Paging {
  if text.feeds > 0 { by_form_feeds(text, cuts) } else { by_folios(text.lines, cuts) }
}

// The indexes of a page's lines.
pub fn lines_on(pages: [Int], page: Int) -> Span {
  Span {
    from: pages.partition_point(other => other < page),
    to: pages.partition_point(other => other <= page),
  }
}

fn by_form_feeds(text: PdfText, cuts: Cuts) -> Paging {
  pages = text.lines.map(line => Int(cuts.first_page) + line.feeds)
  last_page = max(pages.last() else cuts.first_page, Int(cuts.first_page) + text.feeds - 1)
  var folios = List<Folio>()
  for page in cuts.first_page..=last_page {
    lines = lines_on(pages, page)
    if lines.is_empty() { continue }
    (top, bottom) = (lines.from, lines.to - 1)
    ends = if cuts.folios == :head { [top, bottom] } else { [bottom, top] }
    line = ends.first_where(at => text.lines[at].numbers.has(page)) else continue
    folios.push(Folio { line, page })
  }

  Paging { pages, last_page, folios }
}

// A folio may skip four numbers, for pages that have none.
const reach = 5

fn by_folios(lines: [PdfLine], cuts: Cuts) -> Paging {
  var folios = List<Folio>(), next: Int = cuts.first_page
  for index, line in lines {
    page = line.numbers.filter(number => next <= number < next + reach).min() else continue
    folios.push(Folio { line: index, page })
    next = page + 1
  }

  pages = List.filled_by(lines.size, index => match cuts.folios {
    :head => folios[..folios.partition_point(it => it.line <= index)].last()?.page
      else cuts.first_page
    :foot => folios.get(folios.partition_point(it => it.line < index))?.page else next
  })

  preamble = match folios.first() {
    some(folio) if cuts.folios == :head and folio.page == cuts.first_page => folio.line
    else => 0
  }

  Paging { pages, last_page: pages.last() else cuts.first_page, folios, preamble }
}
