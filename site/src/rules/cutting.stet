// A PDF's text once it's been cut into pages, with its folios and running heads set aside.
import fields
import ./cuts { Cuts }
import ./paging { Paging, lines_on }
import ./pdf_text { PdfLine, PdfText }
import ./span { Span }

// Why a line is set aside, if it is.
pub table Fate | label: Str {
  kept         | ""
  folio        | "folio"
  repeated     | "repeated"
  preamble     | "above the page"
}

// `lines` has the indexes of all its lines, and `count` is how many of them are kept.
pub data Page { number: Int, lines: Span, count: Size, has_folio: Bool }
pub Page is fields.Fields

pub fn Page.is_doubtful(self) -> Bool { not @has_folio or @count == 0 }

// The lines that are set aside and have this wording.
pub data Group { wording: Text, lines: List<Size> }

pub type Cutting { pub readonly pages: List<Page>, pub readonly fates: List<Fate> }

pub fn Cutting.of(text: PdfText, cuts: Cuts) -> Cutting {
  paged = Paging.of(text, cuts)
  first: Int = cuts.first_page
  spans = List.filled_by(paged.last_page - first + 1, at => lines_on(paged.pages, first + at))

  var fates = List.filled_by(text.lines.size, at => {
    if at < paged.preamble { Fate.preamble } else { Fate.kept }
  })

  for folio in paged.folios { fates[folio.line] = :folio }
  for at in repeated_lines(text.lines, spans, fates) { fates[at] = :repeated }

  with_folios = Set.of(paged.folios.map(folio => folio.page))
  pages = List.filled_by(spans.size, at => Page {
    number: first + at,
    lines: spans[at],
    count: fates[spans[at].from..spans[at].to].count(fate => fate == :kept),
    has_folio: with_folios.has(first + at),
  })

  Cutting { pages, fates }
}

// A running head is among the first two or last two lines of at least three pages.
const edge_depth = 2
const least_pages = 3

fn repeated_lines(lines: [PdfLine], pages: [Span], fates: [Fate]) -> List<Size> {
  var page_counts = Map<Text, Int>(), candidates = List<Size>()
  for page in pages {
    edges = edges_of(page, fates).filter(at => lines[at].has_letters())
    for wording in Set.of(edges.map(at => copy lines[at].wording)) {
      page_counts.get_or_insert(wording, 0) += 1
    }

    candidates.extend(edges)
  }

  candidates.filter(
    at => page_counts.get(lines[at].wording) is some(count) and count >= least_pages
  )
}

// The page's first two and last two lines, of those that are kept.
fn edges_of(page: Span, fates: [Fate]) -> List<Size> {
  kept = page.positions().filter(at => fates[at] == :kept)
  depth = min(edge_depth, kept.size)
  kept[..depth] + kept[kept.size - depth..]
}

// Everything that's set aside, with the largest group first.
pub fn Cutting.groups(self, text: PdfText) -> List<Group> {
  var by_wording = Map<Text, List<Size>>()
  for at, fate in @fates {
    if fate != :kept {
      by_wording.get_or_insert(text.lines[at].wording, []).push(at)
    }
  }

  by_wording
    .map((wording, lines) => Group { wording, lines })
    .sorted_by(group => -Int(group.lines.size))
}
