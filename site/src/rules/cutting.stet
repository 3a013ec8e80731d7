// A PDF's text once it's been cut into pages, with its folios and running heads set aside.
import ./cuts { Choice, Cuts, Start, Step, last_choice, outermost }
import ./naming
import ./paging { Paging, lines_begin_at, lines_on, starts_in }
import ./pdf_text { PdfLine, PdfText }
import ./span { Span }

// Why a line is set aside, if it is.
pub table Fate | label: Str {
  kept         | ""
  folio        | "folio"
  repeated     | "repeated"
  preamble     | "above the page"
  chosen       | "by you"
}

// `lines` has the indexes of all its lines, and `count` is how many of them are kept.
pub data Page { number: Int, lines: Span, count: Size, has_folio: Bool, is_approved: Bool }

pub fn Page.is_doubtful(self) -> Bool { (not @has_folio or @count == 0) and not @is_approved }

// The first page also holds whatever is above its start.
spec fn Page.is_started_at(self, start: Start, first_page: Int) -> Bool {
  @number == start.page
    and @lines.has(start.line)
    and (@lines.from == start.line or @number == first_page)
}

// The lines that are set aside and have this wording.
pub data Group { wording: Text, lines: List<Size> }

pub type Cutting { pub readonly pages: List<Page>, pub readonly fates: List<Fate> }
  // The pages take up all of the lines, in order, and their numbers count up.
  claim @pages.size >= 1
    and @pages[0].lines.from == 0
    and @pages[@pages.size - 1].lines.to == @fates.size
  claim every at in 1..@pages.size {
    @pages[at].lines.from == @pages[at - 1].lines.to
      and @pages[at].number == @pages[at - 1].number + 1
  }

pub fn Cutting.of(text: PdfText, cuts: Cuts) -> Cutting {
  claim result.fates.size == text.lines.size and result.pages[0].number == cuts.first_page

  // The rules never overrule her.
  claim every line, fate in result.fates {
    match last_choice(cuts.steps, line) {
      :put_back => fate == :kept
      :set_aside => fate != :kept
      :undecided => true
    }
  }

  claim every start in starts_in(text, cuts) {
    any page in result.pages { page.is_started_at(start, cuts.first_page) }
  }

  choices = cuts.choices(text.lines.size)
  paged = Paging.of(text, cuts, choices)
  first: Int = cuts.first_page
  spans = List.filled_by(paged.last_page - first + 1, at => lines_on(paged.pages, first + at))
  fates = fates_of(text.lines, paged, spans, choices)
  with_folios = Set.of(paged.folios.map(folio => folio.page))
  pages = List.filled_by(spans.size, at => Page {
    number: first + at,
    lines: spans[at],
    count: fates[spans[at].from..spans[at].to].count(fate => fate == :kept),
    has_folio: with_folios.has(first + at),
    is_approved: cuts.approves(first + at),
  })

  prove every start in starts_in(text, cuts) {
    0 <= start.page - first < pages.size and pages[start.page - first].is_started_at(start, first)
  } by {
    lines_begin_at(paged.pages, start, first)
  }

  Cutting { pages, fates }
}

fn fates_of(lines: [PdfLine], paged: Paging, pages: [Span], choices: [Choice]) -> List<Fate> {
  claim result.size == lines.size
  claim every at, fate in result {
    at < choices.size
      and (choices[at] == :undecided or (fate == :kept) == (choices[at] == :put_back))
  }

  var ruled = List.filled(lines.size, Fate.kept)
  for at in 0..paged.preamble {
    if choices[at] != :put_back { ruled[at] = :preamble }
  }

  for folio in paged.folios { ruled[folio.line] = :folio }
  for at in repeated_lines(lines, pages, ruled, choices) { ruled[at] = :repeated }
  List.filled_by(lines.size, at => settled(choices[at], ruled[at]))
}

// She has the last word.
table settled(choice: Choice, ruled: Fate) -> Fate {
  :put_back  | _     => :kept
  :set_aside | :kept => :chosen
  _          | _     => ruled
}

// A running head is among the first two or last two lines of at least three pages.
const edge_depth = 2
const least_pages = 3

fn repeated_lines(lines: [PdfLine], pages: [Span], fates: [Fate], choices: [Choice]) -> List<Size> {
  var page_counts = Map<Text, Int>(), candidates = List<Size>()
  for page in pages {
    edges = edges_of(page, fates, choices).filter(at => lines[at].has_letters())
    for wording in Set.of(edges.map(at => copy lines[at].wording)) {
      page_counts.get_or_insert(wording, 0) += 1
    }

    candidates.extend(edges)
  }

  candidates.filter(at => (page_counts.get(lines[at].wording) else 0) >= least_pages)
}

// The page's first two and last two remaining lines. One that she set aside takes up no place, but
// is still among them, or the same head on two other pages would come back.
fn edges_of(page: Span, fates: [Fate], choices: [Choice]) -> List<Size> {
  remaining = page.positions().filter(at => fates[at] == :kept)
  outermost(remaining, edge_depth, choices) + outermost(remaining.reversed(), edge_depth, choices)
}

pub fn Cutting.page_nearest(self, number: Int) -> Page {
  @pages[@pages[..@pages.size - 1].partition_point(page => page.number < number)]
}

// It's the last page if there's no such line.
pub fn Cutting.page_with(self, line: Size) -> Page {
  @pages[@pages[..@pages.size - 1].partition_point(page => page.lines.to <= line)]
}

// For each of a page's lines, how many have been kept so far.
pub fn Cutting.line_numbers(self, lines: Span) -> List<Size> {
  var numbers = List<Size>()
  for fate in @fates[lines.from..lines.to] {
    numbers.push((numbers.last() else 0) + if fate == :kept { 1 } else { 0 })
  }

  numbers
}

pub fn Cutting.kept_lines(self) -> List<Size> {
  Span { from: 0, to: @fates.size }.positions().filter(at => @fates[at] == :kept)
}

// The step that sets aside a line that's kept, or puts back one that isn't.
pub fn Cutting.switch_line(self, line: Size) -> Step {
  if @fates[line] == :kept { :set_aside([line]) } else { :put_back([line]) }
}

// The same for all the lines that have its wording. A running head may also be a line of the story,
// so one at a page's edge only takes others at the edges with it.
pub fn Cutting.switch_group(self, text: PdfText, cuts: Cuts, line: Size) -> Step {
  alike = Span { from: 0, to: @fates.size }.positions()
    .filter(at => text.lines[at].wording == text.lines[line].wording)
  if @fates[line] != :kept { return :put_back(alike) }

  choices = cuts.choices(@fates.size)
  edges = Set.of(@pages.flat_map(page => edges_of(page.lines, @fates, choices)))
  :set_aside(alike.filter(at => @fates[at] == :kept and (edges.has(at) or not edges.has(line))))
}

// Everything that's set aside, with the largest group first.
pub fn Cutting.groups(self, text: PdfText) -> List<Group> {
  claim every at, fate in @fates {
    if fate != :kept {
      any group in result { group.lines.has(at) }
    }
  }

  claim every group in result {
    every at in group.lines {
      at < @fates.size
        and @fates[at] != :kept
        and at < text.lines.size
        and text.lines[at].wording == group.wording
    }
  }

  var by_wording = Map<Text, List<Size>>()
  for at, fate in @fates {
    if fate != :kept {
      by_wording.get_or_insert(text.lines[at].wording, []).push(at)
    }
  }

  by_wording
    .map((wording, lines) => Group { wording, lines })
    .sorted_by(group => -Int(group.lines.size))
}

pub fn doubts_in_words(pages: [Int]) -> Text {
  named = naming.first_few(pages).map(page => "{page}").join(", ")
  if pages.size == 1 {
    return "Page {named} is doubtful: it has no folio or no lines."
  }

  rest = naming.count_of_rest(pages)
  more = if rest > 0 { " and {rest} more" } else { "" }
  "Pages {named}{more} are doubtful: each has no folio or no lines."
}
