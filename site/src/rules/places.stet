// Where a phrase is on the paper. Unlike its Span, that doesn't depend on any other page, or on
// which broken words were mended.
import ./proofs { Proofs, lines_descend, spans_rise }
import ./span { Span }

// `column` counts the words and marks before it on the line.
pub data Place { page: Int, line: Int, column: Int }
pub Place is Ordered

// Where a phrase's first word begins, and where its last one ends.
pub data Extent { first: Place, last: Place }

pub fn Extent.of(proofs: Proofs, span: Span) -> Extent {
  require span.from < span.to <= proofs.prose.tokens.size

  // Its pages and lines are the ones that the sheet cites.
  spec cited = proofs.reference(span)
  claim result.first.page == cited.page and result.first.line == cited.line
  claim result.last.page == cited.last_page and result.last.line == cited.last_line
  claim proofs.lines.any(line => line.page == result.first.page)

  Extent {
    first: place_on(proofs, proofs.line_at(span.from), span.from),
    last: place_on(proofs, proofs.last_line_of(span), span.to - 1),
  }
}

fn place_on(proofs: Proofs, index: Size, position: Size) -> Place {
  proved require index < proofs.lines.size

  line = proofs.lines[index]
  Place { page: line.page, line: line.number, column: position - line.first_shown() }
}

pub fn Extent.touches(self, page: Int) -> Bool { @first.page <= page <= @last.page }

// The two take up the same part of this page, or none of it.
pub fn Extent.agrees_on(self, other: Extent, page: Int) -> Bool {
  @touches(page) == other.touches(page)
    and (@first == other.first or (page != @first.page and page != other.first.page))
    and (@last == other.last or (page != @last.page and page != other.last.page))
}

// The phrase that's just here in these proofs, if there is one.
pub fn Extent.span_in(self, proofs: Proofs) -> Span? {
  claim if result is some(span) { is_phrase(proofs, span) and Extent.of(proofs, span) == self }

  (from, to) = (try @first.position_in(proofs), (try @last.position_in(proofs)) + 1)
  if not (0 <= from < to <= proofs.prose.tokens.size) { return none }
  span = Span { from, to }
  if Extent.of(proofs, span) == self { span } else { none }
}

// The indexes of the lines that finish a mended word, if it's only partly in this extent.
pub fn Extent.lines_cutting_words(self, proofs: Proofs) -> List<Size> {
  var found = List<Size>()
  for index in @first.line_in(proofs)..min(proofs.lines.size, @last.line_in(proofs) + 2) {
    if proofs.lines[index].carried.is_empty() { continue }
    word = Extent.of(proofs, Span.at(proofs.lines[index].first_shown()))
    if word.first < @first <= word.last or word.first <= @last < word.last { found.push(index) }
  }

  found
}

fn Place.position_in(self, proofs: Proofs) -> Int? {
  (try proofs.lines.get(@line_in(proofs))).first_shown() + @column
}

fn Place.line_in(self, proofs: Proofs) -> Size {
  proofs.lines.partition_point(line => line.is_above(@page, @line))
}

pub spec fn is_phrase(proofs: Proofs, span: Span) -> Bool {
  span.from < span.to <= proofs.prose.tokens.size
}

pub proof fn is_found_again(proofs: Proofs, span: Span) {
  require is_phrase(proofs, span)
  claim Extent.of(proofs, span).span_in(proofs) == span

  lines_descend(proofs.lines)
}

// Phrases are in the same order on the paper as in the text.
pub proof fn follows_the_text(proofs: Proofs, a: Span, b: Span) {
  require is_phrase(proofs, a) and is_phrase(proofs, b)
  claim (a.from < b.from) == (Extent.of(proofs, a).first < Extent.of(proofs, b).first)
  claim (a.to <= b.from) == (Extent.of(proofs, a).last < Extent.of(proofs, b).first)
  claim Extent.of(proofs, a).first <= Extent.of(proofs, a).last

  lines_descend(proofs.lines)
  spans_rise(proofs.lines)
  (top, foot, other) = (proofs.line_at(a.from), proofs.last_line_of(a), proofs.line_at(b.from))
  prove top <= foot
  prove if a.from < b.from { top <= other } else { other <= top }
  prove if a.to <= b.from { foot <= other } else { other <= foot }
}
