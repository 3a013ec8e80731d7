// The typeset translation. Nothing can change a Proofs once it's made, and corrections are kept
// elsewhere, so a page and line reference can only ever describe the untouched proofs.
import ./prose { Prose }
import ./span { Span }

// `text` is the line as it was pasted, and `span` has the tokens that begin on it. If the line
// above broke a word with a hyphen, `carried` is the rest of that word.
pub data Line { page: Int, number: Int, text: Text, span: Span, carried: Text = "" }

// The position of the first token that can be seen on it.
pub fn Line.first_shown(self) -> Int {
  if @carried.is_empty() { @span.from } else { Int(@span.from) - 1 }
}

pub fn Line.is_above(self, page: Int, number: Int) -> Bool {
  @page < page or (@page == page and @number < number)
}

pub type Proofs { pub readonly prose: Prose, pub readonly lines: List<Line> }
  // The lines take up all of the text, in order.
  claim are_contiguous(@lines, @prose.tokens.size)
  claim are_in_order(@lines)

fn are_in_order(lines: [Line]) -> Bool {
  for index in 1..lines.size {
    if not lines[index - 1].is_above(lines[index].page, lines[index].number) { return false }
  }

  true
}

fn are_contiguous(lines: [Line], token_count: Size) -> Bool {
  if lines.is_empty() or lines[0].span.from != 0 { return false }
  for index in 1..lines.size {
    if lines[index].span.from != lines[index - 1].span.to { return false }
  }

  lines[lines.size - 1].span.to == token_count
}

pub fn Proofs.of(take prose: Prose, take lines: List<Line>) -> Proofs? {
  if not are_contiguous(lines, prose.tokens.size) or not are_in_order(lines) { return none }
  Proofs { prose, lines }
}

// The index of the line on which a token begins.
pub fn Proofs.line_at(self, position: Size) -> Size {
  require position < @prose.tokens.size
  claim result < @lines.size and @lines[result].span.has(position)

  @lines.partition_point(line => line.span.to <= position)
}

// Whether the gap before this token is between two lines, or at either end of the text.
pub fn Proofs.breaks_at(self, position: Size) -> Bool {
  position >= @prose.tokens.size or @lines[@line_at(position)].span.from == position
}

// The rest of the word that this line breaks at its end, or "" if it breaks none.
pub fn Proofs.broken_off(self, index: Size) -> Text { @lines.get(index + 1)?.carried else "" }

// The phrase's first word begins on this line.
pub spec fn Proofs.begins_on(self, span: Span, index: Int) -> Bool {
  0 <= index < @lines.size and @lines[index].span.has(span.from)
}

// The phrase's last word can be seen on this line, and none of it runs over to the next.
pub spec fn Proofs.ends_on(self, span: Span, index: Int) -> Bool {
  @shows(index, span.to - 1) and not @shows(index + 1, span.to - 1)
}

spec fn Proofs.shows(self, index: Int, position: Int) -> Bool {
  if index < 0 or index >= @lines.size { return false }
  line = @lines[index]
  line.span.has(position) or (not line.carried.is_empty() and position + 1 == line.span.from)
}

// The index of the line on which a phrase ends, which for a broken word is the lower one.
pub fn Proofs.last_line_of(self, span: Span) -> Size {
  require span.from < span.to <= @prose.tokens.size
  claim @ends_on(span, result)

  var end = @line_at(span.to - 1)
  while span.to == @lines[end].span.to and not @broken_off(end).is_empty() { end += 1 }
  end
}

pub data Reference { page: Int, line: Int, last_page: Int, last_line: Int }

pub fn Proofs.reference(self, span: Span) -> Reference {
  require span.from < span.to <= @prose.tokens.size

  // A reference begins with the page and line that have the phrase's first word.
  claim any line in @lines {
    line.page == result.page and line.number == result.line and line.span.has(span.from)
  }

  // It ends with those that have the end of its last word.
  claim any index, line in @lines {
    line.page == result.last_page and line.number == result.last_line and @ends_on(span, index)
  }

  first = @lines[@line_at(span.from)]
  last = @lines[@last_line_of(span)]
  Reference { page: first.page, line: first.number, last_page: last.page, last_line: last.number }
}

// The line as the typesetter is given it, such as "7", "7–8" or "31–p. 13, 1".
pub fn Reference.lines(self) -> Text {
  if @last_page != @page { return "{@line}–p. {@last_page}, {@last_line}" }
  if @last_line != @line { "{@line}–{@last_line}" } else { "{@line}" }
}

pub fn Reference.in_words(self) -> Text { "page {@page}, line {@line}" }

pub fn Proofs.first_page(self) -> Int { @lines[0].page }

pub fn Proofs.last_page(self) -> Int { @lines[@lines.size - 1].page }

pub fn Proofs.page_at(self, position: Size) -> Int { @lines[@line_at(position)].page }

// The indexes of a page's lines. There are none if the proofs have no such page.
pub fn Proofs.lines_on(self, page: Int) -> Span {
  claim every index, line in @lines { result.has(index) == (line.page == page) }

  proof lines_descend(@lines)
  Span {
    from: @lines.partition_point(line => line.page < page),
    to: @lines.partition_point(line => line.page <= page),
  }
}

// The tokens that can be seen on these lines, with any word that the line above them broke.
pub fn Proofs.shown_on(self, lines: Span) -> Span {
  Span { from: @lines[lines.from].first_shown(), to: @lines[lines.to - 1].span.to }
}

pub fn Proofs.text_on(self, page: Int) -> List<Text> {
  lines = @lines_on(page)
  @lines[lines.from..lines.to].map(line => line.text)
}

pub fn Proofs.tokens_on(self, page: Int) -> Span? {
  lines = @lines_on(page)
  if lines.is_empty() { none } else { @shown_on(lines) }
}

// Blank pages are passed over, and the first and last pages are their own neighbors.
pub fn Proofs.page_after(self, page: Int) -> Int {
  @lines.get(@lines_on(page).to)?.page else @last_page()
}

pub fn Proofs.page_before(self, page: Int) -> Int {
  @lines.get(Int(@lines_on(page).from) - 1)?.page else @first_page()
}

pub fn Proofs.opens_paragraph(self, index: Size) -> Bool {
  line = @lines[index]
  line.carried.is_empty() and @prose.paragraph_around(line.span.from).from == line.span.from
}

pub fn Proofs.closes_paragraph(self, index: Size) -> Bool {
  index + 1 == @lines.size or @opens_paragraph(index + 1)
}

// Each line is below all those before it, and not just its neighbor.
pub proof fn lines_descend(lines: [Line]) {
  require are_in_order(lines)
  claim every later, line in lines {
    every earlier in 0..later { lines[earlier].is_above(line.page, line.number) }
  }

  if lines.size > 1 { lines_descend(lines[..lines.size - 1]) }
}

// Each line's tokens come after those of all the lines before it.
pub proof fn spans_rise(lines: [Line]) {
  require every index in 1..lines.size { lines[index - 1].span.to == lines[index].span.from }
  claim every later, line in lines {
    every earlier in 0..later { lines[earlier].span.to <= line.span.from }
  }

  if lines.size > 1 { spans_rise(lines[..lines.size - 1]) }
}
