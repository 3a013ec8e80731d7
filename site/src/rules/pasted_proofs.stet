// Reads the paged translation as it's pasted: a marker such as [12] above each page, and then the
// page's lines as they were typeset.
import unicode
import ./proofs { Line, Proofs }
import ./prose { Prose, ends_sentence }
import ./span { Span }
import ./tokens { Token, tokenize }

pub type Problem = no_text | text_before_first_page | page_out_of_order(page: Int, after: Int)

pub fn Problem.explanation(self) -> Text {
  match self {
    :no_text => "The proofs have no lines of text."
    :text_before_first_page =>
      "The proofs have to begin with a page marker, such as [12], on a line of its own."
    :page_out_of_order(page, after) =>
      "Page {page} comes after page {after}. The page numbers have to go up."
  }
}

data PastedLine { page: Int, number: Int, indent: Int, follows_blank: Bool, tokens: List<Token> }

// Pages go up, and each one's lines count from 1. So no two lines have the same page and number.
pub spec fn are_numbered(places: [(Int, Int)]) -> Bool {
  every index, place in places {
    (page, number) = place
    if index == 0 or places[index - 1].0 < page {
      number == 1
    } else {
      places[index - 1].0 == page and places[index - 1].1 + 1 == number
    }
  }
}

// Proofs that don't begin with a marker are taken to be a PDF's text.
pub fn needs_cutting(pasted: Str) -> Bool {
  first = pasted.lines().first_where(text => not unicode.trim(text).is_empty())
  first is some(text) and page_marker(text) is none
}

// A line of text may be blank.
pub type Item = marker(Int) | line(Str)

pub fn parse(pasted: Str, unmended: [Size] = []) -> Proofs {
  claim if succeeds {
    are_numbered(result.lines.map(line => (line.page, line.number)))
  }

  assemble(pasted.lines().map(text => item_of(text)), unmended)
}

fn item_of(text: Str) -> Item {
  if page_marker(text) is some(page) { :marker(page) } else { :line(text) }
}

// The lines at the `unmended` indexes begin with a token of their own, even after a hyphen.
pub fn assemble(items: [Item], unmended: [Size]) -> Proofs {
  claim if succeeds {
    are_numbered(result.lines.map(line => (line.page, line.number)))
  }

  rows = read_lines(items)
  starts = paragraph_starts(rows)
  vocabulary = vocabulary_of(rows)

  var prose = Prose(), lines = List<Line>()
  for index, row in rows {
    head = if starts[index] { none } else { hyphenated(prose.tokens[lines[index - 1].span.from..]) }
    is_broken = head is some(half)
      and not unmended.has(index)
      and is_word_broken(half, row.tokens[0], vocabulary)
    if is_broken {
      prose.mend_last_word(row.tokens[0].text)
      lines[index - 1].span.to = prose.tokens.size
    }

    from = prose.tokens.size
    prose.add(row.tokens[if is_broken { 1 } else { 0 }..], starts_paragraph: starts[index])
    if head is not none and not is_broken { prose.remove_space_before(from) }
    if row.tokens is [.., last] and last.is_dash() and not last.follows_space { prose.break_line() }
    lines.push(Line {
      page: row.page,
      number: row.number,
      text: tokens.text_of(row.tokens),
      span: Span { from, to: prose.tokens.size },
      carried: if is_broken { row.tokens[0].text } else { "" },
    })
  }

  Proofs.of(prose, lines) else fail Problem.no_text
}

// Lines are numbered from the top of each page, and blank ones aren't counted.
fn read_lines(items: [Item]) -> List<PastedLine> {
  claim if succeeds { are_numbered(result.map(row => (row.page, row.number))) }

  var rows = List<PastedLine>(), page: Int? = none, number = 0, follows_blank = false
  for item in items {
    invariant match rows.last() {
      some(above) => page is some(open)
        and above.page <= open
        and number == if above.page == open { above.number } else { 0 }
      none => number == 0
    }

    match item {
      :marker(next) => {
        if page is some(last) and next <= last { fail Problem.page_out_of_order(next, last) }
        (page, number) = (some(next), 0)
      }
      :line(text) if unicode.trim(text).is_empty() => follows_blank = true
      :line(text) => {
        number += 1
        rows.push(PastedLine {
          page: page else fail Problem.text_before_first_page,
          number,
          indent: unicode.split_prefix_where(text, c => c.is_space()).0.char_count(),
          // People put blank lines around a marker even in the middle of a paragraph.
          follows_blank: follows_blank and number > 1,
          tokens: tokenize(text),
        })

        follows_blank = false
      }
    }
  }

  rows
}

// Reads [12], [p. 12], Page 12 or --- 12 ---. A bare number isn't a marker, since it may be a
// chapter's.
fn page_marker(line: Str) -> Int? {
  text = unicode.trim(line).lower_ascii()
  inside = unicode.trim_where(text, c => c is '[' | ']' | '-' | '–' | '—' | '=' | ' ')
  digits = inside.trim_prefix("page").trim_prefix("p.").trim()
  if digits == text { none } else { digits.parse_digits(10) }
}

fn PastedLine.length(self) -> Int { tokens.text_of(@tokens).char_count() }

// Text that's copied from a PDF often loses its indents, so a short line that ends a sentence
// also ends a paragraph.
fn paragraph_starts(rows: [PastedLine]) -> List<Bool> {
  margin = rows.map(row => row.indent).min() else return []
  full_length = rows.map(row => row.length()).sorted()[rows.size * 9 / 10]
  List.filled_by(rows.size, index => {
    if index == 0 or rows[index].follows_blank or rows[index].indent > margin { return true }
    above = rows[index - 1]
    ends_sentence(above.tokens) and above.length() * 4 < full_length * 3
  })
}

// The half word before a hyphen at the end of a line.
fn hyphenated(line: [Token]) -> Token? {
  [.., head, hyphen] = line else return none
  if head.is_word and hyphen.is_hyphen() and not hyphen.follows_space { head } else { none }
}

// Every word that's known to be whole, because it isn't beside a hyphen at the end of a line.
fn vocabulary_of(rows: [PastedLine]) -> Set<Text> {
  var known = Set<Text>(), from = 0
  for row in rows {
    is_hyphenated = hyphenated(row.tokens) is not none
    to = if is_hyphenated { row.tokens.size - 2 } else { row.tokens.size }
    for position in from..to { known.add(row.tokens[position].form) }
    from = if is_hyphenated { 1 } else { 0 }
  }

  known
}

// A hyphen is taken to be the translator's own, as in "thirty-one", if both halves are words
// elsewhere in the book and the two together aren't. Otherwise it's the typesetter's.
fn is_word_broken(head: Token, tail: Token, known: Set<Text>) -> Bool {
  if not tail.is_word or tail.text.char_list().any(unicode.is_upper) { return false }
  known.has(head.form + tail.form) or not (known.has(head.form) and known.has(tail.form))
}
