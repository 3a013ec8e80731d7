// Finds a phrase from a page number and a few letters, and moves its ends a word at a time.
import text_search
import unicode
import ./prose { Prose }
import ./span { Span }
import ./tokens
import ./whole_words

pub data Search { page: Int?, letters: Text }

// Reads "12 lant". Digits are only a page number at the very start, so "12 1984" finds a year.
pub fn Search.read(typed: Str) -> Search {
  (digits, rest) = unicode.split_prefix_where(unicode.trim(typed), c => c.is_digit())
  Search { page: digits.to_int(), letters: tokens.tidy(rest) }
}

// What a plain keyboard would type for this text.
fn as_typed(text: Str) -> Text {
  var plain = ""
  for c in text_search.fold(text).chars {
    plain.push_char(match c {
      '‘' | '’' => '\''
      '“' | '”' | '„' | '«' | '»' => '"'
      _ if tokens.is_dash(c) => '-'
      else => c
    })
  }

  plain
}

// The phrases that begin `within` a span and have these letters, widened to whole words. Those
// where the letters begin a word come first.
pub fn phrases(text: Prose, letters: Str, within: Span) -> List<Span> {
  wanted = as_typed(letters)
  if wanted.is_empty() { return [] }

  var at_start = List<Span>(), inside = List<Span>()
  for position in within.from..within.to {
    (span, offset) = match_from(text, position, wanted) else continue
    phrase = whole_words.around(text, span)
    if at_start.has(phrase) or inside.has(phrase) { continue }
    if offset == 0 and phrase.from == position {
      at_start.push(phrase)
    } else {
      inside.push(phrase)
    }
  }

  at_start + inside
}

// The tokens of a match that begins in the token at `from`, and how far into that token it begins.
fn match_from(text: Prose, from: Size, wanted: Str) -> (Span, Int)? {
  for first in spellings(text, from) {
    for offset in 0..first.size {
      seen = matched(wanted, 0, first.bytes[offset..]) else continue
      return (Span { from, to: end_of_match(text, from, wanted, seen) else continue }, offset)
    }
  }

  none
}

// Where a match ends, if the token at `from` has its first `seen` bytes.
fn end_of_match(text: Prose, from: Size, wanted: Str, seen: Size) -> Size? {
  var counts = Set.of([seen]), to = from + 1
  while not counts.has(wanted.size) {
    if counts.size == 0 or to == text.paragraph_around(from).to { return none }
    ways = spaced_spellings(text, to)
    counts =
      Set.of(counts.keys().flat_map(count => ways.filter_map(way => matched(wanted, count, way))))
    to += 1
  }

  to
}

// How many bytes of `wanted` are matched once `next` follows the first `seen`, if it fits there.
fn matched(wanted: [u8], seen: Size, next: [u8]) -> Size? {
  end = min(wanted.size, seen + next.size)
  if next.starts_with(wanted[seen..end]) { end } else { none }
}

// The ways to type a token. A hyphen that ends a line may be left out.
fn spellings(text: Prose, position: Size) -> List<Text> {
  token = text.tokens[position]
  broken = text.breaks.get(position) else return [as_typed(token.text)]
  if not broken.is_mended() and not token.is_hyphen() { return ["-"] }
  [as_typed("{broken.head}-{broken.tail}"), as_typed(broken.head + broken.tail)]
}

// The same, with the gap before it. After a dash that ends a line, a space may be typed or not.
fn spaced_spellings(text: Prose, position: Size) -> List<Text> {
  closed_up = spellings(text, position)
  if not text.tokens[position].follows_space { return closed_up }
  spaced = closed_up.map(way => " {way}")
  if text.gap_before(position) == "|" { spaced + closed_up } else { spaced }
}

// The next word after a phrase, or the last before it, passing over punctuation.
pub fn word_beside(text: Prose, span: Span, is_forward: Bool) -> Span? {
  position = if is_forward {
    span.to + (try text.tokens[span.to..].find_where(token => token.is_word))
  } else {
    try text.tokens[..span.from].find_last_where(token => token.is_word)
  }

  whole_words.around(text, Span.at(position))
}

pub type Stretch = take_next | drop_last | take_previous | drop_first

// A phrase is never emptied, and never leaves its paragraph.
pub fn stretched(text: Prose, span: Span, stretch: Stretch) -> Span {
  position = match stretch {
    :take_next => Int(span.to)
    :drop_last => span.to - 1
    :take_previous => Int(span.from) - 1
    :drop_first => span.from
  }

  if not text.paragraph_around(span.from).has(position) { return span }

  word = whole_words.around(text, Span.at(position))
  match stretch {
    :take_next | :take_previous => span.joined(word)
    _ if word.covers(span) => span
    :drop_last => Span { from: span.from, to: word.from }
    :drop_first => Span { from: word.to, to: span.to }
  }
}

// A phrase with a few words on each side, spaced so that the three parts can be run together.
pub data Context { before: Text, phrase: Text, after: Text }

pub fn context(text: Prose, span: Span, reach: Size = 4) -> Context {
  paragraph = text.paragraph_around(span.from)
  near = Span {
    from: max(paragraph.from, Int(span.from) - reach),
    to: min(paragraph.to, span.to + reach),
  }

  var wide = whole_words.around(text, near.joined(span))

  // It would look odd to begin with the comma of a word that's left out.
  while wide.from < span.from
      and not (text.tokens[wide.from].is_word or text.tokens[wide.from].follows_space) {
    wide.from += 1
  }

  Context {
    before: text.quote(Span { from: wide.from, to: span.from }) + gap_inside(text, wide, span.from),
    phrase: text.quote(span),
    after: gap_inside(text, wide, span.to) + text.quote(Span { from: span.to, to: wide.to }),
  }
}

fn gap_inside(text: Prose, span: Span, position: Size) -> Text {
  if span.from < position < span.to { text.gap_before(position) } else { "" }
}
