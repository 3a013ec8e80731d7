// A text as tokens and paragraphs. The original is one of these, and so are the words of the
// proofs.
import unicode
import ./span { Span }
import ./tokens { Token }

// A line of the proofs ends in this hyphen or dash, with no space before it. If the mark was taken
// to be the typesetter's, `head` and `tail` are the halves of one token. Otherwise they're empty,
// and the mark is a token itself.
pub data Break { head: Text = "", mark: Text, tail: Text = "" }

pub fn Break.is_mended(self) -> Bool { not @tail.is_empty() }

// `breaks` goes by the position of the token that has each.
pub type Prose {
  pub readonly tokens: List<Token> = [],
  pub readonly paragraphs: List<Span> = [],
  pub readonly breaks: Map<Int, Break> = Map(),
}
  // The paragraphs take up all of the text, in order.
  claim (@paragraphs.first()?.from else 0) == 0 and (@paragraphs.last()?.to else 0) == @tokens.size
  claim every index in 1..@paragraphs.size { @paragraphs[index].from == @paragraphs[index - 1].to }

pub fn Prose.new() -> Prose { Prose {} }

// Paragraphs are separated by blank lines, or else there's one on each line.
pub fn Prose.parse(pasted: Str) -> Prose {
  lines = unicode.trim(pasted).lines().map(line => tokens.tokenize(line))
  is_line_each = has_paragraph_on_each(lines)

  var prose = Prose {}
  for index, line in lines {
    prose.add(line, starts_paragraph: index == 0 or is_line_each or lines[index - 1].is_empty())
  }

  prose
}

// Such a text may still have blank lines, around its headings. But its lines end with their
// sentences, which those of a wrapped paragraph seldom do.
fn has_paragraph_on_each(lines: [List<Token>]) -> Bool {
  var ended = 0, run_on = 0
  for index in 1..lines.size {
    if lines[index - 1].is_empty() or lines[index].is_empty() { continue }
    if ends_sentence(lines[index - 1]) { ended += 1 } else { run_on += 1 }
  }

  ended > run_on or lines.all(line => not line.is_empty())
}

pub fn Prose.add(edit self, more: [Token], starts_paragraph: Bool = false) {
  if more.is_empty() { return }
  start = @tokens.size
  @tokens.extend(more)
  from = if starts_paragraph { start } else { @paragraphs.pop()?.from else start }
  @paragraphs.push(Span { from, to: @tokens.size })
}

// Notes that the hyphen or dash that ends the text also ends a line.
pub fn Prose.break_line(edit self) {
  @breaks[@tokens.size - 1] = Break { mark: @tokens[@tokens.size - 1].text.replace("\u{ad}", "-") }
}

// Makes one word of the half word and the hyphen that end the text, and `tail`.
pub fn Prose.mend_last_word(edit self, tail: Str) {
  @tokens.pop()
  @paragraphs[@paragraphs.size - 1].to = @tokens.size
  hyphen = @breaks.swap_remove(@tokens.size) else panic("the hyphen ended a line")
  @breaks[@tokens.size - 1] = Break { ..hyphen, head: @tokens[@tokens.size - 1].text, tail }
  edit word = @tokens[@tokens.size - 1]
  word.text.add(tail)
  word.form = tokens.form_of(word.text)
  word.plain = tokens.plain_of(word.form)
}

pub fn Prose.remove_space_before(edit self, position: Size) {
  @tokens[position].follows_space = false
}

pub fn Prose.whole(self) -> Span { Span { from: 0, to: @tokens.size } }

// What's quoted between this token and the one before it.
pub fn Prose.gap_before(self, position: Size) -> Text {
  // No space is added after a mark that was closed up, and all other spacing is as it was set.
  spec follows_mark = @breaks.get(position - 1)?.tail == ""
  claim (result == "|") == follows_mark
  claim follows_mark or result == if @tokens[position].follows_space { " " } else { "" }

  if @breaks.get(Int(position) - 1) is some(above) and not above.is_mended() { return "|" }
  if @tokens[position].follows_space { " " } else { "" }
}

fn Prose.as_set(self, position: Size) -> Text {
  // No hyphen or dash is dropped.
  claim match @breaks.get(position) {
    some(it) => result.starts_with("{it.head}{it.mark}") or result == it.mark
    none => result == @tokens[position].text
  }

  broken = @breaks.get(position) else return @tokens[position].text
  if broken.is_mended() { "{broken.head}{broken.mark}|{broken.tail}" } else { broken.mark }
}

pub spec fn Prose.quoted(self, from: Size, to: Size) -> [u8] {
  if to <= from or to > @tokens.size { return [] }
  gap = if to - 1 > from { @gap_before(to - 1) } else { "" }
  @quoted(from, to - 1) + gap.bytes + @as_set(to - 1).bytes
}

// A phrase as it was set, with a bar at each break inside it, as in "morn-|ing" or "said—|and".
pub fn Prose.quote(self, span: Span) -> Text {
  require span.to <= @tokens.size
  claim result.bytes == @quoted(span.from, span.to)

  var text = ""
  for position in span.from..span.to {
    if position > span.from { text.add(@gap_before(position)) }
    text.add(@as_set(position))
  }

  text
}

// A phrase with its breaks guessed away. It's for comparing passages, and not for the typesetter.
pub fn Prose.running_text(self, span: Span) -> Text {
  require span.to <= @tokens.size
  claim result.bytes == tokens.spelled(@tokens[span.from..span.to])

  tokens.text_of(@tokens[span.from..span.to])
}

// The number of the paragraph that has this token, counting from 0.
pub fn Prose.paragraph_at(self, position: Size) -> Size {
  claim if position < @tokens.size {
    result < @paragraphs.size and @paragraphs[result].has(position)
  }

  claim every index, paragraph in @paragraphs {
    if paragraph.has(position) { index == result }
  }

  @paragraphs.partition_point(paragraph => paragraph.to <= position)
}

pub fn Prose.paragraph_around(self, position: Size) -> Span { @paragraphs[@paragraph_at(position)] }

// The tokens of the paragraphs from `first` up to, but not including, `end`.
pub fn Prose.span_of_paragraphs(self, first: Size, end: Size) -> Span {
  Span {
    from: @paragraphs.get(first)?.from else @tokens.size,
    to: @paragraphs.get(end)?.from else @tokens.size,
  }
}

pub fn Prose.sentence_around(self, position: Size) -> Span {
  paragraph = @paragraph_around(position)
  var from = position, to = position + 1
  while from > paragraph.from and not @starts_sentence(from) { from -= 1 }
  while to < paragraph.to and not @starts_sentence(to) { to += 1 }
  Span { from, to }
}

// The sentences of some whole paragraphs.
pub fn Prose.sentences(self, span: Span) -> List<Span> {
  var found = List<Span>(), from = span.from
  while from < span.to {
    sentence = @sentence_around(from)
    found.push(sentence)
    from = sentence.to
  }

  found
}

fn Prose.starts_sentence(self, position: Size) -> Bool {
  token = @tokens[position]
  is_lower_case = token.text.first_chars(1).char_list().any(unicode.is_lower)
  token.follows_space and not is_lower_case and ends_sentence(@tokens[..position])
}

// Whether there's a full stop, or the like, after the last word.
pub fn ends_sentence(text: [Token]) -> Bool {
  last_word = text.find_last_where(token => token.is_word) else 0
  text[last_word..].any(token => token.text is "." | "?" | "!" | "…" | "。")
}

// These tokens are the phrase's, whatever their case. If there are several, they're in one
// paragraph.
pub spec fn Prose.spells(self, phrase: Str, span: Span) -> Bool {
  wanted = tokens.tokenize(phrase)
  if wanted.is_empty() or span.size() != wanted.size or span.to > @tokens.size { return false }
  is_match = every offset, token in wanted { @tokens[span.from + offset].form == token.form }
  is_match and (wanted.size == 1 or @paragraphs.any(paragraph => paragraph.covers(span)))
}

// Where the text has a phrase's tokens, whatever their case. That includes the "can" of "can’t", so
// for whole words use `whole_words.appearances`.
pub fn Prose.token_matches(self, phrase: Str, within: Span) -> List<Span> {
  claim every span in result { within.covers(span) and @spells(phrase, span) }
  claim every span: Span {
    if within.covers(span) and @spells(phrase, span) { result.has(span) }
  }

  wanted = tokens.tokenize(phrase).map(token => token.form)
  first = wanted.first() else return []

  var found = List<Span>()
  for from in within.from..within.to - wanted.size + 1 {
    invariant every seen in found { within.covers(seen) and @spells(phrase, seen) }
    invariant every seen: Span {
      if within.from <= seen.from < from and @spells(phrase, seen) { found.has(seen) }
    }

    if @tokens[from].form != first { continue }
    span = Span { from, to: from + wanted.size }
    is_match = @tokens[from..span.to].map(token => token.form) == wanted
    if is_match and @paragraph_around(from).covers(span) { found.push(span) }
  }

  found
}

// Where a reader would see a word or a phrase, however it was typeset. A phrase is within one
// paragraph, but a word may be broken by the blank line between two pages.
pub fn Prose.readings(self, phrase: Str, within: Span) -> List<Span> {
  claim every span in result { not span.is_empty() }

  wanted = tokens.tokenize(phrase).map(token => token.plain)
  first = wanted.first() else return []

  var found = List<Span>()
  for from in within.from..within.to {
    if not first.starts_with(@tokens[from].plain) { continue }
    span = Span { from, to: @end_of_reading(wanted, from) else continue }
    is_together = wanted.size == 1 or @paragraph_around(from).covers(span)
    if is_together and within.covers(span) { found.push(span) }
  }

  found
}

// The pieces of a broken word still count as words too, in case the hyphen is meant.
fn Prose.end_of_reading(self, wanted: [Text], from: Size) -> Size? {
  claim if result is some(to) { to >= from + wanted.size }

  var at = from
  for plain in wanted {
    if (try @tokens.get(at)).plain == plain {
      at += 1
    } else {
      word = @word_around(at)
      if word.from != at or @plain_form(word) != plain { return none }
      at = word.to
    }
  }

  at
}

// An original that's copied from a PDF or an e-book has words that are in pieces, at the end of a
// line or at each soft hyphen. This has all the pieces.
pub fn Prose.word_around(self, position: Size) -> Span {
  var from = position, to = position + 1
  while @breaks_word(Int(from) - 1) { from -= 2 }
  while @breaks_word(to) { to += 2 }
  Span { from, to }
}

// A phrase as she would type it to look for it.
pub fn Prose.plain_form(self, span: Span) -> Text {
  var plain = ""
  for at in span.from..span.to {
    if at > span.from and @tokens[at].follows_space and not @breaks_word(at - 1) { plain.add(" ") }
    if not @breaks_word(at) { plain.add(@tokens[at].plain) }
  }

  tokens.plain_of(plain)
}

fn Prose.breaks_word(self, at: Int) -> Bool {
  if at < 1 or at + 1 >= @tokens.size { return false }
  hyphen = @tokens[at]
  if hyphen.follows_space or not hyphen.is_hyphen() { return false }
  tail = @tokens[at + 1]
  @tokens[at - 1].is_word and tail.is_word and (tail.follows_space or hyphen.is_soft_hyphen())
}
