// Cuts text into words and punctuation marks, which are the smallest things that can be corrected.
import unicode

// `form` is what's compared when looking for a word's other appearances. It ignores case and keeps
// accents, since "si" and "sí" are different words. `plain` also ignores how the word was typeset.
pub data Token { text: Text, form: Text, plain: Text, is_word: Bool, follows_space: Bool }

// A soft hyphen marks where a word may be broken, and is only seen at the end of a line.
pub fn Token.is_soft_hyphen(self) -> Bool { @text == "\u{ad}" }

pub fn Token.is_hyphen(self) -> Bool { @text is "-" | "\u{2010}" or @is_soft_hyphen() }

// Hyphens count too.
pub fn Token.is_dash(self) -> Bool { @is_soft_hyphen() or @text.char_list().any(is_dash) }

pub fn is_dash(c: Char) -> Bool { unicode.category(c) == :dash_punctuation }

// Chinese, Japanese, Thai and Lao don't put spaces between words, so each character is a token.
fn stands_alone(c: Char) -> Bool {
  c is '\u{e00}'..='\u{eff}' | '\u{3040}'..='\u{30ff}' | '\u{3400}'..='\u{9fff}'
}

fn continues_word(c: Char) -> Bool { unicode.is_word_char(c) and not stands_alone(c) }

pub fn form_of(text: Str) -> Text { unicode.lower(unicode.nfc(text)).replace("’", "'") }

// A form without its ligatures, or the number of a footnote. A code such as "B12" keeps its number.
pub fn plain_of(form: Str) -> Text {
  (word, _) = unicode.split_suffix_where(form, c => c.is_digit())
  bare = if word.size < form.size and word.char_count() >= 3 { word } else { form }
  (_, from_ligature) = unicode.split_prefix_where(bare, c => c is not 'ﬀ'..='ﬆ')
  if from_ligature.is_empty() { bare } else { unicode.nfkc(bare) }
}

pub fn tokenize(text: Str) -> List<Token> {
  var found = List<Token>()
  for chunk in unicode.words(text) {
    var rest = chunk, follows_space = true
    while not rest.is_empty() {
      (piece, after) = cut_token(rest)
      is_word = piece.char_list().all(unicode.is_word_char)
      form = form_of(piece)
      found.push(Token { text: piece, form, plain: plain_of(form), is_word, follows_space })
      (rest, follows_space) = (after, false)
    }
  }

  found
}

fn cut_token(text: Str) -> (Str, Str) {
  (word, after) = unicode.split_prefix_where(text, continues_word)
  if not word.is_empty() { return (word, after) }
  mark = unicode.first_graphemes(text, 1)
  (mark, text[mark.size..])
}

// Each token as it was typeset, with a space between two wherever there was one.
pub spec fn spelled(tokens: [Token]) -> [u8] {
  last = tokens.last() else return []
  gap = if tokens.size > 1 and last.follows_space { " " } else { "" }
  spelled(tokens[..tokens.size - 1]) + gap.bytes + last.text.bytes
}

pub fn text_of(tokens: [Token]) -> Text {
  claim result.bytes == spelled(tokens)

  var text = ""
  for index, token in tokens {
    if index > 0 and token.follows_space { text.add(" ") }
    text.add(token.text)
  }

  text
}

// The text with single spaces between its words, and none around them.
pub fn tidy(text: Str) -> Text { unicode.words(text).join(" ") }

expect tokenize("—¿Qué?  l’île").map(it => it.text) == ["—", "¿", "Qué", "?", "l", "’", "île"]
expect tokenize("引き波 Ola").map(it => it.form) == ["引", "き", "波", "ola"]
expect form_of("SI\u{301}") == "sí"
expect tokenize("Oﬃce3 B12 1984").map(it => it.plain) == ["office", "b12", "1984"]

test "tokens lose nothing but extra spaces" (text: Text) {
  expect text_of(tokenize(text)) == tidy(text)
}

test "a word that she marks is found again by its form" {
  for word in tokenize("İzmir ΟΔΟΣ STRAẞE SI\u{301} हिन्दी قَلْب น้ำ 引き波 파도 Ǆep") {
    expect tokenize(form_of(word.text)).map(token => token.form) == [word.form]
  }
}
