// The text of a PDF as it's pasted, which has running heads and folios but no markers.
import unicode
import ./tokens { is_dash, tidy }

// `feeds` counts the form feeds above it. Blank lines are only noted in `follows_blank`.
pub data PdfLine { text: Text, follows_blank: Bool, feeds: Size, numbers: List<Int>, wording: Text }

pub fn PdfLine.has_letters(self) -> Bool { @wording.char_list().any(unicode.is_letter) }

pub type PdfText { pub readonly lines: List<PdfLine>, pub readonly feeds: Size }
  claim every later, line in @lines {
    every earlier in 0..later { @lines[earlier].feeds <= line.feeds }
  }

pub fn PdfText.read(pasted: Str) -> PdfText {
  var lines = List<PdfLine>(), feeds = 0, follows_blank = false
  for row in pasted.lines() {
    // A form feed ends a line too, but one that's at either end of a line makes no blank one.
    parts = row.split('\u{c}').list()
    for index, text in parts {
      if index > 0 { feeds += 1 }
      if unicode.trim(text).is_empty() {
        follows_blank = follows_blank or parts.size == 1
        continue
      }

      (numbers, wording) = (numbers_of(text), wording_of(text))
      lines.push(PdfLine { text, follows_blank, feeds, numbers, wording })
      follows_blank = false
    }
  }

  PdfText { lines, feeds }
}

// Its first word and its last, if they're numbers. A hyphen doesn't part words as a dash does, so
// "12-year-old" has none.
fn numbers_of(line: Str) -> List<Int> {
  words = unicode.split_where(line, parts_words)
    .map(word => unicode.trim_where(word, is_dash))
    .filter(word => not word.is_empty())
  [words.first(), words.last()].filter_map(word => word?.parse_digits(10))
}

fn parts_words(c: Char) -> Bool {
  is_hyphen = c is '-' | '\u{2010}' | '\u{2011}'
  c.is_space() or is_bracket(c) or (is_dash(c) and not is_hyphen)
}

// Unicode counts the low quotation marks among the brackets.
fn is_bracket(c: Char) -> Bool {
  if c is '„' | '‚' { return false }
  c is '<' | '>' or unicode.category(c) is :open_punctuation | :close_punctuation
}

// A line without its digits, which is the same on every page for a running head.
fn wording_of(line: Str) -> Text { tidy(unicode.split_where(line, unicode.is_digit).join("")) }
