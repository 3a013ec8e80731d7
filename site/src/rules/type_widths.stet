// How wide text is in a typical book face. These are Times's widths, in thousandths of an em.
import text_search
import unicode
import ./proofs { Proofs }
import ./inking

pub const indent = 1000

table ascii_width(c: Char) -> Int {
  ' ' or ',' or '.'                      => 250
  'i' or 'j' or 'l' or 't' or ':' or ';' => 278
  'f' or 'r' or 'I' or '-' or '!' or '\'' or '(' or ')' => 333
  's' or 'J'                             => 389
  'a' or 'c' or 'e' or 'z' or '?' or '"' => 444
  'F' or 'P' or 'S'                      => 556
  'E' or 'L' or 'T' or 'Z'               => 611
  'B' or 'C' or 'R'                      => 667
  'm'                                    => 778
  'M' or 'W'                             => 920
  'w' or 'A'..='Z'                       => 722
  else                                   => 500
}

fn char_width(c: Char) -> Int {
  match c {
    ' '..='~' => ascii_width(c)
    '‘' | '’' => 333
    '“' | '”' => 444
    '—' | '…' => 1000
    // An accented letter is as wide as its plain one.
    else => match text_search.fold("{c}").char_list() {
      [plain] if plain is 'a'..='z' =>
        ascii_width(if unicode.is_upper(c) { plain.upper_ascii() } else { plain })
      else => 500 * unicode.char_width(c)
    }
  }
}

pub fn width(text: Str) -> Int { text.char_list().sum(char_width) }

pub fn line_width(proofs: Proofs, index: Size) -> Int {
  text = inking.line(proofs, index, [], none).sum(piece => width(piece.text))
  if proofs.opens_paragraph(index) { indent + text } else { text }
}

// The width of the typesetter's column, judged by the fuller lines near the front of the book.
pub fn measure(proofs: Proofs) -> Int {
  widths = List.filled_by(min(proofs.lines.size, 1000), index => line_width(proofs, index))
  widths.sorted()[widths.size * 19 / 20]
}

expect width("mill") == 778 + 3 * 278
expect width("Émile’s café") == width("Emile's cafe")
