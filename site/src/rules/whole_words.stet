// What counts as a whole word, for a run, for the sheet's count and for the ends of a phrase. It
// may be several tokens, since "can’t" is three.
import ./prose { Prose }
import ./span { Span }
import ./tokens

// Whether the gap before this token is inside a word such as "haven’t", or one with soft hyphens.
fn is_inside_word(text: Prose, position: Size) -> Bool {
  is_inner_mark(text, position) or is_inner_mark(text, Int(position) - 1)
}

fn is_inner_mark(text: Prose, position: Int) -> Bool {
  if position < 1 or position + 1 >= text.tokens.size { return false }
  [before, mark, after] = text.tokens[position - 1..position + 2] else return false
  is_closed_up = not mark.follows_space and not after.follows_space
  (mark.form == "'" or mark.is_soft_hyphen()) and before.is_word and after.is_word and is_closed_up
}

// The span, with the rest of any word that it has a part of.
pub fn around(text: Prose, span: Span) -> Span {
  var from = span.from, to = span.to
  while is_inside_word(text, from) { from -= 1 }
  while is_inside_word(text, to) { to += 1 }
  Span { from, to }
}

pub fn begins_word(text: Prose, position: Size) -> Bool { not is_inside_word(text, position) }

// The "tide" of "tide’s" counts as a word, but not the "can" of "can’t".
pub fn ends_word(text: Prose, position: Size) -> Bool {
  rest = Span { from: position, to: around(text, Span { from: position, to: position }).to }
  tokens.form_of(text.running_text(rest)) is "" | "'s"
}

// Where a phrase stands as whole words, whatever its case.
pub fn appearances(text: Prose, phrase: Str, within: Span) -> List<Span> {
  text.token_matches(phrase, within)
    .filter(span => begins_word(text, span.from) and ends_word(text, span.to))
}
