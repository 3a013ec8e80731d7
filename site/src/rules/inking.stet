// Cuts a line or a paragraph into the pieces that are drawn in different inks.
import ./proofs { Proofs }
import ./prose { Prose }
import ./span { Span }
import ./tokens { Token }

pub type Ink = plain | changed | overlapping | queried | kept | likely

pub data Stroke { span: Span, ink: Ink }

// A piece `is_lit` if it's part of the phrase that she's working on.
pub data Piece { from: Size, follows_space: Bool, text: Text, ink: Ink, is_lit: Bool }

pub fn likely(sentence: Span?) -> List<Stroke> {
  [Stroke { span: sentence else return [], ink: :likely }]
}

pub fn paragraph(text: Prose, span: Span, strokes: [Stroke], lit: Span?) -> List<Piece> {
  pieces(text.tokens[span.from..span.to], span.from, strokes, lit)
}

// A line as it was typeset, with its part of any word that's broken at either end.
pub fn line(proofs: Proofs, index: Size, strokes: [Stroke], lit: Span?) -> List<Piece> {
  (span, carried) = (proofs.shown_on(Span.at(index)), proofs.lines[index].carried)
  var shown: List<Token> = proofs.prose.tokens[span.from..span.to]
  if not carried.is_empty() { shown[0].text = carried }

  broken_off = proofs.broken_off(index)
  if not broken_off.is_empty() and edit shown.last() is some(word) {
    word.text = "{word.text.trim_suffix(broken_off)}-"
  }

  pieces(shown, span.from, strokes, lit)
}

// Where strokes overlap, the earlier one shows.
fn pieces(shown: [Token], start: Size, strokes: [Stroke], lit: Span?) -> List<Piece> {
  var found = List<Piece>()
  for offset, token in shown {
    ink = strokes.first_where(stroke => stroke.span.has(start + offset))?.ink else Ink.plain
    is_lit = lit is some(span) and span.has(start + offset)
    follows_space = offset > 0 and token.follows_space
    if edit found.last() is some(piece) and piece.ink == ink and piece.is_lit == is_lit {
      piece.text.add(if follows_space { " {token.text}" } else { token.text })
    } else {
      found.push(Piece { from: start + offset, follows_space, text: token.text, ink, is_lit })
    }
  }

  found
}
