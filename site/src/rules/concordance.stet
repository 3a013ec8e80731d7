// The author's vocabulary, from which the page suggests the word behind a change, and its forms.
import text_search { fold }
import ./book { Book }
import ./prose { Prose }
import ./span { Span }
import ./tokens

// Where each word of the original appears.
pub type Concordance { positions: Map<Text, List<Size>> }

pub fn Concordance.of(original: Prose) -> Concordance {
  var positions = Map<Text, List<Size>>()
  for position, token in original.tokens {
    word = original.word_around(position)
    if token.is_word { positions.get_or_insert(token.plain, []).push(position) }
    if word.from == position and word.size() > 1 {
      positions.get_or_insert(original.plain_form(word), []).push(position)
    }
  }

  Concordance { positions }
}

pub fn Concordance.count(self, original: Prose, phrase: Str) -> Size {
  @positions.get(tokens.form_of(phrase))?.size else original.readings(phrase, original.whole()).size
}

// The words of the original that `was` may translate at `phrase`, likeliest first. A likely word is
// near the same place, isn't a short one such as "the", and is in the same passages as `was`.
pub fn Concordance.words_behind(self, book: Book, phrase: Span, was: Str) -> List<Span> {
  passage = book.passage_at(:proof, phrase.from)
  uses = book.proofs.prose.token_matches(was, book.proofs.prose.whole())
  translated = Set.of(uses.map(span => book.pair_at(:proof, span.from)))

  var affinities = Map<Text, Int>(), scored = List<(Int, Span)>()
  for position in passage.original.from..passage.original.to {
    word = book.original.word_around(position)
    if word.from < position { continue }
    form = book.original.plain_form(word)
    places = @positions.get(form) else continue
    if not affinities.has(form) {
      affinities[form] = affinity(Set.of(places.map(at => book.pair_at(:original, at))), translated)
    }

    shortness = max(0, 4 - form.char_count())
    scored.push((affinities[form] - 2 * passage.distance(word, phrase) - 15 * shortness, word))
  }

  scored.sorted_by(((score, _)) => -score).map(((_, span)) => span)
}

const most_offered = 7

// The words to mark, once she has typed some letters. A word or an expression that she has typed in
// full comes first, or a short one might never be among the few that are offered.
pub fn words_offered(book: Book, phrase: Span, likely: [Span], typed: Str) -> List<Span> {
  passage = book.passage_at(:proof, phrase.from)
  exact = book.original.readings(typed, passage.original).sorted_by(span => {
    is_piece = not span.covers(book.original.word_around(span.from))
    (is_piece, passage.distance(span, phrase))
  })

  alike = likely.filter(span => text_search.contains(book.original.plain_form(span), typed.trim()))
  matching = exact + alike.filter(span => not exact.has(span))
  matching[..min(matching.size, most_offered)]
}

// How much the pairs that have two words say for their going together. They always share the pair
// in hand, so that says nothing. A word gets a little just for recurring, since only then can it
// echo.
fn affinity(source: Set<Size>, translated: Set<Size>) -> Int {
  shared = source.count(pair => translated.has(pair)) - 1
  200 * shared / (source.size + translated.size) + (if source.size > 1 { 10 } else { 0 })
}

// Words that look like other forms of these, or like compounds of them, shortest first.
pub fn Concordance.relatives(self, forms: [Text]) -> List<Text> {
  stems = forms.map(form => "{fold(form).first_chars(max(3, form.char_count() - 2))}")
  roots = forms.map(form => fold(form)).filter(root => root.char_count() > 3)
  @words_but(
    forms,
    word => stems.any(stem => word.starts_with(stem)) or roots.any(root => word.contains(root)),
  )
}

pub fn Concordance.containing(self, letters: Str, except: [Text]) -> List<Text> {
  wanted = fold(letters.trim())
  @words_but(except, word => word.contains(wanted))
}

fn Concordance.words_but(self, except: [Text], is_wanted: fn(Str) -> Bool) -> List<Text> {
  found = @positions.keys().filter(word => is_wanted(fold(word)) and not except.has(word))
  found.sorted_by(word => word.char_count())
}
