// Puts a run's new wording in its old one's place, within the text of one change.
import ./articles
import ./bars
import ./capitals
import ./prose { Prose }
import ./span { Span }
import ./swap { Swap }
import ./tokens
import ./whole_words

// `wording` is a change to the phrase at `span`. The result is none if it lacks the old words, with
// their article or without.
pub fn replaced(text: Prose, span: Span, wording: Str, before: Swap, after: Swap) -> Text? {
  var words = Prose()
  words.add(bars.tokens_of(text, span, wording))
  bare_places = places_of(articles.bare(before.now), words)
  if bare_places.is_empty() { return none }

  var out = "", done: Size = 0
  for bare in bare_places {
    with_article = places_of(before.now, words).first_where(place => place.to == bare.to)
    (found, former, latest) = match with_article {
      some(whole) => (whole, before, after)
      none => (bare, before.without_articles(), after.without_articles())
    }

    is_new = is_within(found, latest.now, words) or is_within(bare, articles.bare(after.now), words)
    if found.from < done or is_new { continue }
    out.add(spaced(words, Span { from: done, to: found.from }))
    out.add(words.gap_before(found.from))
    reads = capitals.called_for(words, found, text, span)
    out.add(capitals.reworded(words.quote(found), reads, former, latest))
    done = found.to
  }

  tokens.tidy(out + spaced(words, Span { from: done, to: words.tokens.size }))
}

fn places_of(phrase: Str, words: Prose) -> List<Span> {
  whole_words.appearances(words, phrase, words.whole())
}

// The "undertow" of "cold undertow" is. Words that differ only in their capitals aren't.
fn is_within(found: Span, longer: Str, words: Prose) -> Bool {
  places_of(longer, words).any(place => place.covers(found) and place != found)
}

// Some words, with the gap before them.
fn spaced(words: Prose, span: Span) -> Text {
  if span.is_empty() { "" } else { words.gap_before(span.from) + words.quote(span) }
}
