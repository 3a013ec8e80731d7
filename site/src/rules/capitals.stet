// Which capitals a run's wording gets. A capital that belongs to a passage, because a sentence
// begins there or it's set in capitals, stays with that passage. One that belongs to the wording,
// as a name's does, goes wherever the wording goes.
import unicode
import ./articles
import ./prose { Prose, ends_sentence }
import ./span { Span }
import ./swap { Swap }

fn is_in_capitals(words: Str) -> Bool {
  letters = words.char_list().filter(unicode.is_letter)
  letters.size >= 2 and letters.all(unicode.is_upper)
}

fn has_capital(text: Str) -> Bool { text.first_chars(1).char_list().any(unicode.is_upper) }

// The swap's new words, as they're offered for a phrase that `reads` like this. A capital that both
// the old and the new words had is taken to be the sentence's, and isn't passed on.
pub fn offered(swap: Swap, reads: Str) -> Text {
  if is_in_capitals(reads) { return unicode.upper(swap.now) }
  Swap { was, now } = as_in_running_text(swap)
  match (has_capital(was), has_capital(reads)) {
    (false, true) => with_capital(now)
    (true, false) => without_sentence_capital(now)
    else => now
  }
}

fn with_capital(words: Str) -> Text {
  initial = words.first_chars(1)
  unicode.upper(initial) + words[initial.size..]
}

// The first capital of "UFO" or "McTow" isn't the sentence's.
fn without_sentence_capital(words: Str) -> Text {
  initial = words.first_chars(1)
  rest = words[initial.size..]
  if rest.cut(' ').0.char_list().any(unicode.is_upper) { return words }
  unicode.lower(initial) + rest
}

// If both the old and the new words are in capitals, that's just how their passage was set.
pub fn as_in_running_text(swap: Swap) -> Swap {
  if not (is_in_capitals(swap.was) and is_in_capitals(swap.now)) { return swap }
  Swap { was: unicode.lower(swap.was), now: unicode.lower(swap.now) }
}

// The capitals of a swap whose new words are about to lose their article. That had the sentence's
// capital, so old words with no article of their own give theirs up too.
pub fn behind_article(swap: Swap) -> Swap {
  plain = as_in_running_text(swap)
  if articles.has_one(plain.was) { plain } else { Swap { ..plain, was: unicode.lower(plain.was) } }
}

// The same wording for other words. A name keeps its capital, though they may have had one too.
pub fn moved_to(swap: Swap, was: Str) -> Swap {
  plain = unicode.lower(was)
  is_name = offered(swap, plain) != unicode.lower(swap.now)
  reads = if is_name { plain[..] } else { was }
  Swap { was: reads, now: offered(swap, reads) }
}

// A reworded run's new words, where a change has the old ones as `found`. That's what the run would
// have offered for `reads`, unless she gave the old words capitals of her own.
pub fn reworded(found: Str, reads: Str, before: Swap, after: Swap) -> Text {
  as_offered = offered(before, reads)
  if is_in_capitals(found) and not is_in_capitals(as_offered) { return unicode.upper(after.now) }
  offered(after, if has_capital(found) == has_capital(as_offered) { reads } else { found })
}

// Text that has the capitals that are called for at `found`, among the `words` of a change to the
// phrase at `span`. The first word goes by the phrase's, and any other only has one for beginning a
// sentence.
pub fn called_for(words: Prose, found: Span, text: Prose, span: Span) -> Text {
  (phrase, wording) = (text.quote(span), words.quote(words.whole()))
  if is_in_capitals(phrase) and wording == unicode.upper(wording) { return phrase }

  earlier = words.tokens[..found.from]
  word = if not earlier.any(token => token.is_word) {
    text.tokens[span.from..span.to].first_where(token => token.is_word)?.text else ""
  } else if ends_sentence(earlier) {
    words.quote(found)
  } else {
    ""
  }

  word.first_chars(1)
}
