// Finds the other passages that use the author's word, and what the translation has in each.
import unicode
import ./articles
import ./bars
import ./book { Book }
import ./finding
import ./ledger { Echo, Ledger, Mark, Run }
import ./prose { Prose }
import ./sheet { Instruction }
import ./span { Span }
import ./tokens { form_of }

pub data Swap { was: Text, now: Text }

pub fn Swap.of(run: Run) -> Swap { Swap { was: run.was, now: run.now } }

// A swap is for other passages, so it has none of this one's breaks.
pub fn Swap.at(text: Prose, span: Span, wording: Str) -> Swap {
  Swap.between(text.running_text(span), bars.unbroken(text, span, wording))
}

// Just the words that a correction swaps. If it only adds or cuts, that's the whole phrase, even if
// an article changes to suit.
fn Swap.between(reads: Str, should_read: Str) -> Swap {
  (before, after) = (Prose.parse(reads), Prose.parse(should_read))
  (was, now) = (before.tokens.map(token => token.text), after.tokens.map(token => token.text))
  shorter = min(was.size, now.size)

  // How many tokens the two share at each end.
  var head: Size = 0, tail: Size = 0
  while head < shorter and was[head] == now[head] { head += 1 }
  while head + tail < shorter and was[was.size - 1 - tail] == now[now.size - 1 - tail] { tail += 1 }
  if head + tail == shorter { (head, tail) = (0, 0) }

  // "can’t" for "won’t" isn't "can" for "won".
  while not (finding.begins_word(before, head) and finding.begins_word(after, head)) { head -= 1 }
  while not (finding.ends_word(before, was.size - tail)
      and finding.ends_word(after, now.size - tail)) {
    tail -= 1
  }

  swap = Swap {
    was: before.running_text(Span { from: head, to: was.size - tail }),
    now: after.running_text(Span { from: head, to: now.size - tail }),
  }

  adds = articles.is_article(swap.was) and articles.has_one(swap.now)
  cuts = articles.has_one(swap.was) and articles.is_article(swap.now)
  if not adds and not cuts { return swap }
  Swap { was: before.running_text(before.whole()), now: after.running_text(after.whole()) }
}

// A swap leaves out an article that her correction doesn't alter. This puts it back, if another
// swap for the same words has it.
pub fn Swap.with_article_of(self, other: Swap) -> Swap {
  if @now.is_empty() or articles.has_one(@was) or articles.has_one(@now) { return self }
  article = articles.leading(other.was)
  Swap { was: article + @was, now: article + @now }
}

// What follows the new words' article, which has no capital for beginning a sentence.
pub fn Swap.bare(self) -> Swap {
  Swap { was, now } = @out_of_capitals()
  if not articles.has_one(now) { return self }
  Swap {
    was: if articles.has_one(was) { articles.bare(was) } else { unicode.lower(was) },
    now: articles.bare(now),
  }
}

// The new words, in capitals if `reads` is, or with a capital if it has one. A capital that both
// the old and the new words had is taken to be the sentence's, and isn't passed on.
pub fn Swap.in_place_of(self, reads: Str) -> Text {
  if is_in_capitals(reads) { return unicode.upper(@now) }
  Swap { was, now } = @out_of_capitals()
  if has_capital(reads) == has_capital(was) { return now }
  initial = now.first_chars(1)
  rest = now[initial.size..]
  if has_capital(reads) { return unicode.upper(initial) + rest }

  // The first capital of "UFO" or "McTow" isn't the sentence's.
  if rest.cut(' ').0.char_list().any(unicode.is_upper) {
    now
  } else {
    unicode.lower(initial) + rest
  }
}

// If both are in capitals, that's just how their passage was set.
fn Swap.out_of_capitals(self) -> Swap {
  if not (is_in_capitals(@was) and is_in_capitals(@now)) { return self }
  Swap { was: unicode.lower(@was), now: unicode.lower(@now) }
}

// The same wording for other words. A name keeps its capital, though they may have had one too.
fn Swap.for_words(self, was: Str) -> Swap {
  plain = unicode.lower(was)
  reads = if @in_place_of(plain) == unicode.lower(@now) { was } else { plain[..] }
  Swap { was: reads, now: @in_place_of(reads) }
}

pub fn is_in_capitals(words: Str) -> Bool {
  letters = words.char_list().filter(unicode.is_letter)
  letters.size >= 2 and letters.all(unicode.is_upper)
}

pub fn has_capital(text: Str) -> Bool { text.first_chars(1).char_list().any(unicode.is_upper) }

// "a tide" for "an undertow" also suggests "tide" for "undertow", and "tides" for "undertows". No
// other part of a phrase is offered, since nothing can tell which of its words matters.
fn Swap.variants(self) -> List<Swap> {
  var swaps: List<Swap> = [@out_of_capitals()]
  if articles.has_one(@was) and articles.has_one(@now) { swaps.push(@bare().out_of_capitals()) }
  swaps + swaps.filter(swap => not swap.now.is_empty()).map(swap => swap.in_other_number())
}

fn Swap.in_other_number(self) -> Swap {
  if @was.strip_suffix("s") is some(was) and @now.strip_suffix("s") is some(now) {
    return Swap { was, now }
  }

  Swap { was: "{@was}s", now: "{@now}s" }
}

// How each of a run's queries ends.
pub fn asking_about(wording: Str) -> Text { "Should this echo “{wording}”?" }

// An appearance of the author's word, and what she has decided about it.
pub data Stop { source: Span, decision: Mark? }

// Every appearance of any of the run's forms but the one that she marked, in order. They're found
// in the original alone, so how a passage was translated, or paired, can't hide it.
pub fn other_appearances(run: Run, original: Prose) -> List<Span> {
  // None is missed. Those that share a word, such as "ola" and "la ola", share a stop.
  claim every form in run.forms {
    every span: Span {
      if original.spells(form, span) { is_visited(span, run.source, result) }
    }
  }

  claim every form in run.forms {
    every span in original.readings(form, original.whole()) { is_visited(span, run.source, result) }
  }

  // She's only stopped for the run's forms, never at the word that she marked, and never twice.
  claim every source in result {
    run.forms.any(form => original.spells(form, source))
      or run.forms.any(form => original.readings(form, original.whole()).has(source))
  }

  claim every source in result { not source.overlaps(run.source) }
  claim every index in 1..result.size { result[index - 1].to <= result[index].from }

  exact = run.forms.flat_map(form => original.appearances(form, original.whole()))
  typeset = run.forms.flat_map(form => original.readings(form, original.whole()))
  without_repeats((exact + typeset).sorted_by(span => span.from), run.source)
}

pub spec fn is_visited(span: Span, marked: Span, sources: [Span]) -> Bool {
  span.overlaps(marked) or sources.any(source => source.overlaps(span))
}

fn without_repeats(appearances: [Span], marked: Span) -> List<Span> {
  proved require every span in appearances { not span.is_empty() }
  proved require every index in 1..appearances.size {
    appearances[index - 1].from <= appearances[index].from
  }

  claim every span in appearances { is_visited(span, marked, result) }
  claim every source in result { appearances.has(source) and not source.overlaps(marked) }
  claim every index in 1..result.size { result[index - 1].to <= result[index].from }

  var sources = List<Span>()
  for source in appearances {
    is_repeat = sources.last() is some(last) and last.overlaps(source)
    if not is_repeat and not source.overlaps(marked) { sources.push(source) }
  }

  sources
}

pub fn stops_at(sources: [Span], run: Int, ledger: Ledger) -> List<Stop> {
  // Every source is a stop, which is only undecided if the run has decided nothing about its words.
  claim result.size == sources.size
  claim every index, stop in result {
    stop.source == sources[index] and match stop.decision {
      some(mark) => ledger.marks.has(mark) and is_about(mark, run, stop.source)
      none => ledger.marks.all(mark => not is_about(mark, run, stop.source))
    }
  }

  decided = ledger.marks.filter(mark => mark.echo?.run == run)
  sources.map(source => {
    echo = Echo.at(run, source)
    Stop { source, decision: decided.first_where(mark => mark.decides(echo)) }
  })
}

pub spec fn is_about(mark: Mark, run: Int, source: Span) -> Bool {
  echo = mark.echo else return false
  echo.run == run and max(echo.passage, source.from) < min(echo.passage + echo.length, source.to)
}

// The word that's as far through the translated passage as the author's word is through hers.
pub fn likeliest_word(book: Book, source: Span) -> Span? {
  text = book.proofs.prose
  position = try book.across_from(:original, source.from)
  sentence = text.sentence_around(position)
  words = List
    .filled_by(sentence.size(), offset => sentence.from + offset)
    .filter(at => text.tokens[at].is_word)
  finding.whole_words(text, Span.at(words.min_by(at => (Int(at) - position).abs()) else position))
}

// The change to offer at a stop, or none if it was translated in a way that the run hasn't met.
pub fn proposal(book: Book, run: Run, stops: [Stop], source: Span) -> Instruction? {
  passage = book.passage_at(:original, source.from)
  if passage.proof.is_empty() { return none }
  sources = (stops.map(stop => stop.source) + [run.source])
    .filter(span => passage.original.has(span.from))
    .sorted_by(span => span.from)
  offers = offers_in(book.proofs.prose, passage.proof, known_swaps(book.proofs.prose, run, stops))

  // If the two texts use their words equally often, they're taken to do so in the same order.
  // Otherwise each word of the translation goes with the nearest of the author's.
  own = if offers.size == sources.size {
    List.filled(1, offers[try sources.find(source)])
  } else {
    offers.filter(offer => sources.min_by(span => passage.distance(span, offer.span)) == source)
  }

  // One that's far away most likely translates some other word.
  near =
    own.filter(offer => passage.distance(source, offer.span) <= max(12, passage.proof.size() / 4))
  near.min_by(offer => passage.distance(source, offer.span))
}

// The run learns from each change that she makes along the way.
fn known_swaps(text: Prose, run: Run, stops: [Stop]) -> List<Swap> {
  var swaps: List<Swap> = [Swap.of(run)]
  for stop in stops {
    mark = stop.decision else continue
    swap = Swap.at(text, mark.span, mark.text)
    if mark.kind == :change and not swaps.has(swap) { swaps.push(swap) }
  }

  swaps.flat_map(swap => swap.brought_up_to(run).variants())
}

// A plural, or an echo of her own, stays when its run is reworded. But it mustn't bring back the
// old wording at the passages that are left.
fn Swap.brought_up_to(self, run: Run) -> Swap {
  latest = Swap.of(run)
  if @now == latest.in_place_of(@was) { return latest.for_words(@was) }
  if form_of(@now) == form_of(run.now) { return self }
  given_up = run.given_up.map(wording => form_of(articles.bare(wording)))
  stale = @variants().filter(swap => given_up.has(form_of(articles.bare(swap.now))))

  // An article takes the place of an article, and not of a bare word.
  has_article = articles.has_one(run.now)
  swap = stale.first_where(it => articles.has_one(it.now) == has_article)
    else stale.first()
    else return self
  is_bare = articles.has_one(run.was) and not articles.has_one(swap.now)
  (if is_bare { latest.bare() } else { latest }).for_words(swap.was)
}

fn offers_in(text: Prose, within: Span, swaps: [Swap]) -> List<Instruction> {
  var offers = List<Instruction>()
  for swap in swaps {
    for span in finding.whole_appearances(text, swap.was, within) {
      if offers.any(offer => offer.span.overlaps(span)) { continue }
      offers.push(Instruction { span, wording: swap.in_place_of(text.quote(span)) })
    }
  }

  offers.sorted_by(offer => offer.span.from)
}
