// Finds the other passages that use the author's word, and what the translation has in each.
import ./articles
import ./book { Book }
import ./capitals
import ./finding
import ./ledger { Echo, Ledger, Mark, Run }
import ./prose { Prose }
import ./sheet { Instruction }
import ./span { Span }
import ./swap { Swap }
import ./tokens { form_of }

// How each of a run's queries ends.
pub fn asking_about(wording: Str) -> Text { "Should this echo “{wording}”?" }

// An appearance of the author's word, and what she has decided about it.
pub data Stop { source: Span, decision: Mark? }

// Every appearance of any of the run's forms but the one that she marked, in order. They're found
// in the original alone, so how a passage was translated, or paired, can't hide it.
pub fn other_appearances(run: Run, original: Prose) -> List<Span> {
  // None is missed. Those that share a word, such as "ola" and "la ola", share a stop.
  claim every form in run.forms {
    every span: Span {
      if original.spells(form, span) { is_visited(span, run.source, result) }
    }
  }

  claim every form in run.forms {
    every span in original.readings(form, original.whole()) { is_visited(span, run.source, result) }
  }

  // She's only stopped for the run's forms, never at the word that she marked, and never twice.
  claim every source in result {
    run.forms.any(form => original.spells(form, source))
      or run.forms.any(form => original.readings(form, original.whole()).has(source))
  }

  claim every source in result { not source.overlaps(run.source) }
  claim every index in 1..result.size { result[index - 1].to <= result[index].from }

  exact = run.forms.flat_map(form => original.appearances(form, original.whole()))
  typeset = run.forms.flat_map(form => original.readings(form, original.whole()))
  without_repeats((exact + typeset).sorted_by(span => span.from), run.source)
}

pub spec fn is_visited(span: Span, marked: Span, sources: [Span]) -> Bool {
  span.overlaps(marked) or sources.any(source => source.overlaps(span))
}

fn without_repeats(appearances: [Span], marked: Span) -> List<Span> {
  proved require every span in appearances { not span.is_empty() }
  proved require every index in 1..appearances.size {
    appearances[index - 1].from <= appearances[index].from
  }

  claim every span in appearances { is_visited(span, marked, result) }
  claim every source in result { appearances.has(source) and not source.overlaps(marked) }
  claim every index in 1..result.size { result[index - 1].to <= result[index].from }

  var sources = List<Span>()
  for source in appearances {
    is_repeat = sources.last() is some(last) and last.overlaps(source)
    if not is_repeat and not source.overlaps(marked) { sources.push(source) }
  }

  sources
}

pub fn stops_at(sources: [Span], run: Int, ledger: Ledger) -> List<Stop> {
  // Every source is a stop, which is only undecided if the run has decided nothing about its words.
  claim result.size == sources.size
  claim every index, stop in result {
    stop.source == sources[index] and match stop.decision {
      some(mark) => ledger.marks.has(mark) and is_about(mark, run, stop.source)
      none => ledger.marks.all(mark => not is_about(mark, run, stop.source))
    }
  }

  decided = ledger.marks.filter(mark => mark.echo?.run == run)
  sources.map(source => {
    echo = Echo.at(run, source)
    Stop { source, decision: decided.first_where(mark => mark.decides(echo)) }
  })
}

pub spec fn is_about(mark: Mark, run: Int, source: Span) -> Bool {
  echo = mark.echo else return false
  echo.run == run and max(echo.passage, source.from) < min(echo.passage + echo.length, source.to)
}

// The word that's as far through the translated passage as the author's word is through hers.
pub fn likeliest_word(book: Book, source: Span) -> Span? {
  text = book.proofs.prose
  position = try book.across_from(:original, source.from)
  sentence = text.sentence_around(position)
  words = List
    .filled_by(sentence.size(), offset => sentence.from + offset)
    .filter(at => text.tokens[at].is_word)
  finding.whole_words(text, Span.at(words.min_by(at => (Int(at) - position).abs()) else position))
}

// The change to offer at a stop, or none if it was translated in a way that the run hasn't met.
pub fn proposal(book: Book, run: Run, stops: [Stop], source: Span) -> Instruction? {
  passage = book.passage_at(:original, source.from)
  if passage.proof.is_empty() { return none }
  sources = (stops.map(stop => stop.source) + [run.source])
    .filter(span => passage.original.has(span.from))
    .sorted_by(span => span.from)
  offers = offers_in(book.proofs.prose, passage.proof, known_swaps(book.proofs.prose, run, stops))

  // If the two texts use their words equally often, they're taken to do so in the same order.
  // Otherwise each word of the translation goes with the nearest of the author's.
  own = if offers.size == sources.size {
    List.filled(1, offers[try sources.find(source)])
  } else {
    offers.filter(offer => sources.min_by(span => passage.distance(span, offer.span)) == source)
  }

  // One that's far away most likely translates some other word.
  near =
    own.filter(offer => passage.distance(source, offer.span) <= max(12, passage.proof.size() / 4))
  near.min_by(offer => passage.distance(source, offer.span))
}

// The run learns from each change that she makes along the way.
fn known_swaps(text: Prose, run: Run, stops: [Stop]) -> List<Swap> {
  var swaps: List<Swap> = [run.swap()]
  for stop in stops {
    mark = stop.decision else continue
    swap = Swap.at(text, mark.span, mark.text)
    if mark.kind == :change and not swaps.has(swap) { swaps.push(swap) }
  }

  swaps.flat_map(swap => brought_up_to(swap, run).variants())
}

// A plural, or an echo of her own, stays when its run is reworded. But it mustn't bring back the
// old wording at the passages that are left.
fn brought_up_to(learned: Swap, run: Run) -> Swap {
  latest = run.swap()
  if learned.now == capitals.offered(latest, learned.was) {
    return capitals.moved_to(latest, learned.was)
  }

  if form_of(learned.now) == form_of(run.now) { return learned }
  given_up = run.given_up.map(wording => form_of(articles.bare(wording)))
  stale = learned.variants().filter(swap => given_up.has(form_of(articles.bare(swap.now))))

  // An article takes the place of an article, and not of a bare word.
  has_article = articles.has_one(run.now)
  swap = stale.first_where(it => articles.has_one(it.now) == has_article)
    else stale.first()
    else return learned
  is_bare = articles.has_one(run.was) and not articles.has_one(swap.now)
  capitals.moved_to(if is_bare { latest.without_articles() } else { latest }, swap.was)
}

fn offers_in(text: Prose, within: Span, swaps: [Swap]) -> List<Instruction> {
  var offers = List<Instruction>()
  for swap in swaps {
    for span in finding.whole_appearances(text, swap.was, within) {
      if offers.any(offer => offer.span.overlaps(span)) { continue }
      offers.push(Instruction { span, wording: capitals.offered(swap, text.quote(span)) })
    }
  }

  offers.sorted_by(offer => offer.span.from)
}
