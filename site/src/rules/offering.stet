// What a run offers at a stop: the words of the translation to change, and their new wording.
import ./articles
import ./book { Book }
import ./capitals
import ./echoes { Stop }
import ./ledger { Run }
import ./prose { Prose }
import ./sheet { Instruction }
import ./span { Span }
import ./swap { Swap }
import ./tokens { form_of }
import ./whole_words

// How each of a run's queries ends.
pub fn asking_about(wording: Str) -> Text { "Should this echo “{wording}”?" }

// The word that's as far through the translated passage as the author's word is through hers.
pub fn likeliest_word(book: Book, source: Span) -> Span? {
  text = book.proofs.prose
  position = try book.across_from(:original, source.from)
  sentence = text.sentence_around(position)
  words = List
    .filled_by(sentence.size(), offset => sentence.from + offset)
    .filter(at => text.tokens[at].is_word)
  whole_words.around(text, Span.at(words.min_by(at => (Int(at) - position).abs()) else position))
}

// The change to offer at a stop, or none if it was translated in a way that the run hasn't met.
pub fn proposal(book: Book, run: Run, stops: [Stop], source: Span) -> Instruction? {
  passage = book.passage_at(:original, source.from)
  if passage.proof.is_empty() { return none }
  sources = (stops.map(stop => stop.source) + [run.source])
    .filter(span => passage.original.has(span.from))
    .sorted_by(span => span.from)
  offers = offers_in(book.proofs.prose, passage.proof, known_swaps(book.proofs.prose, run, stops))

  // If the two texts use their words equally often, they're taken to do so in the same order.
  // Otherwise each word of the translation goes with the nearest of the author's.
  own = if offers.size == sources.size {
    List.filled(1, offers[try sources.find(source)])
  } else {
    offers.filter(offer => sources.min_by(span => passage.distance(span, offer.span)) == source)
  }

  // One that's far away most likely translates some other word.
  near =
    own.filter(offer => passage.distance(source, offer.span) <= max(12, passage.proof.size() / 4))
  near.min_by(offer => passage.distance(source, offer.span))
}

// The run learns from each change that she makes along the way.
fn known_swaps(text: Prose, run: Run, stops: [Stop]) -> List<Swap> {
  var swaps: List<Swap> = [run.swap()]
  for stop in stops {
    mark = stop.decision else continue
    swap = Swap.at(text, mark.span, mark.text)
    if mark.kind == :change and not swaps.has(swap) { swaps.push(swap) }
  }

  swaps.flat_map(swap => lesson_of(swap, run).variants())
}

// What one of her changes teaches the run. If she took the run's wording as it came, that's just
// which words it may replace, since the capitals were that passage's. So too if she has since given
// up the change's wording. Any other change teaches its own.
fn lesson_of(change: Swap, run: Run) -> Swap {
  own = run.swap()
  if change.now == capitals.offered(own, change.was) { return capitals.moved_to(own, change.was) }
  stale = given_up_variant(change, run) else return change
  is_bare = articles.has_one(run.was) and not articles.has_one(stale.now)
  capitals.moved_to(if is_bare { own.without_articles() } else { own }, stale.was)
}

// A plural, or an echo of her own, stays when its run is reworded, and could then bring back an old
// wording. This is the variant that would. If there are two, it's the one that has an article just
// if the run's wording does.
fn given_up_variant(change: Swap, run: Run) -> Swap? {
  if form_of(change.now) == form_of(run.now) { return none }
  given_up = run.given_up.map(wording => bare_form(wording))
  stale = change.variants().filter(variant => given_up.has(bare_form(variant.now)))
  stale.first_where(it => articles.has_one(it.now) == articles.has_one(run.now)) else stale.first()
}

fn bare_form(wording: Str) -> Text { form_of(articles.bare(wording)) }

fn offers_in(text: Prose, within: Span, swaps: [Swap]) -> List<Instruction> {
  var offers = List<Instruction>()
  for swap in swaps {
    for span in whole_words.appearances(text, swap.was, within) {
      if offers.any(offer => offer.span.overlaps(span)) { continue }
      offers.push(Instruction { span, wording: capitals.offered(swap, text.quote(span)) })
    }
  }

  offers.sorted_by(offer => offer.span.from)
}
