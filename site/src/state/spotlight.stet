// What the two facing pages show, which follows whatever she's working on.
import ../rules/span { Span }
import ./form
import ./job
import ./listing

// The phrase of the proofs that's in hand.
pub live phrase: Span? = if listing.is_active { listing.selected?.span } else { form.phrase }

pub live page = match @phrase {
  some(span) => job.proofs.page_at(span.from)
  none => if form.is_page_found { form.sought_page } else { form.open_page }
}

// The part of the original that's paired with the phrase, and its likeliest sentence.
pub live source_passage = @phrase.map(span => job.book.passage_at(:proof, span.from).original)
pub live source_sentence = sentence_across(@phrase)

fn sentence_across(phrase: Span?) -> Span? {
  job.original.sentence_around(try job.book.across_from(:proof, try phrase?.from))
}
