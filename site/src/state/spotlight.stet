// What the two facing pages show, which follows whatever she's working on.
import ../rules/span { Span }
import ./form
import ./job
import ./listing
import ./marking
import ./walk

// The phrase of the proofs that's in hand, or failing that the sentence where she should look.
pub live phrase: Span? = if listing.is_active {
  listing.selected?.span
} else if walk.run is not none {
  walk.pencil?.span
} else if marking.change is some(change) {
  change.phrase
} else {
  form.phrase
}

pub live sentence: Span? = if @phrase is none { walk.place_for_note() } else { none }
pub live place: Span? = if @phrase is none { @sentence } else { @phrase }

pub live page = match @place {
  some(span) => job.proofs.page_at(span.from)
  none => if form.is_page_found { form.sought_page } else { form.open_page }
}

// The same for the original.
pub live source_word: Span? = if walk.stop is some(stop) and not listing.is_active {
  stop.source
} else {
  marking.word
}

pub live source_sentence: Span? = if @source_word is none { sentence_across(@phrase) } else { none }
pub live source_place: Span? = if @source_word is none { @source_sentence } else { @source_word }

pub live source_passage =
  @source_place.map(span => job.book.passage_at(:original, span.from).original)

// A paragraph that has no translation faces no page, but is shown if the word is in it.
pub live source_paragraphs = match @source_place {
  some(span) =>
    job.book.paragraphs_facing(@page).joined(Span.at(job.original.paragraph_at(span.from)))
  none => job.book.paragraphs_facing(@page)
}

fn sentence_across(phrase: Span?) -> Span? {
  job.original.sentence_around(try job.book.across_from(:proof, try phrase?.from))
}
