import ../sample/story
import ./helpers { book_of, span_of }

test "the end of a sentence leads to the same sentence in the other text" {
  book = book_of(story.original, story.proofs)
  across =
    book.across_from(:proof, span_of(book.proofs.prose, "not").from) else panic("it's paired")
  expect book.original.quote(book.original.sentence_around(across)).ends_with("la resaca no.")
}
