import ../sample/story
import ./helpers { book_of, span_of }

fn word_behind(was: Str) -> Text {
  book = book_of(story.original, story.proofs)
  words =
    Concordance.of(book.original.value).words_behind(book, span_of(book.proofs.prose, was), was)
  book.original.quote(words[0])
}

expect word_behind("tide") == "resaca"
expect word_behind("lantern") == "lámpara"
expect word_behind("key") == "llave"

test "plurals, verbs and compounds are suggested as forms" {
  words = Concordance.of(Prose.parse("Die Glut, die Abendglut. Gluten glühen gut."))
  expect words.relatives(["glut"]) == ["gluten", "glühen", "abendglut"]
  expect words.containing("GLUH", ["glut"]) == ["glühen"]
}

test "a word that a hyphen breaks is counted, and suggested as a form" {
  original = Prose.parse("La resaca, la re-\nsaca.\n\nLas re\u{ad}sa\u{ad}cas.")
  expect Concordance.of(original).count(original, "resaca") == 2
  expect Concordance.of(original).relatives(["resaca"]) == ["resacas"]
}

test "any word of a passage is offered first once she has typed it, however it was set" {
  gap = each("", "\u{ad}", "- ")
  for paragraph in story.original.lines().filter(line => not line.is_empty()) {
    book = book_of(paragraph.replace("sa", "s{gap}a"), "[1]\nNothing like it.")
    likely = Concordance.of(book.original.value).words_behind(book, Span.at(1), "like")
    for word in tokens.tokenize(paragraph).filter(token => token.is_word) {
      first = words_offered(book, Span.at(1), likely, word.text).first()
      expect first.map(span => tokens.form_of(book.original.quote(span)))
        == word.form.replace("sa", "s{gap}a")
    }
  }
}
