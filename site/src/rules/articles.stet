// The article that some words begin with. Only those of English are known.
import ./tokens

pub fn is_article(word: Str) -> Bool { tokens.form_of(word) is "a" | "an" | "the" }

// It has the space that follows it, and is empty unless the words go on.
pub fn leading(words: Str) -> Str {
  (first, rest) = words.cut(' ')
  if rest is not none and is_article(first) { words[..first.size + 1] } else { "" }
}

pub fn has_one(words: Str) -> Bool { not leading(words).is_empty() }

pub fn bare(words: Str) -> Str { words[leading(words).size..] }

expect ["A tide", "THE SEA", "an old one", "the", "a-frame", "then some"].map(it => "{bare(it)}")
  == ["tide", "SEA", "old one", "the", "a-frame", "then some"]
