// The bars in a wording, which come from the breaks of the phrase that she began with.
import ./prose { Prose }
import ./span { Span }
import ./tokens { Token, text_of, tokenize }

// A bar of her own, as in "a|b", isn't one.
pub fn shows_break(text: Str) -> Bool {
  parts = text.split('|').list()
  parts[..parts.size - 1].any(part => ends_in_dash(part))
}

fn ends_in_dash(text: Str) -> Bool { text.char_list() is [.., last] and tokens.is_dash(last) }

// A wording for the phrase at `span`, as it would be set on one line.
pub fn unbroken(text: Prose, span: Span, wording: Str) -> Text {
  parts = wording.split('|').list()
  var joined: Text = parts[0]
  for part in parts[1..] {
    if tokenize(joined) is [.., head, mark] and mark.is_hyphen() {
      tail = tokenize(part).first()?.text else ""
      if not is_hyphen_meant(text, span, head.text, tail) {
        joined = "{joined.trim_suffix(mark.text)}"
      }
    } else if not ends_in_dash(joined) and not shows_break(text.quote(span)) {
      joined.add("|")
    }

    joined.add(part)
  }

  joined
}

// A wording's tokens, in which a bar has none of its own. So "morn-|ing" is the one word "morning".
pub fn tokens_of(text: Prose, span: Span, wording: Str) -> List<Token> {
  var found = List<Token>()
  for token in tokenize(wording) {
    found.push(token)
    at = Int(found.size) - 4
    if at < 0 or not found[at + 1].is_dash() or found[at + 2].text != "|" { continue }
    if found[at + 2].follows_space { continue }

    as_set = text_of(found[at..])
    if tokenize(unbroken(text, span, as_set)) is [word] {
      found[at] = Token { ..word, text: as_set, follows_space: found[at].follows_space }
      found.truncate(at + 1)
    } else {
      found[at + 1].text.add("|")
      _ = found.remove(at + 2)
    }
  }

  found
}

// She may have retyped either half, so this goes by the phrase's hyphen that's most like it.
fn is_hyphen_meant(text: Prose, span: Span, head: Str, tail: Str) -> Bool {
  var hyphens = List<Hyphen>()
  for at in span.from..span.to {
    if text.breaks.get(at) is some(broken) and broken.is_mended() {
      hyphens.push(Hyphen { at, head: broken.head, tail: broken.tail })
    } else if text.tokens[at].is_hyphen() {
      (before, after) = (text.tokens.get(Int(at) - 1), text.tokens.get(at + 1))
      hyphens.push(Hyphen { at, head: before?.text else "", tail: after?.text else "" })
    }
  }

  likest = hyphens.max_by(it => (it.head == head, it.tail == tail, text.breaks.has(it.at)))
  likest is some(hyphen) and text.tokens[hyphen.at].is_hyphen()
}

// The token that has a hyphen, and the letters on each side of that.
data Hyphen { at: Size, head: Text, tail: Text }
