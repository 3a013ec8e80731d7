// The bars in a wording, which come from the breaks of the phrase that she began with.
import ./prose { Prose }
import ./span { Span }
import ./tokens { tokenize }

// A bar of her own, as in "a|b", isn't one.
pub fn shows_break(text: Str) -> Bool {
  parts = text.split('|').list()
  parts[..parts.size - 1].any(part => ends_in_dash(part))
}

fn ends_in_dash(text: Str) -> Bool { text.char_list() is [.., last] and tokens.is_dash(last) }

// A wording for the phrase at `span`, as it would be set on one line.
pub fn unbroken(text: Prose, span: Span, wording: Str) -> Text {
  parts = wording.split('|').list()
  var joined: Text = parts[0]
  for part in parts[1..] {
    if tokenize(joined) is [.., head, mark] and mark.is_hyphen() {
      tail = tokenize(part).first()?.text else ""
      if not is_hyphen_meant(text, span, head.text, tail) {
        joined = "{joined.trim_suffix(mark.text)}"
      }
    } else if not ends_in_dash(joined) and not shows_break(text.quote(span)) {
      joined.add("|")
    }

    joined.add(part)
  }

  joined
}

// She may have retyped either half, so this goes by the phrase's hyphen that's most like it.
fn is_hyphen_meant(text: Prose, span: Span, head: Str, tail: Str) -> Bool {
  var hyphens = List<Hyphen>()
  for at in span.from..span.to {
    if text.breaks.get(at) is some(broken) and broken.is_mended() {
      hyphens.push(Hyphen { at, head: broken.head, tail: broken.tail })
    } else if text.tokens[at].is_hyphen() {
      (before, after) = (text.tokens.get(Int(at) - 1), text.tokens.get(at + 1))
      hyphens.push(Hyphen { at, head: before?.text else "", tail: after?.text else "" })
    }
  }

  likest = hyphens.max_by(it => (it.head == head, it.tail == tail, text.breaks.has(it.at)))
  likest is some(hyphen) and text.tokens[hyphen.at].is_hyphen()
}

// The token that has a hyphen, and the letters on each side of that.
data Hyphen { at: Size, head: Text, tail: Text }
