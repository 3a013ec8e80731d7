// A correction or a query while it's being typed.
import ./finding { Stretch }
import ./ledger { Kind, Ledger, Mark }
import ./prose { Prose }
import ./span { Span }
import ./tokens

// It keeps both texts, so that nothing is lost by switching between them. `replaces` is the mark
// that's being retyped, if there is one. It `is_only_opened` if it came from the list, until she
// types in it.
pub data Draft {
  span: Span,
  wording: Text,
  question: Text = "",
  is_query: Bool = false,
  replaces: Mark? = none,
  is_only_opened: Bool = false,
}

pub fn Draft.of(mark: Mark, text: Prose) -> Draft {
  if mark.kind != :query {
    return Draft { span: mark.span, wording: mark.text, replaces: mark }
  }

  Draft {
    span: mark.span,
    wording: text.quote(mark.span),
    question: mark.text,
    is_query: true,
    replaces: mark,
  }
}

pub fn Draft.kind(self) -> Kind {
  if @is_query { :query } else { :change }
}

pub fn Draft.typed(self) -> Text {
  if @is_query { @question } else { @wording }
}

pub fn Draft.text(self) -> Text { tokens.tidy(@typed()) }

pub fn Draft.set_typed(edit self, typed: Str) {
  if @is_query { @question = typed } else { @wording = typed }
  @is_only_opened = false
}

pub const no_change = "That’s how it reads already."

// Why it can't be entered yet, if it can't.
pub fn Draft.objection(self, text: Prose) -> Text? {
  if @is_query and @text().is_empty() { return "Type your question first." }
  if not @is_query and @text() == text.quote(@span) { return no_change }
  none
}

// Returns the mark's id. One that she only looked at is left as it is, in its merge or its run.
pub fn Draft.enter_in(self, edit ledger: Ledger) -> Int {
  // What she typed is entered, and only the mark that it replaces can be lost.
  claim any mark in ledger.marks { mark.id == result and mark.says(@span, @kind(), @text()) }
  claim every mark in old ledger.marks { mark.id == @replaces?.id or ledger.marks.has(mark) }

  // What she enters is hers, and so no run can undo it.
  claim @is_only_opened or any mark in ledger.marks {
    mark.id == result and (mark.echo is none or mark.is_made_her_own)
  }

  mark = @replaces else return ledger.add(@span, @kind(), @text())
  is_unchanged = mark.says(@span, @kind(), @text()) and ledger.marks.has(mark)
  if not is_unchanged { return ledger.retype(mark.id, @span, @kind(), @text()) }
  if mark.echo is not none and not @is_only_opened { ledger.make_own(mark.id) }
  mark.id
}

// Words that join or leave the phrase do the same in the wording, so that taking one in doesn't
// quietly delete it. A word that she has retyped can't be given back, or it would be set twice.
pub fn Draft.stretch(edit self, text: Prose, how: Stretch) {
  span = finding.stretched(text, @span, how)
  (before, after) = (text.quote(@span), text.quote(span))
  @wording = match how {
    // Either may grow both ends, if the phrase was the middle of a word.
    :take_next | :take_previous => {
      onward = text.quote(Span { from: @span.from, to: span.to })
      "{after[..after.size - onward.size]}{@wording}{onward[before.size..]}"
    }
    :drop_last => "{@wording.strip_suffix(before[after.size..]) else return}"
    :drop_first => "{@wording.strip_prefix(before[..before.size - after.size]) else return}"
  }

  @span = span
}

test "stretching a phrase carries its wording along" {
  text = Prose.parse("It was a tide, she said.")
  var draft = Draft { span: Span.at(3), wording: "undertow" }
  for how in [Stretch.take_previous, :take_next, :take_next, :drop_last] {
    draft.stretch(text, how)
  }

  expect (text.quote(draft.span), draft.wording) == ("a tide,", "a undertow,")

  draft.set_typed("an undertow,")
  draft.stretch(text, :drop_first)
  expect (text.quote(draft.span), draft.wording) == ("a tide,", "an undertow,")
}

test "stretching the middle of a word keeps both of its ends" {
  text = Prose.parse("It was O’Brien’s boat.")
  var draft = Draft { span: Span.at(4), wording: "Bryan" }
  draft.stretch(text, :take_next)
  expect (text.quote(draft.span), draft.wording) == ("O’Brien’s", "O’Bryan’s")
}

test "any stretch takes in whole words, and adds no change of its own" (
  start: u8,
  steps: List<Stretch>,
) {
  text = Prose.parse("O’Brien’s un\u{ad}con\u{ad}vincing café l’île")
  span = Span.at(start % text.tokens.size)
  var draft = Draft { span, wording: text.quote(span) }
  for how in steps + [Stretch.take_next, Stretch.take_previous] {
    draft.stretch(text, how)
    expect draft.wording == text.quote(draft.span)
  }

  expect " {text.quote(text.whole())} ".contains(" {draft.wording} ")
}
