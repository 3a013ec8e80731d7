// The walk through the other passages that use the author's word.
import widgets/toasts
import ../rules/asking { Question }
import ../rules/capitals
import ../rules/draft { Draft, no_change }
import ../rules/echoes { Stop }
import ../rules/finding { Stretch }
import ../rules/ledger { Echo, Kind, Mark, Run }
import ../rules/offering
import ../rules/rewording { RunRewording }
import ../rules/span { Span }
import ../rules/swap { Swap }
import ../rules/tokens
import ./form
import ./job

const point_first = "First point to your translation with ← and →."
const her_own = "You entered this one on the form, so reword it or remove it from the list."

var run_id: Int? = none

// Where the stop that she's at is in the original. It's none at the end of the walk.
var position: Size? = none

// The phrase that she has pointed to at this stop, and the wording that she's editing, with E.
var pointed: Draft? = none
var editing: Draft? = none
pub var notice = ""

pub live run: Run? = if @run_id is some(id) { job.ledger.run(id) } else { none }
live sources = @run.map(run => echoes.other_appearances(run, job.original.value)) else []
pub live stops = @run_id.map(id => echoes.stops_at(@sources, id, job.ledger)) else []
pub live index = @stops.find_where(stop => stop.source.from == @position) else @stops.size
pub live stop: Stop? = @stops.get(@index)

// The change that one key would make. There's none until her translation has been found.
pub live pencil: Draft? = @editing else @pointed else offered()
pub live is_editing = @editing is not none and @stop is not none

pub live likeliest_word: Span? = if @stop is some(stop) {
  offering.likeliest_word(job.book, stop.source)
} else {
  none
}

pub live likely_sentence = @likeliest_word.map(word => job.proofs.prose.sentence_around(word.from))

fn offered() -> Draft? {
  here = try @stop
  if here.decision is some(mark) and mark.kind == :change {
    return Draft { span: mark.span, wording: mark.text }
  }

  offer = try offering.proposal(job.book, try @run, @stops, here.source)
  Draft { span: offer.span, wording: offer.wording }
}

pub fn open(id: Int) {
  @run_id = id
  go_to_undecided(0)
}

pub fn open_at(run: Int, mark: Mark) {
  @run_id = run
  go_to(@stops.find_where(stop => mark.decides(Echo.at(run, stop.source))) else @stops.size)
}

pub fn close() {
  @run_id = none
  go_to(0)
}

pub fn go_to(index: Int) {
  @position = @stops.get(max(0, index))?.source.from
  (@pointed, @editing, @notice) = (none, none, "")
}

fn go_to_undecided(from: Size) {
  go_to(from + (@stops[from..].find_where(stop => stop.decision is none) else @stops.size))
}

// A guess is never changed by one key, since she may be pressing it quickly.
pub fn change() {
  draft = @pencil else return say(point_first)
  if draft.objection(job.proofs.prose) is some(objection) { return say(objection) }

  // An offer has no breaks, so it may differ from the phrase by those alone.
  is_same = draft.text() == job.proofs.prose.running_text(draft.span)
  if is_same and not @is_editing { return say(no_change) }
  decide(draft.span, :change, draft.text())
}

pub fn keep() { decide(place_for_note() else return, :keep, "") }

pub fn query() {
  (followed, here) = (@run else return, @stop else return)
  question =
    "The original has “{job.original.quote(here.source)}”. {offering.asking_about(followed.now)}"
  decide(place_for_note() else return, :query, question)
}

// A passage that has no translation is noted at the sentence before the gap.
pub fn place_for_note() -> Span? {
  gap = job.book.passage_at(:original, (try @stop).source.from).proof
  @pencil?.span else @likely_sentence else job.proofs.prose.sentence_around(max(1, gap.from) - 1)
}

pub fn say(notice: Str) { @notice = notice }

action decide(span: Span, kind: Kind, text: Text) {
  skip if running

  echo = Echo.at(@run_id else return, @stop?.source else return)

  // Deciding the same again leaves the mark alone, since she may have retyped or merged it.
  is_repeat = @stop?.decision is some(mark) and mark.says(span, kind, text)
  if not is_repeat {
    question = Question { title: "Replace your earlier decision?", accept: "Replace it" }
    is_decided = await job.change_if_agreed(
      question,
      work => work.ledger.decide(echo, span, kind, text),
    ) else return
    if not is_decided { return say(her_own) }
  }

  go_to_undecided(@index)
}

// With no phrase yet, either arrow starts at the likeliest word.
pub fn point(is_forward: Bool) {
  point_at(match @pencil {
    some(draft) => finding.word_beside(job.proofs.prose, draft.span, is_forward) else return
    none => @likeliest_word else return
  })
}

// Here the phrase is her translation of the author's word, so all of it is replaced.
pub fn stretch(how: Stretch) {
  point_at(finding.stretched(job.proofs.prose, @pencil?.span else return, how))
}

fn point_at(span: Span) {
  followed = @run else return
  @pointed = Draft {
    span,
    wording: capitals.offered(followed.swap(), job.proofs.prose.quote(span)),
  }

  @notice = ""
}

pub fn begin_editing() {
  if @stop?.decision is some(mark) and mark.is_made_her_own { return say(her_own) }
  if @pencil is none { return say(point_first) }
  @editing = @pencil
}

pub fn set_wording(wording: Str) {
  if edit @editing is some(draft) { draft.wording = wording }
}

pub fn cancel_editing() { @editing = none }

// A new form may appear earlier in the book, so the walk goes back to whatever is undecided.
pub fn set_forms(typed: [Text]) {
  id = @run_id else return
  forms = Set.of(typed.map(form => tokens.form_of(tokens.tidy(form)))).keys()
  job.change(work => work.ledger.set_forms(id, forms))
  go_to_undecided(0)
}

pub action reword_run(followed: Run, swap: Swap) {
  skip if running

  rewording = RunRewording.of(followed, swap, job.proofs)
  question = rewording.question(job.original.quote(followed.source), job.ledger)
  outcome = await job.change_if_agreed(question, work => work.ledger.reword_run(rewording))
  if outcome is not none { open(followed.id) }
  form.focus()
}

pub action undo_run(id: Int) {
  skip if running

  question = Question { title: "Undo the run?", accept: "Undo it" }
  _ = await job.change_if_agreed(question, work => work.ledger.undo_run(id)) else return
  close()
  Window.focus("finder")
  toasts.show("The run is undone. Your other corrections are as you typed them.")
}

// After an undo or a redo, goes to the passage whose decision that changed.
pub fn revisit(before: [Stop], wording: Text?) {
  if @run is none { return close() }
  for index, stop in @stops {
    if before.get(index) != stop { return go_to(index) }
  }

  // A phrase that she has pointed to still has the other wording.
  if @run?.now != wording { go_to(@index) }
}
