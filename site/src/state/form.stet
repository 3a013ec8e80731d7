// The line of the form that's being filled in: first a search for a phrase, and then its draft.
import widgets/combobox
import ../rules/asking { Question }
import ../rules/draft { Draft }
import ../rules/finding { Search, Stretch }
import ../rules/span { Span }
import ./job
import ./listing
import ./marking
import ./walk

pub var typed = ""
pub var draft: Draft? = none
pub var notice = ""
var turned_to: Int? = none

pub live search = Search.read(@typed)

// A search that has no page number stays on the page that's open.
pub live open_page = @turned_to else job.proofs.first_page()
pub live sought_page = @search.page else @open_page
pub live is_page_found = job.proofs.tokens_on(@sought_page) is not none

pub live matches = match job.proofs.tokens_on(@sought_page) {
  some(tokens) => finding.phrases(job.proofs.prose, @search.letters, tokens)
  none => List<Span>()
}

pub live choices = combobox.choices(@matches, mode: :always_open, on.pick: pick(value))

pub live phrase: Span? = if @draft is some(draft) {
  draft.span
} else {
  @matches.get(@choices.active else 0)
}

// Whether she's typing a wording, here or in a walk, that isn't entered yet.
pub live is_wording = @draft is not none or walk.is_editing

pub fn focus() {
  Window.focus(
    if @is_wording { "wording" } else if walk.run is not none { "walk" } else { "finder" }
  )
}

pub fn set_search(typed: Str) {
  @typed = typed
  @notice = ""
  @choices.start_over()
}

// Any letters that she has typed are looked for on the new page.
pub fn turn_to(page: Int) {
  @turned_to = page
  looks_like_page = Search.read(@search.letters).page is not none
  set_search(if looks_like_page { "{page} {@search.letters}" } else { copy @search.letters })
}

// Picking the very words of an earlier correction opens that, and doesn't begin a rival.
fn pick(span: Span) {
  match job.ledger.marks.last_where(mark => mark.kind == :change and mark.span == span) {
    some(mark) => begin(Draft.of(mark, job.proofs.prose))
    none => begin(Draft { span, wording: job.proofs.prose.quote(span) })
  }
}

pub fn begin(draft: Draft) {
  marking.cancel()
  walk.close()
  @draft = draft
  @notice = ""
}

pub fn set_draft_text(typed: Str) {
  if edit @draft is some(draft) { draft.set_typed(typed) }
  @notice = ""
}

pub fn stretch(how: Stretch) {
  proofs = job.proofs
  if edit @draft is some(draft) { draft.stretch(proofs.prose, how) }
}

pub fn switch_kind() {
  if edit @draft is some(draft) { draft.is_query = not draft.is_query }
  @notice = ""
}

pub fn cancel_draft() {
  @draft = none
  @notice = ""
}

pub action enter(then_follow: Bool = false) {
  skip if running

  ready = @draft else return
  if ready.objection(job.proofs.prose) is some(objection) {
    @notice = objection
    return
  }

  question = Question { title: "Replace your earlier correction?", accept: "Replace it" }
  id = await job.change_if_agreed(question, work => ready.enter_in(edit work.ledger)) else return

  listing.select(id)
  reference = job.proofs.reference(ready.span)
  (@draft, @typed, @turned_to) = (none, "", some(reference.page))
  @notice = "Entered for {reference.in_words()}."
  if then_follow { follow() }
}

pub fn follow() {
  marking.follow(listing.selected else return)
  focus()
}

pub fn start_over() {
  marking.cancel()
  walk.close()
  (@typed, @draft, @notice, @turned_to) = ("", none, "", none)
}

pub fn clear_notice() { @notice = "" }

pub fn remind() {
  reminder = "Enter this or cancel it first. It isn’t on the sheet yet."
  if @draft is none { walk.say(reminder) } else { @notice = reminder }
  focus()
}
