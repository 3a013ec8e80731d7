// The ruled line on which a correction is found and worded.
import browser
import widgets/combobox
import ../rules/draft { Draft }
import ../rules/finding
import ../rules/sheet { Instruction }
import ../rules/span { Span }
import ../state/commands
import ../state/form
import ../state/job
import ./fit { FitPreview }
import ./key_bar { KeyButton }

// The field above a list of phrases to pick from.
pub view PickingField(
  label: Str,
  hint: Str,
  typed: Str,
  list: combobox.choices<Span>,
  on.input: Text,
) {
  <div class="ruled finder">
    <label class="column" for="finder">{label}</label>
    <input
      id="finder"
      role="combobox"
      autofocus
      autocomplete="off"
      spellcheck="false"
      placeholder={hint}
      aria-autocomplete="list"
      aria-expanded={list.is_showing}
      aria-controls={list.id}
      aria-activedescendant={list.active_id}
      value={typed}
      on.input={on.input(value)}
      on.keydown={
        is_for_list = list.is_showing and event.key is not "PageUp" | "PageDown"
        if not (is_for_list and list.press(event)) { commands.press_in_field(event) }
      }
    />
  </div>
}

pub view Finder() {
  <PickingField
    label="Page, then a few letters"
    hint={
      if job.is_sample and job.entries.is_empty() {
        "try 11 tide"
      } else {
        "just the letters, to stay on page {form.open_page}"
      }
    }
    typed={form.typed}
    list={form.choices}
    on.input={form.set_search(value)}
  />
  <combobox.Listbox list={form.choices} popup_label="Phrases" option_class="offer">
    view row(span) { <Offer span={span}/> }
  </combobox.Listbox>
  <p class="notice" role="status">
    if not form.is_page_found and not form.search.letters.is_empty() {
      "There’s no page {form.sought_page}. The proofs run from {job.proofs.first_page()} to {job.proofs.last_page()}."
    } else if form.matches.is_empty() and not form.search.letters.is_empty() {
      "Page {form.sought_page} has no “{form.search.letters}”."
    } else {
      {form.notice}
    }
  </p>
  if not form.notice.is_empty() and commands.at_hand.has(:follow) {
    <div class="verdicts"><KeyButton id={:follow} tabindex="-1"/></div>
  }
}

view Offer(span: Span) {
  <small>"line {job.proofs.reference(span).line} "</small>
  <span><InContext around={finding.context(job.proofs.prose, span)}/></span>
}

pub view InContext(around: finding.Context) {
  {around.before} <mark>{around.phrase}</mark> {around.after}
}

// `children` is what goes under the last heading.
pub view RuledLine(span: Span, last_heading: Str = "Should read", children: view()) {
  reference = job.proofs.reference(span)

  <div class="ruled">
    for heading in ["Page", "Line", "Reads", last_heading] { <span class="column">{heading}</span> }
    <span class="cell">"{reference.page}"</span>
    <span class="cell">{reference.lines()}</span>
    <span class="cell">{job.proofs.prose.quote(span)}</span>
    <div class="cell penciled">children()</div>
  </div>
}

fn heading_of(draft: Draft) -> Literal {
  if draft.is_query { "Query" } else { "Should read" }
}

pub view WordingField(draft: Draft, on.input: Text) {
  // The key selects the text afresh when the phrase changes, so that typing replaces all of it.
  <textarea
    id="wording"
    key={(draft.span, draft.is_query)}
    aria-label={heading_of(draft)}
    rows="1"
    autofocus
    placeholder={if draft.is_query { "your question" } else { "delete" }}
    value={draft.typed()}
    on.mount={element.select()}
    on.input={on.input(value)}
    on.keydown={commands.press_in_field(event)}
  ></textarea>
}

pub view DraftLine(draft: Draft) {
  <RuledLine span={draft.span} last_heading={heading_of(draft)}>
    <WordingField draft={draft} on.input={form.set_draft_text(value)}/>
  </RuledLine>
  <p class="notice" role="status">{form.notice}</p>
  if not draft.is_query {
    <FitPreview change={Instruction { span: draft.span, wording: draft.text() }}/>
  }
}
