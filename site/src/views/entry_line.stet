// The ruled line on which a correction is found and worded.
import browser
import widgets/combobox
import ../rules/draft { Draft }
import ../rules/finding
import ../rules/sheet { Instruction }
import ../rules/span { Span }
import ../state/commands
import ../state/form
import ../state/job
import ./fit { FitPreview }

pub view Finder() {
  <div class="ruled finder">
    <label class="column" for="finder">"Page, then a few letters"</label>
    <input
      id="finder"
      role="combobox"
      autofocus
      autocomplete="off"
      spellcheck="false"
      placeholder="{form.open_page} …"
      aria-autocomplete="list"
      aria-expanded={form.choices.is_showing}
      aria-controls={form.choices.id}
      aria-activedescendant={form.choices.active_id}
      value={form.typed}
      on.input={form.set_search(value)}
      on.keydown={
        if form.matches.is_empty() or not form.choices.press(event) {
          commands.press_in_field(event)
        }
      }
    />
  </div>
  <combobox.Listbox list={form.choices} popup_label="Phrases" option_class="offer">
    view row(span) { <Offer span={span}/> }
  </combobox.Listbox>
  <p class="notice" role="status">
    if not form.is_page_found and not form.search.letters.is_empty() {
      "There’s no page {form.sought_page}. The proofs run from {job.proofs.first_page()} to {job.proofs.last_page()}."
    } else if form.matches.is_empty() and not form.search.letters.is_empty() {
      "Page {form.sought_page} has no “{form.search.letters}”."
    } else {
      {form.notice}
    }
  </p>
}

view Offer(span: Span) {
  around = finding.context(job.proofs.prose, span)

  <small>"line {job.proofs.reference(span).line} "</small>
  <span>{around.before} <mark>{around.phrase}</mark> {around.after}</span>
}

// `children` is what goes under the last heading.
pub view RuledLine(span: Span, last_heading: Str = "Should read", children: view()) {
  reference = job.proofs.reference(span)

  <div class="ruled">
    for heading in ["Page", "Line", "Reads", last_heading] { <span class="column">{heading}</span> }
    <span class="cell">"{reference.page}"</span>
    <span class="cell">{reference.lines()}</span>
    <span class="cell">{job.proofs.prose.quote(span)}</span>
    <div class="cell penciled">children()</div>
  </div>
}

pub view DraftLine(draft: Draft) {
  heading = if draft.is_query { "Query" } else { "Should read" }

  <RuledLine span={draft.span} last_heading={heading}>
    // The key selects the text afresh when the phrase changes, so that typing replaces all of it.
    <textarea
      id="wording"
      key={(draft.span, draft.is_query)}
      aria-label={heading}
      rows="1"
      autofocus
      placeholder={if draft.is_query { "your question" } else { "delete" }}
      value={draft.typed()}
      on.mount={element.select()}
      on.input={form.set_draft_text(value)}
      on.keydown={commands.press_in_field(event)}
    ></textarea>
  </RuledLine>
  <p class="notice" role="status">{form.notice}</p>
  if not draft.is_query {
    <FitPreview change={Instruction { span: draft.span, wording: draft.text() }}/>
  }
}
