// Marking the author's word, and then deciding each of its other appearances.
import widgets/combobox
import ../rules/echoes { Stop }
import ../rules/finding { context }
import ../rules/ledger { Kind, Run }
import ../rules/sheet { Instruction }
import ../rules/span { Span }
import ../state/job
import ../state/marking { Change }
import ../state/walk
import ./entry_line { InContext, PickingField, RuledLine, WordingField }
import ./fit { FitPreview }
import ./key_bar { KeyButton }
import ./word_forms { WordForms }

pub view WordPicker(change: Change) {
  <h3 class="question">"Which of the author’s words is behind “{change.swap.was}”?"</h3>
  <PickingField
    label="The author’s word"
    hint="a few letters narrow the list"
    typed={marking.typed}
    list={marking.choices}
    on.input={marking.set_typed(value)}
  />
  <combobox.Listbox list={marking.choices} popup_label="The author’s words" option_class="offer">
    view row(span) {
      <span><InContext around={context(job.original.value, span, reach: 2)}/></span>
      <small class="end">
        " {job.concordance.count(job.original.value, job.original.plain_form(span)) - 1} elsewhere"
      </small>
    }
  </combobox.Listbox>
  <p class="notice" role="status">
    if marking.offered.is_empty() {
      "The paired paragraph has no such word. If it’s the wrong paragraph, repair the pairing."
    }
  </p>
}

table outcome(decision: Kind?) -> Literal {
  some(:change) => "changed"
  some(:keep)   => "kept"
  some(:query)  => "queried"
  none          => "undecided"
}

pub view Walk(run: Run) {
  <div
    id="walk"
    class="walk"
    role="group"
    aria-label="Echoes"
    tabindex="0"
    autofocus={not walk.is_editing}
  >
    <h3 class="question"><RunTitle run={run}/></h3>
    <WordForms run={run}/>
    <Thread/>
    if walk.stop is some(stop) { <Passage stop={stop}/> } else { <Summary/> }
  </div>
}

const beads_shown = 12

// A bead for each passage, which shows its page and what she decided. A long run shows those
// nearby.
view Thread() {
  live first = max(0, min(walk.index - beads_shown / 2, walk.stops.size - beads_shown))

  <ol class="thread">
    for index in @first..min(walk.stops.size, @first + beads_shown) {
      stop = walk.stops.get(index) else continue
      decided = outcome(stop.decision?.kind)
      across = job.book.across_from(:original, stop.source.from)
      <li class={decided} title={decided} aria-current={index == walk.index}>
        if (stop.decision?.span.from else across) is some(position) {
          "p. {job.proofs.page_at(position)}"
        } else {
          "unpaired"
        }
      </li>
    }
  </ol>
}

pub view RunTitle(run: Run) {
  <i class="authors">{job.original.quote(run.source)}</i> ": "
  <s>{run.was}</s> " "
  <span class="penciled">{run.now}</span>
}

view Passage(stop: Stop) {
  <div aria-live="polite">
    <h2 class="progress">
      "Passage {walk.index + 1} of {walk.stops.size}, {outcome(stop.decision?.kind)}"
    </h2>
    <p class="quoted authors" lang="" dir="auto">
      <InContext around={context(job.original.value, stop.source, reach: 11)}/>
    </p>
    if walk.pencil is some(draft) {
      <p class="quoted"><InContext around={context(job.proofs.prose, draft.span, reach: 11)}/></p>
    } else if walk.likely_sentence is some(sentence) {
      <p class="quoted">{job.proofs.prose.quote(sentence)}</p>
      <p class="aside">
        "You translated it differently here. To change it, point to your word with ← and →."
      </p>
    } else {
      <p class="aside">
        "Nothing in the proofs is paired with this passage. Query it, or repair the pairing."
      </p>
    }
  </div>
  if walk.pencil is some(draft) {
    <RuledLine span={draft.span}>
      if walk.is_editing {
        <WordingField draft={draft} on.input={walk.set_wording(value)}/>
      } else {
        "{draft.wording}"
      }
    </RuledLine>
    <Rivals stop={stop} span={draft.span}/>
  }
  <div class="verdicts">
    <KeyButton id={:change_echo} tabindex="-1" aria-disabled={walk.pencil is none}/>
    <KeyButton id={:keep_echo} tabindex="-1"/>
    <KeyButton id={:query_echo} tabindex="-1"/>
  </div>
  <p class="notice" role="status">{walk.notice}</p>
  if walk.pencil is some(draft) {
    <FitPreview change={Instruction { span: draft.span, wording: draft.text() }}/>
  }
}

view Rivals(stop: Stop, span: Span) {
  for mark in job.ledger.marks {
    if mark.kind == :change and mark.span.overlaps(span) and mark.id != stop.decision?.id {
      <p class="aside">
        "You’ve already changed “{job.proofs.prose.quote(mark.span)}” to “{mark.text}”. A second change would have to be merged with that."
      </p>
    }
  }
}

// Such as "3 changed, 1 kept".
pub fn decisions_in_words(stops: [Stop]) -> Text {
  if stops.is_empty() { return "no other passages" }
  decisions: List<Kind?> = [some(:change), some(:keep), some(:query), none]
  counts = decisions.map(kind => (stops.count(stop => stop.decision?.kind == kind), outcome(kind)))
  counts.filter(((count, _)) => count > 0).map(((count, name)) => "{count} {name}").join(", ")
}

view Summary() {
  <p class="quoted summary" role="status">
    "That’s the end of the run: {decisions_in_words(walk.stops)}."
  </p>
  <div class="verdicts"><KeyButton id={:finish_walk} tabindex="-1"/></div>
}
