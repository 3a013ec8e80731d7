// The form, the proofs and the original, side by side.
import extra/panes { Pane, Panes }
import ../state/form
import ../state/marking
import ../state/walk
import ./echo_walk { Walk, WordPicker }
import ./entry_line { DraftLine, Finder }
import ./entry_list { EntryList }
import ./facing_pages { OriginalPage, ProofPage }
import ./merge_dialog { OverlapWarning }
import ./run_list { RunList }

const layout = [
  Pane { label: "Form", least: 300 },
  Pane { label: "Proofs", least: 280 },
  Pane { label: "Original", size: 300, least: 160 },
]

pub view Desk() {
  <Panes panes={layout}>
    view pane(index) {
      match index {
        0 => <Form/>
        1 => <ProofPage/>
        else => <OriginalPage/>
      }
    }
  </Panes>
}

view Form() {
  <section class="form" aria-label="Corrections form">
    <div class="in-hand">
      if form.draft is some(draft) {
        <DraftLine draft={draft}/>
      } else if marking.change is some(change) {
        <WordPicker change={change}/>
      } else if walk.run is some(run) {
        <Walk run={run}/>
      } else {
        <Finder/>
      }
    </div>
    <OverlapWarning/>
    <EntryList/>
    if form.draft is none and marking.change is none and walk.run is none { <RunList/> }
  </section>
}
