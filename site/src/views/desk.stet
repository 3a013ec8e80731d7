// The form, the proofs and the original, side by side.
import extra/panes { Pane, Panes }
import ../state/form
import ../state/job
import ../state/marking
import ../state/walk
import ./echo_walk { Walk, WordPicker }
import ./entry_line { DraftLine, Finder }
import ./entry_list { EntryList }
import ./facing_pages { OriginalPage, ProofPage }
import ./merge_dialog { OverlapWarning }
import ./pencil_notes { PencilNotes }
import ./run_list { RunList }

const narrow = "(max-width: 760px)"

const layout = [
  Pane { label: "Form", least: 260 },
  Pane { label: "Proofs", least: 200 },
  Pane { label: "Original", size: 300, least: 160 },
]

const stacked_layout = [
  Pane { label: "Form", size: 340 },
  Pane { label: "Proofs" },
  Pane { label: "Original" },
]

pub view Desk() {
  var is_narrow = Window.matches_media(narrow)

  task follow_window {
    loop {
      await Window.wait_for(["resize"])
      @is_narrow = Window.matches_media(narrow)
    }
  }

  <Panes panes={if @is_narrow { stacked_layout } else { layout }} is_stacked={@is_narrow}>
    view pane(index) {
      match index {
        0 => <Form/>
        1 => <ProofPage/>
        else => <OriginalPage/>
      }
    }
  </Panes>
}

view Form() {
  <section class="form" aria-label="Corrections form">
    <div class="in-hand">
      if form.draft is some(draft) {
        <DraftLine draft={draft}/>
      } else if marking.change is some(change) {
        <WordPicker change={change}/>
      } else if walk.run is some(run) {
        <Walk run={run}/>
      } else {
        <Finder/>
      }
    </div>
    if job.stranded > 0 {
      <p class="aside" role="alert">
        "You have {job.stranded.with_noun("entry", "entries")} for texts that this browser doesn’t have. Paste in exactly the same texts before you enter anything else, or that work will be replaced."
      </p>
    }
    <OverlapWarning/>
    <EntryList/>
    if form.draft is none and marking.change is none and walk.run is none {
      <RunList/>
      if job.is_sample { <PencilNotes/> }
    }
  </section>
}
