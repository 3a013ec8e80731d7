// A corrections form for a translator's proofs, which is worked entirely from the keyboard.
import extra/panes { Pane, Panes }
import widgets/shortcuts
import ./state/commands
import ./state/job
import ./views/facing_pages { OriginalPage, ProofPage }

const layout = [
  Pane { label: "Proofs", least: 240 },
  Pane { label: "Original", size: 310, least: 160 },
]

view Page() {
  var listener = shortcuts.Listener()

  <div
    class="app"
    on.keydown={
      if @listener.press(event, commands.commands) is some(chosen) { commands.run(chosen) }
    }
  >
    <header class="masthead">
      <h1><s>"Reads"</s> " " <em>"Should read"</em></h1>
      <p>{job.texts.title}</p>
    </header>
    <main>
      <Panes panes={layout}>
        view pane(index) {
          if index == 0 { <ProofPage/> } else { <OriginalPage/> }
        }
      </Panes>
    </main>
  </div>
}
