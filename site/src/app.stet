// A corrections form for a translator's proofs, which is worked entirely from the keyboard.
import widgets/shortcuts
import widgets/toasts
import ./state/commands
import ./state/job
import ./state/merging
import ./views/desk { Desk }
import ./views/key_bar { KeyBar }
import ./views/merge_dialog { MergeDialog }

view Page() {
  var listener = shortcuts.Listener()

  <div
    class="app"
    on.keydown={
      if @listener.press(event, commands.available) is some(chosen) { commands.run(chosen) }
    }
  >
    <header class="masthead">
      <h1><s>"Reads"</s> " " <em>"Should read"</em></h1>
      <p>{job.texts.title}</p>
    </header>
    <main><Desk/></main>
    <KeyBar/>
    if merging.group is some(group) { <MergeDialog key={group.span} group={group}/> }
    <toasts.ToastList/>
  </div>
}
