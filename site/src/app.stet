// A corrections form for a translator's proofs, which is worked entirely from the keyboard.
import router
import widgets/dialog
import widgets/shortcuts
import widgets/tabs
import widgets/toasts
import ./state/commands
import ./state/form
import ./state/job
import ./state/merging
import ./state/pasting
import ./state/pdf_pages
import ./state/screen
import ./views/desk { Desk }
import ./views/help { Overlay }
import ./views/key_bar { KeyBar }
import ./views/masthead { Masthead }
import ./views/merge_dialog { MergeDialog }
import ./views/page_check { PageCheck }
import ./views/pairings { Pairings }
import ./views/paste_page { PastePage }
import ./views/sheet_page { SheetPage }

task guard_unsaved_work {
  run while job.is_unsaved
    or pdf_pages.is_unsaved
    or pasting.is_begun
    or form.is_wording
    or merging.cluster is not none

  await router.ask_before_leaving("Some of your work isn’t saved. Leave anyway?")
}

view Page() {
  var listener = shortcuts.Listener()

  <div
    class="app"
    on.keydown={
      if @listener.press(event, commands.available) is some(chosen) { commands.run(chosen) }
    }
  >
    <Masthead/>
    <main>
      <tabs.Panel id="screens" class="screen">
        match screen.showing {
          :desk => <Desk/>
          :pairings => <Pairings/>
          :texts => <PastePage/>
          :pages => <PageCheck/>
          :sheet => {}
        }
        <SheetPage/>
      </tabs.Panel>
    </main>
    <KeyBar/>
    if merging.cluster is some(cluster) { <MergeDialog key={cluster.span} cluster={cluster}/> }
    <Overlay/>
    <dialog.ConfirmDialog/>
    <toasts.ToastList/>
  </div>
}
