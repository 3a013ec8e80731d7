// How the page works, and the keys that work at this step.
import widgets/dialog { Dialog }
import widgets/shortcuts { KeyCaps, Palette, Sheet }
import ../state/actions { Action }
import ../state/commands
import ../state/screen

pub view Overlay() {
  match screen.overlay {
    some(:help) => <Help/>
    some(:palette) => <Palette
      commands={commands.available}
      on.run={commands.run(value)}
      on.close={screen.set_overlay(none)}
    />
    none => {}
  }
}

view Help() {
  <Dialog class="wide-dialog" aria-label="Help" on.close={screen.set_overlay(none)}>
    <div class="columns" tabindex="-1" autofocus>
      <div>
        <h3 class="question">"How it works"</h3>
        <ol>
          <li>
            "Type a page number and a few letters, pick the phrase, and type what it should read."
          </li>
          <li>
            <Key id={:follow}/>
            " asks for the author’s word behind the change, and then visits every other passage that has it. Change, keep or query each one."
          </li>
          <li>
            "If the original alongside is the wrong paragraph, "
            <Key id={:show_pairings}/>
            " repairs the pairing."
          </li>
          <li>
            <Key id={:print}/> " prints the typesetter’s sheet, once any overlaps are merged."
          </li>
        </ol>
        <p class="muted">"Your work is saved in this browser as you go. Escape closes this."</p>
      </div>
      <div>
        <h3 class="question">"Keys at this step"</h3>
        <Sheet commands={commands.available}/>
      </div>
    </div>
  </Dialog>
}

view Key(id: Action) { <KeyCaps keys={id.keys}/> }
