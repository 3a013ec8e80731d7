// The keys that work at this step, along the foot of the window.
import widgets/shortcuts { KeyCaps }
import ../state/commands { Action }

pub view KeyBar() {
  <footer class="key-bar" aria-label="Keys">
    for id in commands.at_hand { <KeyButton id={id} tabindex="-1"/> }
  </footer>
}

// A press of the mouse leaves the focus where it is, so that she can go straight on typing.
pub view KeyButton(id: Action, ...button) {
  <button
    type="button"
    class="ghost small"
    aria-label={id.label}
    on.mousedown={event.prevent_default()}
    on.click={commands.run(id)}
    ...
  >
    <KeyCaps keys={id.keys}/>
    {id.label}
  </button>
}
