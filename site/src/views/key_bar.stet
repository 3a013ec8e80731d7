// The keys that work at this step, along the foot of the window.
import widgets/shortcuts { KeyCaps }
import ../state/actions { Action }
import ../state/commands
import ../state/form
import ../state/marking
import ../state/screen

// These have buttons of their own, or are left to the help.
const unhinted: List<Action> = [
  :change_echo, :keep_echo, :query_echo, :finish_walk, :redo, :redo_repair, :previous_group,
]

pub view KeyBar() {
  live has_offers = marking.choices.is_showing or (form.draft is none and form.choices.is_showing)

  <footer class="key-bar" aria-label="Keys">
    if @has_offers and screen.showing == :desk {
      <span class="hint"><KeyCaps keys="up"/> <KeyCaps keys="down"/> "Choose"</span>
      <span class="hint"><KeyCaps keys="enter"/> "Pick"</span>
    }
    for id in commands.at_hand {
      if not unhinted.has(id) { <KeyButton id={id} tabindex="-1"/> }
    }
    <span class="always"><KeyButton id={:palette} tabindex="-1"/> <KeyButton id={:help}/></span>
  </footer>
}

// A press of the mouse leaves the focus where it is, so that she can go straight on typing.
pub view KeyButton(id: Action, ...button) {
  <button
    type="button"
    class="ghost small"
    aria-label={id.label}
    on.mousedown={event.prevent_default()}
    on.click={commands.run(id)}
    ...
  >
    <KeyCaps keys={id.keys}/>
    {id.label}
  </button>
}
