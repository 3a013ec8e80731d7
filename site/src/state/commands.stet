// Every key, in one table that also feeds the bar of hints, the palette and the help.
import widgets/shortcuts { Command, Keys }
import ./form
import ./job
import ./spotlight

pub table Action  | label: Str        | keys: Keys {
  previous_page   | "Page back"       | "pageup"
  next_page       | "Page on"         | "pagedown"
  clear_search    | "Clear"           | "escape"
  enter           | "Enter it"        | "enter"
  take_next       | "Add next word"   | "down"
  take_previous   | "Add word before" | "up"
  drop_last       | "Drop last word"  | "shift+down"
  drop_first      | "Drop first word" | "shift+up"
  ask_instead     | "Query instead"   | "mod+i"
  correct_instead | "Correct instead" | "mod+i"
  cancel_draft    | "Cancel"          | "escape"
}

pub fn Action.command(self) -> Command<Action> { Command { id: self, label: @label, keys: @keys } }

const stretching: List<Action> = [:take_previous, :take_next, :drop_first, :drop_last]

// What can be done at this step.
pub live at_hand: List<Action> = match form.draft {
  some(draft) => [Action.enter]
    + stretching
    + [if draft.is_query { Action.correct_instead } else { :ask_instead }, :cancel_draft]
  none => [:previous_page, :next_page, :clear_search]
}

pub live available = @at_hand.map(id => id.command())

// A text field keeps plain keys from the page's listener, so the form's fields pass theirs here.
pub fn press_in_field(key: KeyEvent) {
  pressed = shortcuts.keys_of(key) else return
  chosen = @at_hand.first_where(id => id.keys == pressed) else return
  key.prevent_default()
  key.stop_propagation()
  run(chosen)
}

pub fn run(chosen: Action) {
  match chosen {
    :previous_page => form.turn_to(job.proofs.page_before(spotlight.page))
    :next_page => form.turn_to(job.proofs.page_after(spotlight.page))
    :clear_search => form.set_search("")
    :enter => form.enter()
    :take_next => form.stretch(:take_next)
    :take_previous => form.stretch(:take_previous)
    :drop_last => form.stretch(:drop_last)
    :drop_first => form.stretch(:drop_first)
    :ask_instead | :correct_instead => form.switch_kind()
    :cancel_draft => form.cancel_draft()
  }
}
