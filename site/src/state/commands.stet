// Every key, in one table that also feeds the bar of hints, the palette and the help.
import widgets/shortcuts { Command, Keys }
import widgets/toasts
import ../rules/draft { Draft }
import ./form
import ./job
import ./listing
import ./spotlight

pub table Action  | label: Str         | keys: Keys {
  previous_page   | "Page back"        | "pageup"
  next_page       | "Page on"          | "pagedown"
  clear_search    | "Clear"            | "escape"
  enter           | "Enter it"         | "enter"
  take_next       | "Add next word"    | "down"
  take_previous   | "Add word before"  | "up"
  drop_last       | "Drop last word"   | "shift+down"
  drop_first      | "Drop first word"  | "shift+up"
  ask_instead     | "Query instead"    | "mod+i"
  correct_instead | "Correct instead"  | "mod+i"
  cancel_draft    | "Cancel"           | "escape"
  browse          | "Go to the list"   | "down"
  entry_above     | "Entry above"      | "up"
  entry_below     | "Entry below"      | "down"
  reword          | "Reword"           | "enter"
  remove          | "Remove"           | "delete"
  leave_list      | "Back to the form" | "escape"
  undo            | "Undo"             | "mod+z"
  redo            | "Redo"             | "mod+shift+z"
}

pub fn Action.command(self) -> Command<Action> { Command { id: self, label: @label, keys: @keys } }

const stretching: List<Action> = [:take_previous, :take_next, :drop_first, :drop_last]

// What can be done at this step.
pub live at_hand: List<Action> = if form.draft is some(draft) {
  while_drafting(draft)
} else if listing.is_active {
  [:entry_above, :entry_below, :reword, :remove, :undo, :redo, :leave_list]
} else {
  while_finding()
}

fn while_drafting(draft: Draft) -> List<Action> {
  other_kind = if draft.is_query { Action.correct_instead } else { Action.ask_instead }
  [Action.enter] + stretching + [other_kind, :cancel_draft]
}

// While there's something in the field, its arrows and its own undo come first.
fn while_finding() -> List<Action> {
  if not form.typed.is_empty() { return [:previous_page, :next_page, :clear_search] }
  [:previous_page, :next_page, :browse, :undo, :redo]
}

pub live available = @at_hand.map(id => id.command())

// A text field keeps plain keys from the page's listener, so the form's fields pass theirs here.
pub fn press_in_field(key: KeyEvent) {
  pressed = shortcuts.keys_of(key) else return
  chosen = @at_hand.first_where(id => id.keys == pressed) else return
  key.prevent_default()
  key.stop_propagation()
  run(chosen)
}

pub fn run(chosen: Action) {
  match chosen {
    :previous_page => form.turn_to(job.proofs.page_before(spotlight.page))
    :next_page => form.turn_to(job.proofs.page_after(spotlight.page))
    :clear_search => form.set_search("")
    :enter => form.enter()
    :take_next => form.stretch(:take_next)
    :take_previous => form.stretch(:take_previous)
    :drop_last => form.stretch(:drop_last)
    :drop_first => form.stretch(:drop_first)
    :ask_instead | :correct_instead => form.switch_kind()
    :cancel_draft => form.cancel_draft()
    :browse => if not job.entries.is_empty() { Window.focus("entries") }
    :entry_above => listing.move_by(-1)
    :entry_below => listing.move_by(1)
    :reword => listing.reword()
    :remove => listing.remove()
    :leave_list => form.focus()
    :undo => toasts.show(if job.undo() { "Undone." } else { "There’s nothing to undo." })
    :redo => toasts.show(if job.redo() { "Redone." } else { "There’s nothing to redo." })
  }
}
