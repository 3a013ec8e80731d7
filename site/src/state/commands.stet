// Every key, in one table that also feeds the bar of hints, the palette and the help.
import widgets/shortcuts { Command, Keys }
import ./form
import ./job

pub table Action | label: Str      | keys: Keys {
  previous_page  | "Previous page" | "pageup"
  next_page      | "Next page"     | "pagedown"
}

pub live commands = Action.all.map(id => Command { id, label: id.label, keys: id.keys })

pub fn run(chosen: Action) {
  match chosen {
    :previous_page => form.turn_to(job.proofs.page_before(form.page))
    :next_page => form.turn_to(job.proofs.page_after(form.page))
  }
}
