// The forms of the author's word that a run follows, such as its plural.
import widgets/combobox { MultiSelect, Option }
import ../rules/ledger { Run }
import ../state/form { remind }
import ../state/job
import ../state/walk

const most_offered = 12
const most_named = 3

pub view WordForms(run: Run) {
  var typed = ""
  live relatives = job.concordance.relatives(run.forms)
  live offered = if @typed.is_blank() {
    @relatives
  } else {
    job.concordance.containing(@typed, run.forms)
  }

  fn choose(chosen: [Option]) {
    @typed = ""
    if walk.is_editing { return remind() }
    walk.set_forms(chosen.map(option => copy option.value))
    Window.focus("walk")
  }

  // The walk's single keys mustn't act while the focus is on a chip's button.
  <div
    class="forms"
    on.keydown={
      if event.key == "Escape" { Window.focus("walk") }
      is_function_key = event.key.starts_with("F") and event.key.size > 1
      if not (event.ctrl or event.meta or is_function_key) { event.stop_propagation() }
    }
  >
    <MultiSelect
      id="forms"
      aria-label="Forms of the word"
      placeholder={invitation(@relatives)}
      allows_custom={true}
      no_options=""
      chosen={run.forms.map(option_for)}
      options={@offered[..min(@offered.size, most_offered)].map(option_for)}
      on.search={@typed = value}
      on.change={choose(value)}
    >
      view row(option) { <Counted form={option.value}/> }
      view chip(option) { <Counted form={option.value}/> }
    </MultiSelect>
  </div>
}

fn option_for(form: Text) -> Option { Option { value: form, label: form } }

fn invitation(relatives: [Text]) -> Text {
  if relatives.is_empty() { return "F adds another form" }
  "F adds a form: {relatives[..min(relatives.size, most_named)].join(", ")}?"
}

view Counted(form: Str) { "{form} ×{job.concordance.count(job.original.value, form)}" }
