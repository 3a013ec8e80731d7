// The PDF's text whose pages she's checking, and what she has said about them. That's saved as she
// goes, apart from the texts in use, so none of it counts until she uses it.
import fnv
import json { Json }
import storage
import ../rules/cuts { Cuts, End, Step }
import ../rules/cutting { Cutting }
import ../rules/pdf_text { PdfText }
import ../rules/texts { Texts }
import ./job

// The texts are too long to write again at each repair, so this only has the proofs' fingerprint.
data UnusedCuts { fingerprint: u32, cuts: Cuts }
UnusedCuts is Json

// The steps that can be redone, with the next one last.
var undone = List<Step>()

// Each is none while it would be the same as what's in use.
live unused_texts =
  storage.slot<Texts?>("unused-texts", none, area: :unsent, on.outside_change: @undone.clear())

live unused_cuts =
  storage.slot<UnusedCuts?>("unused-cuts", none, area: :unsent, on.outside_change: @undone.clear())

pub live is_unsaved = @unused_texts.has_failed or @unused_cuts.has_failed

// The last texts that she brought to be checked, or else those in use.
pub live latest = @unused_texts.value else job.texts
pub live is_open = @latest.cuts is not none

live pasted = if @is_open { @latest.proofs } else { "" }
live fingerprint = fnv.hash_32(@pasted)

pub live cuts = match @unused_cuts.value {
  some(unused) if unused.fingerprint == @fingerprint => unused.cuts
  else => @latest.cuts else Cuts {}
}

pub live is_in_use = @unused_texts.value is none and job.texts.cuts == @cuts

pub live text = PdfText.read(@pasted)
pub live cutting = Cutting.of(@text, @cuts)
pub live groups = @cutting.groups(@text)
pub live doubtful = @cutting.pages.filter(page => page.is_doubtful()).map(page => page.number)

// What she's told if going over to these proofs would lose repairs, whether or not they're in use.
pub fn repairs_lost(proofs: Str) -> Text? {
  if proofs == @latest.proofs { return none }
  count = @cuts.repair_count() + repairs_in_use_lost(proofs)
  if count == 0 { return none }
  "{count.with_noun("repair", "repairs")} to the pages will be lost."
}

// While she's checking other proofs, those in use still have their own repairs. Those go too,
// unless she's going back to them.
fn repairs_in_use_lost(proofs: Str) -> Size {
  is_checking_others = @latest.proofs != job.texts.proofs
  is_going_back = proofs == job.texts.proofs
  if is_checking_others and not is_going_back { job.texts.cuts?.repair_count() else 0 } else { 0 }
}

// Other proofs are cut afresh, though her answers are a likely start.
pub fn begin(texts: Texts) {
  earlier = if texts.proofs == job.texts.proofs {
    job.texts.cuts
  } else if texts.proofs == @pasted {
    @latest.cuts
  } else {
    none
  }

  if texts.proofs != @pasted {
    @unused_cuts.set(none)
    @undone.clear()
  }

  brought = Texts {
    ..texts,
    cuts: earlier else Cuts { ..@cuts, steps: [] },
    unmended: job.texts.unmended,
  }

  @unused_texts.set(if brought == job.texts { none } else { brought })
}

// What's unused is cleared first, to leave the browser room. It's put back if `replace` fails.
pub fn finish(replace: fn() -> Bool) -> Bool {
  (old_texts, old_cuts) = (copy @unused_texts.value, copy @unused_cuts.value)
  discard()
  if replace() { return true }
  save(old_texts, old_cuts)
  false
}

pub fn discard() {
  save(none, none)
  @undone.clear()
}

fn save(texts: Texts?, cuts: UnusedCuts?) {
  if cuts != @unused_cuts.value { @unused_cuts.set(cuts) }
  if texts != @unused_texts.value { @unused_texts.set(texts) }
}

fn set_cuts(cuts: Cuts) {
  @unused_cuts.set(UnusedCuts { fingerprint: @fingerprint, cuts })
}

pub fn set_first_page(first_page: Size) { set_cuts(Cuts { ..@cuts, first_page }) }

pub fn set_folios(folios: End) { set_cuts(Cuts { ..@cuts, folios }) }

pub fn add(step: Step) {
  @undone.clear()
  set_cuts(Cuts { ..@cuts, steps: @cuts.steps + [step] })
}

// These return the step, or none if there isn't one.
pub fn undo() -> Step? {
  var next = copy @cuts
  step = try next.steps.pop()
  @undone.push(step)
  set_cuts(next)
  step
}

pub fn redo() -> Step? {
  step = try @undone.pop()
  set_cuts(Cuts { ..@cuts, steps: @cuts.steps + [step] })
  step
}
