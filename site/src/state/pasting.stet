// The texts while they're being pasted in. Nothing else changes until she says to use them.
import widgets/dialog
import widgets/toasts
import ../rules/cutting
import ../rules/pairing { Side }
import ../rules/pasted_proofs { needs_cutting }
import ../rules/texts { Edition, Texts }
import ./form
import ./job
import ./leafing
import ./pdf_pages
import ./screen

var pasted: Texts? = none
pub var problem = ""
pub live is_begun = @pasted is not none

// The sample isn't left in the fields, where she would have to clear it away.
pub live shown =
  @pasted else (if pdf_pages.latest == job.sample { Texts {} } else { pdf_pages.latest })

pub fn set_title(title: Str) { @pasted = Texts { ..@shown, title } }

pub fn set_text(side: Side, text: Str) {
  @pasted = if side == :original {
    Texts { ..@shown, original: text }
  } else {
    Texts { ..@shown, proofs: text }
  }

  @problem = ""
}

pub action open_file(side: Side, file: File) {
  queue if running

  match await Files.read_text(file) {
    some(text) => set_text(side, text)
    none => @problem = "That file isn’t plain text in UTF-8."
  }
}

// Proofs that have no markers go to be checked first.
pub action submit() {
  skip if running

  texts = copy @shown
  if not needs_cutting(texts.proofs) { return adopt(Texts { ..texts, cuts: none }) }
  if pdf_pages.repairs_lost(texts.proofs) is some(loss) {
    title = "Cut these proofs afresh?"
    if not await dialog.confirm(title, detail: loss, accept: "Cut afresh", is_destructive: true) {
      return
    }
  }

  if texts.proofs != pdf_pages.latest.proofs { leafing.turn_to(0) }
  pdf_pages.begin(texts)
  (@pasted, @problem) = (none, "")
  screen.show(:pages)
}

// She takes along what she has just pasted.
pub fn show_pages() {
  if screen.showing == :texts and needs_cutting(@shown.proofs) { return submit() }
  @problem = ""
  screen.show(:pages)
}

pub fn use_pages() { adopt(Texts { ..pdf_pages.latest, cuts: pdf_pages.cuts }) }

// Her unused texts would otherwise stand in the fields for good, in front of those in use.
pub action discard_pages() {
  skip if running

  detail =
    "What you’ve pasted, answered, repaired or approved since you last used the texts will be lost."
  if not await dialog.confirm(
    "Discard your changes?",
    detail: detail,
    accept: "Discard",
    is_destructive: true,
  ) {
    return
  }

  pdf_pages.discard()
  @problem = ""
  if pdf_pages.is_open { Window.focus("cut-page") } else { screen.show(:desk) }
}

pub action adopt(take texts: Texts) {
  skip if running

  is_sample = texts == job.sample
  edition = texts.edition_after(job.edition, job.ledger) catch unreadable {
    @problem = unreadable.explanation
    return
  }

  if texts.cuts is not none and not await accepts_doubtful_pages() { return }
  if not await accepts_losses(losses(texts, edition, is_sample)) { return }
  put_to_use(texts, edition)
}

fn accepts_doubtful_pages() -> Bool {
  if pdf_pages.doubtful.is_empty() { return true }
  doubts = cutting.doubts_in_words(pdf_pages.doubtful)
  await dialog.confirm("Use the texts?", detail: doubts, accept: "Use them")
}

// All that she would lose by using these texts. Each item is a line.
fn losses(texts: Texts, edition: Edition, is_sample: Bool) -> List<Text> {
  var lines = job.losses(edition)
  if pdf_pages.repairs_lost(texts.proofs) is some(loss) { lines.push(loss) }
  if form.is_wording {
    lines.push("The wording that you haven’t entered will be lost.")
  }

  if is_sample {
    lines.push("Your own texts will be removed from this browser.")
  }

  lines
}

fn accepts_losses(lines: [Text]) -> Bool {
  if lines.is_empty() { return true }
  detail = lines.join("\n")
  await dialog.confirm(
    "Replace the texts?",
    detail: detail,
    accept: "Replace",
    is_destructive: true,
  )
}

// Saves the texts and goes back to the form, unless there's no room for them.
fn put_to_use(texts: Texts, edition: Edition) {
  if not pdf_pages.finish(() => job.replace_texts(texts, edition)) {
    @problem =
      "This browser has no room for these texts, so your book and corrections are as they were."
    return
  }

  // From the pages, what's in the fields wasn't used, so it stays there.
  if texts.cuts is none { @pasted = none }
  @problem = ""
  screen.show(:desk)
  toasts.show("The paragraphs are paired. F3 shows how.")
}
