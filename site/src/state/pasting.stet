// The texts while they're being pasted in. Nothing else changes until she says to use them.
import widgets/dialog
import widgets/toasts
import ../rules/pairing { Side }
import ../rules/texts { Texts }
import ./form
import ./job
import ./screen

var pasted: Texts? = none
pub var problem = ""
pub live is_begun = @pasted is not none

// The sample isn't left in the fields, where she would have to clear it away.
pub live shown = @pasted else (if job.is_sample { Texts {} } else { job.texts })

pub fn set_title(title: Str) { @pasted = Texts { ..@shown, title } }

pub fn set_text(side: Side, text: Str) {
  @pasted = if side == :original {
    Texts { ..@shown, original: text }
  } else {
    Texts { ..@shown, proofs: text }
  }

  @problem = ""
}

pub action open_file(side: Side, file: File) {
  queue if running

  match await Files.read_text(file) {
    some(text) => set_text(side, text)
    none => @problem = "That file isn’t plain text in UTF-8."
  }
}

pub action adopt(take texts: Texts) {
  skip if running

  is_sample = texts == job.sample
  edition = texts.edition_after(job.edition, job.ledger) catch unreadable {
    @problem = unreadable.explanation
    return
  }

  var losses = job.losses(edition)
  if form.is_wording {
    losses.push("The wording that you haven’t entered will be lost.")
  }

  if is_sample {
    losses.push("Your own texts will be removed from this browser.")
  }

  if not losses.is_empty() {
    if not await dialog.confirm(
      "Replace the texts?",
      detail: losses.join("\n"),
      accept: "Replace",
      is_destructive: true,
    ) {
      return
    }
  }

  if not job.replace_texts(texts, edition) {
    @problem =
      "This browser has no room for these texts, so your book and corrections are as they were."
    return
  }

  (@pasted, @problem) = (none, "")
  screen.show(:desk)
  toasts.show("The paragraphs are paired. F3 shows how.")
}
