// With the sample story, a few penciled notes to type up. Each is ticked off once it's entered.
import ../state/job

// `phrase` first appears in the story where the note applies.
table Note | search: Str | phrase: Str | remark: Str {
  typo     | "12 pat"    | "pateince"  | "“pateince”! Should be “patience”."
  undertow | "11 tide"   | "tide"      | "Too mild. Make it “undertow”, then follow its echoes."
  lamp     | "13 lant"   | "lantern"   | "Isn’t this Amalia’s “lamp” again? Follow it."
  inch     | "11 stir"   | "stirring"  | "“moving an inch”, if there’s room."
}

fn is_entered(note: Note) -> Bool {
  text = job.proofs.prose
  span = text.token_matches(note.phrase, text.whole()).first() else return false
  job.entries.any(entry => entry.span.overlaps(span))
}

pub view PencilNotes() {
  <aside class="slip" aria-label="Penciled notes">
    <h2>"Your penciled notes, to try"</h2>
    <ul>
      for note in Note.all {
        <li class.done={is_entered(note)}>
          <code>{note.search}</code> " " <span>{note.remark}</span>
        </li>
      }
    </ul>
  </aside>
}
