// Where the original and the paged translation are pasted in.
import uploads { FileButton }
import ../rules/pairing { Side }
import ../state/job
import ../state/pasting

const proofs_example = "[11]\n  On the night they closed the ferry, Amalia\nwalked down to the pier …\n\n[12]\n  Bruno sat up …"

pub view PastePage() {
  <div class="scroller">
    <div class="texts">
      <h3 class="question">"Paste in your own book"</h3>
      <label>
        "Title" <input autofocus value={pasting.shown.title} on.input={pasting.set_title(value)}/>
      </label>
      <div class="both">
        <TextField
          side={:original}
          label="The original"
          text={pasting.shown.original}
          example="La noche en que cerraron el transbordador …"
        >
          "Leave a blank line between paragraphs, or put each on one line."
        </TextField>
        <TextField
          side={:proof}
          label="The proofs"
          text={pasting.shown.proofs}
          example={proofs_example}
        >
          "Paste them as they come from the PDF, and you’ll check the pages next. Or put a marker such as [11] above each page, and leave out running heads. An indent or a blank line begins a paragraph."
        </TextField>
      </div>
      if not pasting.problem.is_empty() { <p class="aside" role="alert">{pasting.problem}</p> }
      <div class="row">
        <button class="primary" on.click={pasting.submit()}>"Use these texts"</button>
        if not job.is_sample {
          <button on.click={pasting.adopt(job.sample)}>"Go back to the sample story"</button>
        }
        <span class="muted">"They stay in this browser, and nothing is sent anywhere."</span>
      </div>
    </div>
  </div>
}

view TextField(side: Side, label: Str, text: Str, example: Str, children: view()) {
  <div class="field">
    <label>
      {label} <textarea
        spellcheck="false"
        placeholder={example}
        value={text}
        on.input={pasting.set_text(side, value)}
      ></textarea>
    </label>
    <small class="muted">children()</small>
    <FileButton
      class="small"
      aria-label="{label}: open a file"
      accept=".txt,text/plain"
      multiple={false}
      on.files={for file in value { pasting.open_file(side, file) }}
    >
      "Open a file"
    </FileButton>
  </div>
}
