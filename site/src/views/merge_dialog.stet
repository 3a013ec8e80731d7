// Overlapping corrections, and the one wording that will stand for them.
import browser
import widgets/dialog { AlertDialog }
import ../rules/blending
import ../rules/sheet { Cluster }
import ../rules/tokens
import ../state/job
import ../state/merging
import ./entry_line { RuledLine }
import ./key_bar { KeyButton }

pub view OverlapWarning() {
  if merging.unmerged.is_empty() { return }

  <div class="overlap-warning">
    <p role="alert">
      "Corrections overlap in {merging.unmerged.size.with_noun("place", "places")}. Merge them before you print."
    </p>
    <KeyButton id={:merge}/>
  </div>
}

pub view MergeDialog(cluster: Cluster) {
  live blend = blending.blend(job.proofs.prose, cluster, merging.merged)
  live merged = cluster.wording(job.ledger)
  var wording = @merged else @blend.wording

  fn merge() { merging.merge(tokens.tidy(@wording)) }

  <AlertDialog class="wide-dialog" aria-label="Merge corrections" on.close={merging.close()}>
    <h3 class="question">"These corrections touch the same words"</h3>
    <ul class="quoted">
      for mark in cluster.parts {
        <li>
          <s>{job.proofs.prose.quote(mark.span)}</s> " " <span class="penciled">{mark.text}</span>
        </li>
      }
    </ul>
    if @merged is none {
      for earlier in merging.merged key earlier.id() {
        <p class="aside">
          "You’ve already merged “{job.proofs.prose.quote(earlier.span)}” as {if earlier.text.is_empty() { "a deletion" } else { "“{earlier.text}”" }}, so this starts from that."
        </p>
      }
    }
    <RuledLine span={cluster.span}>
      <textarea
        aria-label="Merged wording"
        rows="1"
        placeholder="delete"
        autofocus
        value={edit @wording}
        on.mount={element.select()}
        on.keydown.enter.prevent={merge()}
      ></textarea>
    </RuledLine>
    if @blend.has_conflict and @merged is none {
      <p class="aside">
        "They change the same word in different ways, so this has {if merging.merged.is_empty() { "the newer one" } else { "just one of them" }}. Read it before you merge."
      </p>
    }
    <footer>
      if @merged is not none {
        <button on.click={merging.take_apart()}>"Take apart"</button>
      }
      <button on.click={merging.close()}>"Cancel"</button>
      <button class="primary" on.click={merge()}>"Merge them"</button>
    </footer>
  </AlertDialog>
}
