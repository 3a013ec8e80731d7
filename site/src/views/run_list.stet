// The runs of echoes so far, to go back to or to undo.
import ../rules/echoes
import ../rules/ledger { Run }
import ../state/job
import ../state/walk
import ./echo_walk { RunTitle, decisions_in_words }

pub view RunList() {
  if job.ledger.runs.is_empty() { return }

  <section>
    <h2>"Runs of echoes"</h2>
    <ul class="runs">
      for run in job.ledger.runs { <RunRow run={run}/> }
    </ul>
  </section>
}

view RunRow(run: Run) {
  live sources = echoes.other_appearances(run, job.original.value)
  word = job.original.quote(run.source)

  <li>
    <span><RunTitle run={run}/></span>
    <small>{decisions_in_words(echoes.stops_at(@sources, run.id, job.ledger))}</small>
    <button class="small ghost" aria-label="Open the run for {word}" on.click={walk.open(run.id)}>
      "Open"
    </button>
    <button
      class="small ghost"
      aria-label="Undo the run for {word}"
      on.click={walk.undo_run(run.id)}
    >
      "Undo"
    </button>
  </li>
}
