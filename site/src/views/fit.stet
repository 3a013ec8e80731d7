// What a correction would do to the length of its paragraph.
import ../rules/reflow { Sort }
import ../rules/sheet { Instruction }
import ../state/job

// A long paragraph is shown from the change's line, and then its last lines.
const lines_shown = 3

pub view FitBadge(change: Instruction) {
  live gained =
    reflow.lines_at_stake(job.proofs.value, change, job.changes_around(change.span), job.measure)

  if @gained > 0 {
    " " <span class="badge warning">"may add {lines(@gained)}"</span>
  }
  if @gained < 0 { " " <span class="badge">"may save {lines(-@gained)}"</span> }
}

fn lines(count: Int) -> Text {
  if count == 1 { "a line" } else { "{count} lines" }
}

pub view FitPreview(change: Instruction) {
  live set =
    reflow.reflow_with(job.proofs.value, change, job.changes_around(change.span), job.measure)
  live gained = @set.lines_gained()
  live changed_line = job.proofs.line_at(change.span.from)
  live top = @set.lines.find_where(line => line.any(sort => sort.line >= @changed_line)) else 0

  <figure class="fit" class.over={@gained > 0} style.--measure={F64(job.measure) / 1000.0}>
    <div class="reset">
      for index, line in @set.lines key index {
        if @top <= index < @top + lines_shown or index >= @set.lines.size - lines_shown {
          <div class="line" class.first={index == 0} class.extra={index >= @set.old_lines}>
            <Sorts line={line}/>
          </div>
        } else if index == @top + lines_shown {
          <div class="elided">"⋮"</div>
        }
      }
    </div>
    <figcaption>
      if @gained == 0 {
        "The paragraph should stay at {@set.old_lines.with_noun("line", "lines")}."
      } else {
        "The paragraph may go from {@set.old_lines.with_noun("line", "lines")} to {@set.lines.size}."
      }
    </figcaption>
  </figure>
}

view Sorts(line: [Sort]) {
  for index, sort in line key index {
    if sort.gap == :space { " " }
    <span class.penciled={sort.is_new}>{sort.text}</span>
  }
}
