// The pages that a PDF's text is cut into, and all that's set aside, for her to check.
import browser
import fields
import extra/data_table
import widgets/shortcuts
import ../rules/cuts { End }
import ../rules/cutting { Page }
import ../state/leafing
import ../state/pasting
import ../state/pdf_pages
import ./columns { plain_columns }

pub view PageCheck() {
  if not pdf_pages.is_open {
    <p class="scroller">"These proofs have markers of their own."</p>
  }
  if not pdf_pages.is_open { return }

  <section class="page-check">
    <Answers/>
    if not pasting.problem.is_empty() { <p class="aside" role="alert">{pasting.problem}</p> }
    <div class="three"><PageList/> <CutPage/> <GroupList/></div>
  </section>
}

view Answers() {
  var is_unanswered = not pdf_pages.is_in_use and pdf_pages.cuts.steps.is_empty()
  live set_aside = pdf_pages.groups.sum(group => group.lines.size)

  task begin {
    Window.focus(if @is_unanswered { "first-page" } else { "cut-page" })
  }

  // The fields keep their arrows, and Enter goes on to the page.
  fn press(key: KeyEvent) {
    pressed = shortcuts.keys_of(key) else return
    if pressed == "enter" { Window.focus("cut-page") }
    if pressed is "enter" | "up" | "down" | "right" { key.stop_propagation() }
  }

  <header>
    <div>
      <h3 class="question" role="status">
        "{pdf_pages.cutting.pages.size.with_noun("page", "pages")}, {pdf_pages.doubtful.size} doubtful, {@set_aside.with_noun("line", "lines")} set aside"
      </h3>
      <p class="muted standing">
        if pdf_pages.is_in_use {
          "These pages are in use."
        } else {
          "None of this counts until you use the texts."
        }
      </p>
    </div>
    <div class="answers" on.keydown={press(event)}>
      <NumberField
        id="first-page"
        label="First page"
        standing="{pdf_pages.cuts.first_page}"
        on.number={pdf_pages.set_first_page(value)}
      />
      <label>
        "Folios are at the"
        <select value={pdf_pages.cuts.folios} on.change={pdf_pages.set_folios(value)}>
          for end in End.all { <option value={end.name}>{end.name}</option> }
        </select>
      </label>
      <NumberField
        id="sought-page"
        label="Go to page"
        standing=""
        on.number={leafing.turn_to(value)}
      />
    </div>
    <button class="primary" on.click={pasting.use_pages()}>"Use these texts"</button>
    if not pdf_pages.is_in_use {
      <button on.click={pasting.discard_pages()}>"Discard changes"</button>
    }
  </header>
}

// Each number counts as soon as it's typed. The field goes back to `standing` when she leaves it.
view NumberField(label: Str, standing: Str, on.number: Size, ...input) {
  var typed: Text? = none
  var field: HTMLInputElement? = none

  <label>
    {label} <input
      inputmode="numeric"
      value={@typed else standing}
      aria-invalid={@typed is some(text) and number_in(text) is none}
      on.mount={@field = element}
      on.focus={if @field is some(own) { own.select() }}
      on.input={
        @typed = value
        if number_in(value) is some(number) { on.number(number) }
      }
      on.blur={@typed = none}
      ...
    />
  </label>
}

fn number_in(typed: Str) -> Size? { Size.of(try typed.trim().parse_digits(10)) }

data PageRow { number: Int, count: Size, note: Text, is_doubtful: Bool }
PageRow is fields.Fields

fn PageRow.of(page: Page) -> PageRow {
  lack = if page.count == 0 { "no lines" } else if page.has_folio { "" } else { "no folio" }
  note = if lack.is_empty() or page.is_doubtful() { lack } else { "approved" }
  PageRow { number: page.number, count: page.count, note, is_doubtful: page.is_doubtful() }
}

view PageList() {
  live rows = pdf_pages.cutting.pages.map(PageRow.of)
  live columns = plain_columns([("number", "Page"), ("count", "Lines"), ("note", "Doubt")])
  live table = data_table.table(@rows, row => "{row.number}", @columns, is_paged: false)
  live selected = leafing.page.number

  task keep_in_view {
    restart on @selected

    Window.reveal_row("cut-pages", "{@selected}")
  }

  <data_table.Table id="cut-pages" class="ruled-table" table={@table} label="Pages" cards={false}>
    view row(index, row) {
      <data_table.TableRow
        table={@table}
        index={index}
        row={row}
        cell={PageCell}
        aria-current={row.record.number == @selected}
        on.pointerdown={leafing.turn_to(row.record.number)}
      />
    }
  </data_table.Table>
}

view PageCell(row: PageRow, field: Text) {
  match field {
    "number" => "{row.number}"
    "count" => "{row.count}"
    else => if not row.note.is_empty() {
      <span class="badge" class.warning={row.is_doubtful}>{row.note}</span>
    }
  }
}

// Until the first page's number is right, one page may have the whole book.
view CutPage() {
  live lines = leafing.page.lines
  live numbers = pdf_pages.cutting.line_numbers(@lines)
  live row = PageRow.of(leafing.page)

  task keep_in_view {
    restart on leafing.line, @lines

    if leafing.line is some(at) { Window.reveal_row("cut-page", "{at - @lines.from}") }
  }

  <div class="cut-leaf">
    <h2 role="status">
      "Page {@row.number}, {@row.count.with_noun("line", "lines")}"
      if @row.is_doubtful {
        " " <span class="badge warning">"doubtful: {@row.note}"</span>
      }
    </h2>
    if @lines.is_empty() {
      <p class="muted">
        "If this page is blank, approve it. If its lines are on the page before, go up to the first of them and start the next page there. If they’re on the page after, start that where it really begins."
      </p>
    }
    <div id="cut-page" role="list" aria-label="The page’s lines" tabindex="0">
      for offset, number in @numbers key offset row_height 26 {
        <CutLine at={@lines.from + offset} number={number}/>
      }
    </div>
  </div>
}

view CutLine(at: Size, number: Size) {
  (line, fate) =
    (pdf_pages.text.lines.get(at) else return, pdf_pages.cutting.fates.get(at) else return)

  <div
    class="cut-line"
    class.spaced={line.follows_blank}
    role="listitem"
    aria-current={leafing.line == at}
    on.pointerdown={leafing.select(at)}
  >
    <span class="line-number">
      if fate == :kept { "{number}" }
    </span>
    <span class="pasted">
      if fate == :kept { {line.text} } else { <s>{line.text}</s> }
    </span>
    <small>{fate.label}</small>
  </div>
}

data GroupRow { index: Size, wording: Text, count: Size }
GroupRow is fields.Fields

view GroupList() {
  live rows = List.filled_by(pdf_pages.groups.size, index => {
    group = pdf_pages.groups[index]
    wording = if group.wording.is_empty() { "(just a number)" } else { group.wording }
    GroupRow { index, wording, count: group.lines.size }
  })

  live columns = plain_columns([("wording", "Set aside"), ("count", "Count")])
  live table = data_table.table(@rows, row => "{row.index}", @columns, is_paged: false)

  task keep_in_view {
    restart on leafing.group

    if leafing.group is some(index) { Window.reveal_row("set-aside", "{index}") }
  }

  <data_table.Table
    id="set-aside"
    class="ruled-table"
    table={@table}
    label="Set aside"
    empty="Nothing is set aside."
    cards={false}
  >
    view row(index, row) {
      <data_table.TableRow
        table={@table}
        index={index}
        row={row}
        aria-current={leafing.group == row.record.index}
        on.pointerdown={leafing.select_group(row.record.index)}
      />
    }
  </data_table.Table>
}
