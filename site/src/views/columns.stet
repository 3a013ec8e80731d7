// The columns of the page's tables, none of which can be sorted.
import extra/data_table

// Each is a row's field and its heading.
pub fn plain_columns(headings: [(Str, Str)]) -> List<data_table.Column> {
  headings.map(((field, heading)) => data_table.column(field, heading, sortable: false))
}

// Those of the list of entries, and of the sheet.
pub fn ruled_columns(last_heading: Str) -> List<data_table.Column> {
  plain_columns([("page", "Page"), ("line", "Line"), ("reads", "Reads"), ("text", last_heading)])
}
