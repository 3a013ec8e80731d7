// Every key, in one table that also feeds the bar of hints, the palette and the help.
import widgets/shortcuts { Command, Keys }

pub table Action    | label: Str               | keys: Keys {
  // Finding a phrase.
  previous_page     | "Page back"              | "pageup"
  next_page         | "Page on"                | "pagedown"
  clear_search      | "Clear"                  | "escape"
  browse            | "Go to the list"         | "down"
  // Wording its correction.
  enter             | "Enter it"               | "enter"
  take_next         | "Add next word"          | "down"
  take_previous     | "Add word before"        | "up"
  drop_last         | "Drop last word"         | "shift+down"
  drop_first        | "Drop first word"        | "shift+up"
  ask_instead       | "Query instead"          | "mod+i"
  correct_instead   | "Correct instead"        | "mod+i"
  cancel_draft      | "Cancel"                 | "escape"
  // In the list of entries.
  entry_above       | "Entry above"            | "up"
  entry_below       | "Entry below"            | "down"
  reopen            | "Reword"                 | "enter"
  remove            | "Remove"                 | "x"
  leave_list        | "Back to the form"       | "escape"
  // Following echoes.
  follow            | "Follow its echoes"      | "mod+e"
  cancel_marking    | "Cancel"                 | "escape"
  change_echo       | "Change"                 | "c"
  keep_echo         | "Keep"                   | "k"
  query_echo        | "Query"                  | "q"
  edit_echo         | "Edit wording"           | "e"
  enter_edit        | "Enter it"               | "enter"
  cancel_edit       | "Cancel"                 | "escape"
  word_before       | "Word before"            | "left"
  word_after        | "Word after"             | "right"
  previous_stop     | "Previous"               | "p"
  next_stop         | "Next"                   | "n"
  add_form          | "Forms"                  | "f"
  undo_run          | "Undo the run"           | "u"
  finish_walk       | "Back to the form"       | "enter"
  leave_walk        | "Leave"                  | "escape"
  // Checking the pages of a PDF's text.
  line_above        | "Above"                  | "up"
  line_below        | "Below"                  | "down"
  cut_page_before   | "Page back"              | "pageup"
  cut_page_after    | "Page on"                | "pagedown"
  go_to_page        | "Go to page"             | "p"
  doubtful_page     | "Next doubt"             | "n"
  approve_page      | "Approve"                | "a"
  start_page        | "Start page here"        | "s"
  start_next_page   | "Start next page here"   | "shift+s"
  start_page_before | "Start page before here" | "b"
  set_aside         | "Set aside"              | "x"
  set_aside_group   | "Set aside its group"    | "shift+x"
  put_back          | "Put back"               | "x"
  put_back_group    | "Put back its group"     | "shift+x"
  next_group        | "Next group"             | "g"
  previous_group    | "Previous group"         | "shift+g"
  next_in_group     | "Next of its group"      | "right"
  answer            | "First page, folios"     | "f"
  undo_repair       | "Undo"                   | "mod+z"
  redo_repair       | "Redo"                   | "mod+shift+z"
  use_pages         | "Use the texts"          | "mod+enter"
  // On the other screens.
  pair_above        | "Above"                  | "up"
  pair_below        | "Below"                  | "down"
  next_doubtful     | "Next doubt"             | "n"
  approve_pair      | "It’s right"             | "enter"
  more_original     | "More original"          | "o"
  less_original     | "Less original"          | "shift+o"
  more_proof        | "More translation"       | "t"
  less_proof        | "Less translation"       | "shift+t"
  copy_sheet        | "Copy as text"           | "c"
  use_texts         | "Use them"               | "mod+enter"
  back_to_desk      | "Back to the form"       | "escape"
  // Almost anywhere.
  undo              | "Undo"                   | "mod+z"
  redo              | "Redo"                   | "mod+shift+z"
  merge             | "Merge"                  | "mod+g"
  print             | "Print the sheet"        | "mod+p"
  show_desk         | "Corrections"            | "f2"
  show_pairings     | "Pairings"               | "f3"
  show_sheet        | "Typesetter’s sheet"     | "f4"
  show_texts        | "Paste in your book"     | "mod+o"
  show_pages        | "Check the pages"        | "f8"
  palette           | "Commands"               | "mod+k"
  help              | "Help"                   | "f1"
}

pub fn Action.command(self) -> Command<Action> { Command { id: self, label: @label, keys: @keys } }
