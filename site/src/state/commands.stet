// Which actions apply at each step, and what they do.
import widgets/shortcuts
import widgets/toasts
import ../rules/draft { Draft }
import ../rules/finding { Stretch }
import ./actions { Action }
import ./form
import ./job
import ./leafing
import ./listing
import ./marking
import ./merging
import ./pasting
import ./pdf_pages
import ./repaging
import ./repairing
import ./screen
import ./sending
import ./spotlight
import ./walk

const whole_run: List<Action> = [:add_form, :undo_run, :undo, :redo, :leave_walk]

const always: List<Action> = [
  :show_desk, :show_pairings, :show_sheet, :show_texts, :print, :palette, :help,
]

const stretching: List<Action> = [:take_previous, :take_next, :drop_first, :drop_last]

// What can be done at this step.
pub live at_hand: List<Action> = match screen.showing {
  :desk => @at_desk
  :pairings => [
    :pair_above, :pair_below, :next_doubtful, :approve_pair, :more_original, :less_original,
    :more_proof, :less_proof, :undo, :redo, :back_to_desk,
  ]
  :texts => [:use_texts, :back_to_desk]
  :pages => if pdf_pages.is_open { while_checking() } else { [:back_to_desk] }
  :sheet => [:print, :copy_sheet, :back_to_desk]
}

live at_desk: List<Action> = if form.draft is some(draft) {
  while_drafting(draft)
} else if listing.is_active {
  following() + [:entry_above, :entry_below, :reopen, :remove, :undo, :redo, :leave_list]
} else if marking.change is not none {
  [:cancel_marking]
} else if walk.run is not none {
  while_walking()
} else {
  while_finding()
}

fn while_drafting(draft: Draft) -> List<Action> {
  other_kind = if draft.is_query { Action.correct_instead } else { Action.ask_instead }
  entering: List<Action> = if draft.is_query { [:enter] } else { [:enter, :follow] }
  entering + stretching + [other_kind, :cancel_draft]
}

fn while_walking() -> List<Action> {
  if walk.stop is none { return [Action.finish_walk, :previous_stop] + whole_run }
  if walk.is_editing { return [:enter_edit, :cancel_edit] }
  deciding: List<Action> = [:change_echo, :keep_echo, :query_echo, :edit_echo]
  deciding + [:word_before, :word_after] + stretching + [:previous_stop, :next_stop] + whole_run
}

// A query has no new wording to carry to other passages.
fn following() -> List<Action> {
  if listing.selected is some(entry) and entry.status != :queried { [:follow] } else { [] }
}

// While there's something in the field, its arrows and its own undo come first.
fn while_finding() -> List<Action> {
  if not form.typed.is_empty() { return [:previous_page, :next_page, :clear_search] }
  following() + [:previous_page, :next_page, :browse, :undo, :redo]
}

fn while_checking() -> List<Action> {
  var actions: List<Action> = [
    :line_above, :line_below, :cut_page_before, :cut_page_after, :go_to_page, :doubtful_page,
  ]

  if leafing.page.is_doubtful() { actions.push(:approve_page) }
  if leafing.line is not none {
    actions.extend([:start_page, :start_next_page])
    if leafing.page.number > pdf_pages.cuts.first_page { actions.push(:start_page_before) }
    actions.extend(
      if leafing.group is none {
        [:set_aside, :set_aside_group]
      } else {
        [:put_back, :put_back_group]
      }
    )
  }

  actions.extend([:next_group, :previous_group])
  if leafing.group is not none { actions.push(:next_in_group) }
  actions + [:answer, :undo_repair, :redo_repair, :use_pages, :back_to_desk]
}

// What can be done at any step.
live anywhere: List<Action> = always
  + only_if(pdf_pages.is_open, :show_pages)
  + only_if(not merging.unmerged.is_empty(), :merge)

fn only_if(applies: Bool, id: Action) -> List<Action> {
  if applies { [id] } else { [] }
}

pub live available = Set.of(@at_hand + @anywhere).keys().map(id => id.command())

// No key means two things at one step, or it couldn't do one of them.
tested claim Set.of(@available.map(command => "{command.keys}")).size == @available.size

// A text field keeps plain keys from the page's listener, so the form's fields pass theirs here.
pub fn press_in_field(key: KeyEvent) {
  pressed = shortcuts.keys_of(key) else return
  chosen = @at_hand.first_where(id => id.keys == pressed) else return
  key.prevent_default()
  key.stop_propagation()
  run(chosen)
}

pub fn run(chosen: Action) {
  match chosen {
    :previous_page => form.turn_to(job.proofs.page_before(spotlight.page))
    :next_page => form.turn_to(job.proofs.page_after(spotlight.page))
    :clear_search => form.set_search("")
    :enter => form.enter()
    :take_next => stretch(:take_next)
    :take_previous => stretch(:take_previous)
    :drop_last => stretch(:drop_last)
    :drop_first => stretch(:drop_first)
    :ask_instead | :correct_instead => form.switch_kind()
    :cancel_draft => form.cancel_draft()
    :browse => if not job.entries.is_empty() { Window.focus("entries") }
    :entry_above => listing.move_by(-1)
    :entry_below => listing.move_by(1)
    :reopen => listing.reopen()
    :remove => listing.remove()
    :leave_list => form.focus()
    :undo | :redo => retrace(is_undo: chosen == :undo)
    :follow => if form.draft is none { form.follow() } else { form.enter(then_follow: true) }
    :cancel_marking => marking.cancel()
    :change_echo | :enter_edit => walk.change()
    :keep_echo => walk.keep()
    :query_echo => walk.query()
    :edit_echo => walk.begin_editing()
    :cancel_edit => walk.cancel_editing()
    :word_before | :word_after => walk.point(chosen == :word_after)
    :previous_stop => walk.go_to(Int(walk.index) - 1)
    :next_stop => walk.go_to(walk.index + 1)
    :add_form => Window.focus("forms")
    :undo_run => walk.undo_run(walk.run?.id else return)
    :merge => merging.open_next()
    :show_desk | :back_to_desk => show_desk()
    :show_pairings => repairing.open()
    :pair_above => repairing.select(Int(repairing.index) - 1)
    :pair_below => repairing.select(repairing.index + 1)
    :next_doubtful => repairing.next_doubtful()
    :approve_pair => repairing.approve()
    :more_original => repairing.resize(1, 0)
    :less_original => repairing.resize(-1, 0)
    :more_proof => repairing.resize(0, 1)
    :less_proof => repairing.resize(0, -1)
    :show_sheet => screen.show(:sheet)
    :show_texts => screen.show(:texts)
    :use_texts => pasting.submit()
    :show_pages => pasting.show_pages()
    :line_above => leafing.move_up()
    :line_below => leafing.move_down()
    :cut_page_before => leafing.turn_to(leafing.page.number - 1)
    :cut_page_after => leafing.turn_to(leafing.page.number + 1)
    :go_to_page => Window.focus("sought-page")
    :doubtful_page => leafing.next_doubtful()
    :approve_page => repaging.approve()
    :start_page => repaging.start_page(0)
    :start_next_page => repaging.start_page(1)
    :start_page_before => repaging.start_page(-1)
    :set_aside | :put_back => repaging.switch(is_group: false)
    :set_aside_group | :put_back_group => repaging.switch(is_group: true)
    :undo_repair | :redo_repair => repaging.retrace(is_undo: chosen == :undo_repair)
    :next_group => leafing.next_group()
    :previous_group => leafing.previous_group()
    :next_in_group => leafing.next_in_group()
    :answer => Window.focus("first-page")
    :use_pages => pasting.use_pages()
    :palette => screen.set_overlay(:palette)
    :help => screen.set_overlay(:help)
    :print => sending.print()
    :copy_sheet => sending.copy_as_text()
    :finish_walk | :leave_walk => walk.close()
  }
}

fn show_desk() {
  screen.show(:desk)
  form.focus()
}

fn stretch(how: Stretch) {
  if form.draft is none { walk.stretch(how) } else { form.stretch(how) }
}

fn retrace(is_undo: Bool) {
  (before, wording) = (copy walk.stops, copy walk.run?.now)
  toasts.show(
    match (is_undo, job.retrace(is_undo)) {
      (true, true) => "Undone."
      (true, false) => "There’s nothing to undo."
      (false, true) => "Redone."
      (false, false) => "There’s nothing to redo."
    },
    duration: 2s,
  )
  form.clear_notice()
  walk.revisit(before, wording)
}
