// What the screen shows, and what each key does.
import extra/term_ui as ui
import extra/tui { Style }
import ./app { Action, App }
import ./export { Subject }
import ./grid { Grid }
import ./grid_view
import ./outcome { Alert }
import ./prompt { Prompt }
import ./preview_view { PreviewView }
import ./results { Results }

const page_rows = 10
const to_edge = Size.largest()
const warning = Style { color: :red }

// The keys that move the table's cursor, and how far. Some can move within an answer instead.
table CursorKey | key: tui.Key | mods: tui.Mods | rows: Int  | columns: Int | moves_in_text: Bool {
  up            | :up          | :plain         | -1         | 0            | false
  down          | :down        | :plain         | 1          | 0            | false
  page_up       | :page_up     | :plain         | -page_rows | 0            | false
  page_down     | :page_down   | :plain         | page_rows  | 0            | false
  back_tab      | :tab         | :shift         | 0          | -1           | false
  tab           | :tab         | :plain         | 0          | 1            | false
  left          | :left        | :plain         | 0          | -1           | true
  right         | :right       | :plain         | 0          | 1            | true
  home          | :home        | :plain         | 0          | -to_edge     | true
  end           | :end         | :plain         | 0          | to_edge      | true
}

fn CursorKey.is_pressed(self) -> Bool { ui.is_pressed(@key, mods: @mods) }

fn CursorKey.accepts(self, question: Prompt) -> Bool {
  question.is_for_cell() and (question.is_typed_over or not @moves_in_text)
}

pub fn show(edit state: App) {
  // A notice stays until the next key.
  ui.intercept_keys(_ => {
    state.notice.clear()
    false
  })

  ui.column(height: :fill, padding: (1, 0), () => {
    ui.row(gap: 2, () => {
      ui.label("Departments Serving Each Other", style: Style { bold: true })
      ui.label(
        "{state.file.path.display()}",
        style: Style { dim: true },
        align: :right,
        width: :fill,
      )
    })

    ui.label("")
    match state.screen {
      :table => table_screen(edit state)
      :results(results) => results_screen(edit state, results)
      :preview(shown) => preview_screen(edit state, shown)
    }

    if not state.notice.is_empty() { ui.text(state.notice, style: Style { color: :yellow }) }
    ui.key_help()
  })

  match state.dialog else return {
    :asking(question) => question_dialog(edit state, question)
    :confirming(action) => confirmation_dialog(edit state, action)
    :listing_dead_ends => dead_end_dialog(edit state)
    :alerting(alert, text) => alert_dialog(edit state, alert, text)
  }
}

fn table_screen(edit state: App) {
  if state.table.figures.departments.is_empty() {
    ui.text(
      "The table is empty. Press d to add a department that serves others, such as the canteen, w to add a workshop that sells goods, or i to read a CSV file."
    )
    ui.spacer()
  } else {
    ui.canvas((edit frame) => grid_view.draw(edit frame, state.table))
    ui.column(height: :at_most(4), () => dead_end_list(state.table))
    ui.label(state.table.caption())
    cursor_keys(edit state.table)
    editing_keys(edit state)
  }

  if ui.is_pressed(:char('u'), help: "undo") { state.ask_to_undo() }
  if ui.is_pressed(:char('d'), help: "add department") { state.ask(Prompt.for_service()) }
  if ui.is_pressed(:char('w'), help: "add workshop") { state.ask(Prompt.for_workshop()) }
  if ui.is_pressed(:char('s'), help: "shares") { state.show_shares() }
  if ui.is_pressed(:char('i'), help: "read CSV") { state.ask_for_file(Prompt.for_reading()) }
  writing_key(edit state, :table)
  quit_key()
  other_characters(edit state)
}

fn results_screen(edit state: App, take results: Results) {
  request = results.show()
  state.screen = :results(results)
  match request {
    some(:table) => state.screen = :table
    some(:statement(workshop)) => state.open_statement(workshop)
    none => {}
  }

  if ui.is_pressed(:char('p'), help: "print statements") { state.confirm(:print) }
  writing_key(edit state, :shares)
  quit_key()
}

fn preview_screen(edit state: App, shown: PreviewView) {
  shown.show()
  if shown.preview is not none and ui.is_pressed(:char('y'), help: "save") {
    accept_preview(edit state)
  }

  if ui.is_pressed(:escape, help: "cancel") { state.drop_preview() }
  quit_key()
}

fn quit_key() {
  if ui.is_pressed(:char('q'), help: "quit") { ui.quit() }
}

fn accept_preview(edit state: App) {
  state.accept_preview()
  preview_view.scroll_to_top()
}

fn writing_key(edit state: App, subject: Subject) {
  if ui.is_pressed(:char('e'), help: "write CSV") {
    state.ask_for_file(Prompt.for_writing(subject))
  }
}

fn dead_end_list(table: Grid) {
  found = table.dead_ends else return
  for sentence in found.sentences() { ui.text(sentence, style: warning) }
}

fn cursor_keys(edit table: Grid) {
  for key in CursorKey.all {
    if key.is_pressed() { table.move(key.rows, key.columns) }
  }
}

fn editing_keys(edit state: App) {
  if ui.is_pressed(:enter, help: "edit") { state.edit_cell() }
  if ui.is_pressed(:char('<'), help: "move up") { state.move_department(-1) }
  if ui.is_pressed(:char('>'), help: "move down") { state.move_department(1) }
  if ui.is_pressed(:char('x'), help: "remove") { state.ask_to_remove() }
}

// This has to come after the shortcuts, since it takes every character that gets to it.
fn other_characters(edit state: App) {
  ui.on_event(event => {
    :key(:char(typed), :plain) = event else return false
    state.type_over(typed)
    true
  })
}

fn question_dialog(edit state: App, take question: Prompt) {
  ui.dialog("ask {question.title}", "", width: :fixed(60), () => {
    ui.text(question.title, style: Style { bold: true })
    leaving = answer_input(edit question)
    state.ask(question)
    ui.text(question.problem, style: warning)
    if ui.is_pressed(:enter) { _ = state.submit(question) }
    if leaving is some(key) and state.submit(question) { state.table.move(key.rows, key.columns) }
    cancel_key(edit state)
  })
}

// Returns the cursor key that accepts the answer, if one was pressed. `ui.text_input` hides its
// cursor, so a paste couldn't be trimmed and then put there.
fn answer_input(edit question: Prompt) -> CursorKey? {
  var leaving: CursorKey? = none
  ui.control("answer", _ => {
    for key in CursorKey.all {
      if key.accepts(question) and key.is_pressed() { leaving = key }
    }

    ui.on_event(event => question.handle_event(event))
    ui.canvas(height: :fixed(1), (edit frame) => {
      (text, cursor) = (question.typed.text(), tui.display_width(question.typed.before_cursor))
      scrolled = max(cursor + 1 - frame.columns, 0)
      if text.is_empty() { frame.put(0, 0, question.hint, Style { dim: true }) }
      frame.put(-scrolled, 0, text, Style {})
      frame.cursor = (cursor - scrolled, 0)
    })
  })

  leaving
}

fn confirmation_dialog(edit state: App, action: Action) {
  (question, verb, width): (Text, Text, Size) = match action {
    :remove(name) => ("Remove {name}, with its cost and all of its figures?", "remove", 50)
    :undo(change) => ("Undo {change}?", "undo", 60)
    :print => {
      file = "{state.statements_file.display()}"
      (
        "Write every workshop's statement to {file}, in place of anything that's there?",
        "write",
        50,
      )
    }
    :replace(_, name) => ("{name} exists already. Replace it?", "replace", 50)
  }

  ui.dialog(verb, "", width: :fixed(width), () => {
    ui.text(question)
    if ui.is_pressed(:char('y'), help: verb) { state.go_ahead(action) }
    cancel_key(edit state)

    // These may have been asked by a word's first letter, and a later y mustn't answer them.
    if action is :remove(_) | :undo(_) and takes_other_key() { state.dialog = none }
  })
}

// There may be more dead ends than fit below the table, and a dialog scrolls.
fn dead_end_dialog(edit state: App) {
  ui.dialog("dead ends", "These costs never reach a workshop", width: :fixed(70), () => {
    ui.text("For each dead end, enter who else uses it, or remove it.\n")
    dead_end_list(state.table)
    cancel_key(edit state)
  })
}

fn alert_dialog(edit state: App, alert: Alert, text: Str) {
  ui.dialog(alert.name, alert.title, width: :fixed(60), () => {
    ui.text(text, style: warning)
    if not alert.remark.is_empty() { ui.text(alert.remark) }
    if state.screen is :preview(_) {
      if ui.is_pressed(:char('y'), help: "try again") { accept_preview(edit state) }
      if ui.is_pressed(:escape, help: "close") { state.drop_preview() }
    } else if ui.is_pressed(:escape, help: "close") {
      state.dialog = none
    }

    _ = takes_other_key()
    ui.key_help()
  })
}

fn cancel_key(edit state: App) {
  if ui.is_pressed(:escape, help: "cancel") { state.dialog = none }
  ui.key_help()
}

// Takes any key or paste that nothing has taken yet, but leaves Ctrl-C to quit.
fn takes_other_key() -> Bool {
  var is_taken = false
  ui.on_event(event => {
    is_taken = event is not :key(:char('c'), :ctrl)
    is_taken
  })

  is_taken
}
