// What each key does on the table.
import extra/term_ui as ui
import extra/tui
import ./app { App }
import ./grid { Grid }
import ./prompt { Prompt }

const page_rows = 10
const to_edge = Size.largest()

// The keys that move the table's cursor, and how far. Some can move within an answer instead.
pub table CursorKey | key: tui.Key | mods: tui.Mods | rows: Int | columns: Int
    | moves_in_text: Bool {
  up        | :up        | :plain | -1         | 0        | false
  down      | :down      | :plain | 1          | 0        | false
  page_up   | :page_up   | :plain | -page_rows | 0        | false
  page_down | :page_down | :plain | page_rows  | 0        | false
  back_tab  | :tab       | :shift | 0          | -1       | false
  tab       | :tab       | :plain | 0          | 1        | false
  left      | :left      | :plain | 0          | -1       | true
  right     | :right     | :plain | 0          | 1        | true
  home      | :home      | :plain | 0          | -to_edge | true
  end       | :end       | :plain | 0          | to_edge  | true
}

pub fn CursorKey.is_pressed(self) -> Bool { ui.is_pressed(@key, mods: @mods) }

// In the order that the help lists them.
pub fn shortcuts(edit state: App) {
  if not state.table.figures.departments.is_empty() {
    cursor_keys(edit state.table)
    row_keys(edit state)
  }

  if ui.is_pressed(:char('u'), help: "undo") { state.ask_to_undo() }
  if ui.is_pressed(:char('d'), help: "add department") { state.ask(Prompt.for_service()) }
  if ui.is_pressed(:char('w'), help: "add workshop") { state.ask(Prompt.for_workshop()) }
  if ui.is_pressed(:char('s'), help: "shares") { state.show_shares() }
  if ui.is_pressed(:char('i'), help: "read CSV") { state.ask_for_file(Prompt.for_reading()) }
}

fn cursor_keys(edit table: Grid) {
  for key in CursorKey.all {
    if key.is_pressed() { table.move(key.rows, key.columns) }
  }
}

fn row_keys(edit state: App) {
  if ui.is_pressed(:enter, help: "edit") { state.edit_cell() }
  if ui.is_pressed(:char('<'), help: "move up") { state.move_department(-1) }
  if ui.is_pressed(:char('>'), help: "move down") { state.move_department(1) }
  if ui.is_pressed(:char('x'), help: "remove") { state.ask_to_remove() }
}

// This has to come after the shortcuts, since it takes every character that gets to it.
pub fn other_characters(edit state: App) {
  ui.on_event(event => {
    :key(:char(typed), :plain) = event else return false
    state.type_over(typed)
    true
  })
}
