// What the screen shows, and what each key does.
import extra/term_ui as ui
import extra/tui { Style }
import ./app { App }
import ./grid { Grid }
import ./grid_view

const page_rows = 10
const warning = Style { color: :red }

pub fn show(edit state: App) {
  ui.column(height: :fill, padding: (1, 0), () => {
    ui.row(gap: 2, () => {
      ui.label("Departments Serving Each Other", style: Style { bold: true })
      ui.label("{state.file.display()}", style: Style { dim: true }, align: :right, width: :fill)
    })

    ui.label("")
    table_screen(edit state)
    if ui.is_pressed(:char('q'), help: "quit") { ui.quit() }
    ui.key_help()
  })
}

fn table_screen(edit state: App) {
  ui.canvas((edit frame) => grid_view.draw(edit frame, state.table))
  ui.label(state.table.caption())
  dead_end_banner(state.table)
  cursor_keys(edit state.table)
}

fn dead_end_banner(table: Grid) {
  found = table.dead_ends else return
  ui.column(height: :at_most(4), style: warning, () => {
    for sentence in found.sentences() { ui.text(sentence) }
  })
}

fn cursor_keys(edit table: Grid) {
  if ui.is_pressed(:up) { table.move(-1, 0) }
  if ui.is_pressed(:down) { table.move(1, 0) }
  if ui.is_pressed(:left) { table.move(0, -1) }
  if ui.is_pressed(:right) { table.move(0, 1) }
  if ui.is_pressed(:page_up) { table.move(-page_rows, 0) }
  if ui.is_pressed(:page_down) { table.move(page_rows, 0) }
  if ui.is_pressed(:home) { table.move(0, -table.columns.size) }
  if ui.is_pressed(:end) { table.move(0, table.columns.size) }
}
