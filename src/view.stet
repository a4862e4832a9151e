// Draws the screen that the user is on, and any dialog over it.
import extra/term_ui as ui
import extra/tui { Style }
import ./app { App }
import ./dialogs
import ./export { Subject }
import ./grid_view
import ./preview_view { PreviewView }
import ./prompt { Prompt }
import ./results { Results }
import ./table_keys

pub fn show(edit state: App) {
  // A notice stays until the next key.
  ui.intercept_keys(_ => {
    state.notice.clear()
    false
  })

  ui.column(height: :fill, padding: (1, 0), () => {
    ui.row(gap: 2, () => {
      ui.label("Departments Serving Each Other", style: Style { bold: true })
      ui.label(
        "{state.file.path.display()}",
        style: Style { dim: true },
        align: :right,
        width: :fill,
      )
    })

    ui.label("")
    match state.screen {
      :table => table_screen(edit state)
      :results(results) => results_screen(edit state, results)
      :preview(shown) => preview_screen(edit state, shown)
    }

    if not state.notice.is_empty() { ui.text(state.notice, style: Style { color: :yellow }) }
    ui.key_help()
  })

  dialogs.show(edit state)
}

fn table_screen(edit state: App) {
  if state.table.figures.departments.is_empty() {
    ui.text(
      "The table is empty. Press d to add a department that serves others, such as the canteen, w to add a workshop that sells goods, or i to read a CSV file."
    )
    ui.spacer()
  } else {
    ui.canvas((edit frame) => grid_view.draw(edit frame, state.table))
    ui.column(height: :at_most(4), () => grid_view.dead_end_list(state.table))
    ui.label(state.table.caption())
  }

  table_keys.shortcuts(edit state)
  writing_key(edit state, :table)
  quit_key()
  table_keys.other_characters(edit state)
}

fn results_screen(edit state: App, take results: Results) {
  request = results.show()
  state.screen = :results(results)
  match request {
    some(:table) => state.screen = :table
    some(:statement(workshop)) => state.open_statement(workshop)
    none => {}
  }

  if ui.is_pressed(:char('p'), help: "print statements") { state.confirm(:print) }
  writing_key(edit state, :shares)
  quit_key()
}

fn preview_screen(edit state: App, shown: PreviewView) {
  shown.show()
  if shown.preview is not none and ui.is_pressed(:char('y'), help: "save") {
    state.accept_preview()
    preview_view.scroll_to_top()
  }

  if ui.is_pressed(:escape, help: "cancel") { state.drop_preview() }
  quit_key()
}

fn writing_key(edit state: App, subject: Subject) {
  if ui.is_pressed(:char('e'), help: "write CSV") {
    state.ask_for_file(Prompt.for_writing(subject))
  }
}

fn quit_key() {
  if ui.is_pressed(:char('q'), help: "quit") { ui.quit() }
}
