// The boxes that open over a screen, and what each key does in them.
import extra/term_ui as ui
import extra/tui { Style }
import ./app { Action, App }
import ./grid_view
import ./outcome { Alert }
import ./preview_view
import ./prompt { Prompt }
import ./prompt_view
import ./styles { warning }

pub fn show(edit state: App) {
  match state.dialog else return {
    :asking(question) => question_dialog(edit state, question)
    :confirming(action) => confirmation_dialog(edit state, action)
    :listing_dead_ends => dead_end_dialog(edit state)
    :alerting(alert, text) => alert_dialog(edit state, alert, text)
  }
}

fn question_dialog(edit state: App, take question: Prompt) {
  ui.dialog("ask {question.title}", "", width: :fixed(60), () => {
    ui.text(question.title, style: Style { bold: true })
    leaving = prompt_view.answer_input(edit question)
    state.ask(question)
    ui.text(question.problem, style: warning)
    if ui.is_pressed(:enter) { _ = state.submit(question) }
    if leaving is some(key) and state.submit(question) { state.table.move(key.rows, key.columns) }
    cancel_key(edit state)
  })
}

fn confirmation_dialog(edit state: App, action: Action) {
  (question, verb, width): (Text, Text, Size) = match action {
    :remove(name) => ("Remove {name}, with its cost and all of its figures?", "remove", 50)
    :undo(change) => ("Undo {change}?", "undo", 60)
    :print => {
      file = "{state.statements_file.display()}"
      text = "Write every workshop's statement to {file}, in place of anything that's there?"
      (text, "write", 50)
    }
    :replace(_, name) => ("{name} exists already. Replace it?", "replace", 50)
  }

  ui.dialog(verb, "", width: :fixed(width), () => {
    ui.text(question)
    if ui.is_pressed(:char('y'), help: verb) { state.go_ahead(action) }
    cancel_key(edit state)

    // These may have been asked by a word's first letter, and a later y mustn't answer them.
    if action is :remove(_) | :undo(_) and takes_other_key() { state.dialog = none }
  })
}

// There may be more dead ends than fit below the table, and a dialog scrolls.
fn dead_end_dialog(edit state: App) {
  ui.dialog("dead ends", "These costs never reach a workshop", width: :fixed(70), () => {
    ui.text("For each dead end, enter who else uses it, or remove it.\n")
    grid_view.dead_end_list(state.table)
    cancel_key(edit state)
  })
}

fn alert_dialog(edit state: App, alert: Alert, text: Str) {
  ui.dialog(alert.name, alert.title, width: :fixed(60), () => {
    ui.text(text, style: warning)
    if not alert.remark.is_empty() { ui.text(alert.remark) }

    // A preview that couldn't be saved is still behind the message.
    if state.screen is :preview(_) {
      if ui.is_pressed(:char('y'), help: "try again") {
        state.accept_preview()
        preview_view.scroll_to_top()
      }

      if ui.is_pressed(:escape, help: "close") { state.drop_preview() }
    } else if ui.is_pressed(:escape, help: "close") {
      state.dialog = none
    }

    _ = takes_other_key()
    ui.key_help()
  })
}

fn cancel_key(edit state: App) {
  if ui.is_pressed(:escape, help: "cancel") { state.dialog = none }
  ui.key_help()
}

// Takes any key or paste that nothing has taken yet, but leaves Ctrl-C to quit.
fn takes_other_key() -> Bool {
  var is_taken = false
  ui.on_event(event => {
    is_taken = event is not :key(:char('c'), :ctrl)
    is_taken
  })

  is_taken
}
