// Draws the answer to a question, and takes the keys that edit it.
import extra/term_ui as ui
import extra/tui { Style }
import ./prompt { Prompt }
import ./table_keys { CursorKey }

// Returns the cursor key that accepts the answer, if one was pressed. `ui.text_input` hides its
// cursor, so a paste couldn't be trimmed and then put there.
pub fn answer_input(edit question: Prompt) -> CursorKey? {
  var leaving: CursorKey? = none
  ui.control("answer", _ => {
    for key in CursorKey.all {
      if accepts(key, question) and key.is_pressed() { leaving = key }
    }

    ui.on_event(event => question.handle_event(event))
    ui.canvas(height: :fixed(1), (edit frame) => {
      (text, cursor) = (question.typed.text(), tui.display_width(question.typed.before_cursor))
      scrolled = max(cursor + 1 - frame.columns, 0)
      if text.is_empty() { frame.put(0, 0, question.hint, Style { dim: true }) }
      frame.put(-scrolled, 0, text, Style {})
      frame.cursor = (cursor - scrolled, 0)
    })
  })

  leaving
}

fn accepts(key: CursorKey, question: Prompt) -> Bool {
  question.is_for_cell() and (question.is_typed_over or not key.moves_in_text)
}
