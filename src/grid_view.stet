// Draws the grid. The names, the headings and the totals stay in view while the rest scrolls.
import unicode
import extra/term_ui as ui
import extra/tui { Frame, Style }
import ./grid { Column, Grid }
import ./styles { warning }

const gap = 2
const widest_label = 24
const rows_above = 3
const rows_below = 2

pub fn draw(edit frame: Frame, table: Grid) {
  count = table.figures.departments.size
  page_size = max(frame.rows - rows_above - rows_below, 1)
  first = table.row / page_size * page_size
  end = min(first + page_size, count)

  shown = columns_that_fit(table, frame.columns)
  var left = 0
  for at in shown {
    draw_column(edit frame, table, at, left, first, end)
    left += width(table, at) + gap
  }

  more_left = if shown[1] > 1 { " ← more " } else { "" }
  more_right = if shown[shown.size - 1] + 1 == table.columns.size { "" } else { " more → " }
  draw_rule(edit frame, rows_above - 1, more_left + more_right)
  page = if count > page_size { " rows {first + 1} to {end} of {count} " } else { "" }
  draw_rule(edit frame, rows_above + end - first, page)
}

pub fn dead_end_list(table: Grid) {
  found = table.dead_ends else return
  for sentence in found.sentences() { ui.text(sentence, style: warning) }
}

// The names, and as many columns as fit around the cursor's.
fn columns_that_fit(table: Grid, room: Int) -> List<Size> {
  var first = max(table.column, 1), last = first
  var used = width(table, 0) + gap + width(table, first)
  while first > 1 and used + gap + width(table, first - 1) <= room {
    first -= 1
    used += gap + width(table, first)
  }

  while last + 1 < table.columns.size and used + gap + width(table, last + 1) <= room {
    last += 1
    used += gap + width(table, last)
  }

  var shown: List<Size> = [0]
  for at in first..=last { shown.push(at) }
  shown
}

// A long name or unit is cut short, but a number gets all the room that it needs.
fn width(table: Grid, at: Size) -> Int {
  column = table.columns[at]
  (title, subtitle) = table.heading(column)
  var widest = min(max(unicode.display_width(title), unicode.display_width(subtitle)), widest_label)
  for row in 0..table.figures.departments.size {
    widest = max(widest, unicode.display_width(table.cell(row, column)))
  }

  widest = max(widest, unicode.display_width(table.total(column)))
  if column.holds_words() { min(widest, widest_label) } else { widest }
}

fn draw_column(edit frame: Frame, table: Grid, at: Size, left: Int, first: Size, end: Size) {
  column = table.columns[at]

  // What doesn't fit the screen ends in an ellipsis, or a number would pass for a smaller one.
  room = min(width(table, at), frame.columns - left)
  (title, subtitle) = table.heading(column)
  frame.put(left, 0, aligned(title, column, room), Style { bold: true })
  frame.put(left, 1, aligned(subtitle, column, room), Style { dim: true })
  for row in first..end {
    text = aligned(table.cell(row, column), column, room)
    frame.put(left, rows_above + row - first, text, cell_style(table, row, at))
  }

  total = aligned(table.total(column), column, room)
  frame.put(left, rows_above + end - first + 1, total, Style { bold: true })
}

fn draw_rule(edit frame: Frame, row: Int, note: Str) {
  frame.put(0, row, unicode.pad_start("{note}─", frame.columns, '─'), Style { dim: true })
}

fn cell_style(table: Grid, row: Size, column: Size) -> Style {
  department = table.figures.departments[row]
  is_dead_end =
    table.dead_ends is some(found) and found.groups.any(group => group.has(department.name))
  Style {
    color: if is_dead_end { :red } else if department.is_workshop() { :cyan } else { :usual },
    reverse: row == table.row and column == table.column,
  }
}

fn aligned(text: Str, column: Column, room: Int) -> Text {
  if column.holds_words() {
    unicode.fit(text, room)
  } else {
    unicode.pad_start(unicode.truncate(text, room), room)
  }
}
