// The lines of a statement, and how they and the tables of results are laid out.
import unicode
import extra/tui { Run }
import unicode/wrapping
import ./amounts

const widest_words = 24
const no_break_space = "\u{a0}"

pub data RouteId { source: Size, route: Size }

// A route has an id if it's open.
pub type Role = heading | item | route(RouteId?) | total
pub data Line { role: Role, text: Text, cents: i128? = none }

// Routes aren't counted, since they're parts of an item.
pub spec fn item_total(lines: [Line]) -> Int {
  lines.sum(line => if line.role is :item { line.cents else 0 } else { 0 })
}

// The last line is the only total, and both it and the items above it come to `share`.
pub spec fn adds_up_to(lines: [Line], share: Int) -> Bool {
  last = lines.last() else return false
  last.role is :total
    and last.cents is some(cents)
    and cents == share
    and lines.count(line => line.role is :total) == 1
    and item_total(lines) == share
}

// Each run of routes adds up to the line above it.
pub spec fn routes_add_up(lines: [Line]) -> Bool {
  not is_route(lines, 0) and every at in 0..lines.size {
    if not is_route(lines, at) and is_route(lines, at + 1) {
      lines[at].cents is some(cents) and cents == route_total(lines, at + 1)
    }
  }
}

pub spec fn is_route(lines: [Line], at: Int) -> Bool { lines.get(at)?.role is some(:route(_)) }

// Adds up the routes from here to the next line of another kind.
pub spec fn route_total(lines: [Line], at: Int) -> Int {
  decreases lines.size - at

  if is_route(lines, at) { (lines[at].cents else 0) + route_total(lines, at + 1) } else { 0 }
}

// Lays the line out in rows of this width. A route's amount is set in from the right, since it's a
// part of the amount above it.
pub fn Line.rows(self, width: Int) -> List<Text> {
  // However narrow the rows are, the amount isn't cut.
  claim if @cents is some(cents) {
    result.last() is some(row) and row.ends_with(amounts.money(cents))
  }

  (indent, inset) = match @role {
    :heading => (0, 0)
    :item | :total => (2, 0)
    :route(_) => (4, 12)
  }

  amount = amounts.money(@cents else return [@text])
  room = max(width - indent - inset - amount.size - 2, 1)
  var rows = wrap(@text, room)
  last = if rows.last() is some(row) and unicode.display_width(row) <= room {
    rows.pop()
  } else {
    none
  }

  rows.push("{unicode.pad_end(last else "", room)}  {amount}")
  rows.map(row => " ".repeat(indent) + row)
}

// Breaks the text at its spaces, apart from those between a figure's thousands.
pub fn wrap(text: Str, width: Int) -> List<Text> {
  var joined = ""
  for word in text.split(' ') {
    is_in_figure = is_digit(joined.bytes.last()) and is_digit(word.bytes.first())
    joined.add(if is_in_figure { no_break_space } else { " " })
    joined.add(word)
  }

  wrapping
    .at_spaces(joined, F64(width), word => F64(unicode.display_width(word)))
    .map(row => row.replace(no_break_space, " "))
}

fn is_digit(byte: u8?) -> Bool { byte is some('0'..='9') }

// Lines the entries up in columns, and returns the rows of each. Words are set to the left, and go
// on in further rows if they're long, so they're never cut and can't push a figure off the screen.
pub fn in_columns(entries: [List<Text>], alignments: [unicode.Align]) -> List<List<Text>> {
  blocks = entries.map(cells => wrap_cells(cells, alignments))
  text = unicode.format_table(blocks.flat_map(block => copy block), alignments)
  rows = text.lines()
  var end = 0
  blocks.map(block => {
    end += block.size
    rows[end - block.size..end].map(row => copy row)
  })
}

fn wrap_cells(cells: [Text], alignments: [unicode.Align]) -> List<List<Text>> {
  columns: List<List<Text>> = List.filled_by(cells.size, at => {
    if alignments[at] is not :left { return [cells[at]] }
    rows = tui.wrap([Run { text: cells[at] }], widest_words)
    rows.map(runs => copy runs.map(run => copy run.text).join("").trim_end())
  })

  height = columns.map(column => column.size).max() else 0
  List.filled_by(height, row => columns.map(column => copy (column.get(row) else "")))
}
