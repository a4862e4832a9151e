// The lines of a statement, and how they're laid out.
import unicode
import unicode/wrapping
import ./amounts

pub data RouteId { source: Size, route: Size }

// A route has an id if it's open.
pub type Role = heading | item | route(RouteId?) | total
pub data Line { role: Role, text: Text, cents: i128? = none }

// Routes aren't counted, since they're parts of an item.
pub spec fn item_total(lines: [Line]) -> Int {
  lines.sum(line => if line.role is :item { line.cents else 0 } else { 0 })
}

// Lays the line out in rows of this width. A route's amount is set in from the right, since it's a
// part of the amount above it.
pub fn Line.rows(self, width: Int) -> List<Text> {
  (indent, inset) = match @role {
    :heading => (0, 0)
    :item | :total => (2, 0)
    :route(_) => (4, 12)
  }

  amount = amounts.money(@cents else return [@text])
  room = max(width - indent - inset - amount.size - 2, 1)
  var rows = wrapping.at_spaces(@text, F64(room), word => F64(unicode.display_width(word)))
  last = if rows.last() is some(row) and unicode.display_width(row) <= room {
    rows.pop()
  } else {
    none
  }

  rows.push("{unicode.pad_end(last else "", room)}  {amount}")
  rows.map(row => " ".repeat(indent) + row)
}
