// Why a statement's lines add up.
part of statement

// What can stand between a heading and a total of `cents`.
spec fn is_body(lines: [Line], cents: Int) -> Bool {
  item_total(lines) == cents
    and routes_add_up(lines)
    and every line in lines { line.role is not :total }
}

proof fn source_adds_up(issued: Shares, column: Int, source: Source, lines: [Line]) {
  require source.is_told_by(issued, column, lines)
  require source.routes.sum(route => route.cents) == source.cents

  claim is_body(lines, source.cents)

  if lines.size > 1 { route_lines_add_up(issued, column, source, lines, 1) }
}

proof fn route_lines_add_up(issued: Shares, column: Int, source: Source, lines: [Line], at: Int) {
  require source.is_told_by(issued, column, lines) and lines.size > 1 and 1 <= at <= lines.size
  decreases lines.size - at

  claim route_total(lines, at) == source.routes[at - 1..].sum(route => route.cents)

  if at < lines.size { route_lines_add_up(issued, column, source, lines, at + 1) }
}

// `below` doesn't begin with a route, so no run of routes crosses the join.
proof fn joined_routes_add_up(above: [Line], below: [Line]) {
  require routes_add_up(above) and routes_add_up(below)

  claim routes_add_up(above + below)

  prove every at in 0..=above.size + below.size {
    route_total(above + below, at)
      == if at < above.size { route_total(above, at) } else { route_total(below, at - above.size) }
  } by {
    joined_route_total(above, below, at)
  }
}

proof fn joined_route_total(above: [Line], below: [Line], at: Int) {
  require not is_route(below, 0) and 0 <= at <= above.size + below.size
  decreases above.size + below.size - at

  claim route_total(above + below, at)
    == if at < above.size { route_total(above, at) } else { route_total(below, at - above.size) }

  if at < above.size + below.size { joined_route_total(above, below, at + 1) }
}
