// What a workshop's members are told. The screen and the printed page show the same lines.
import ./amounts
import ./bill
import ./layout { Line, RouteId, adds_up_to, is_route, item_total, route_total, routes_add_up }
import ./rounding { Cents }
import ./routes { Route }
import ./shares { Shares }
import ./sheet

part proofs/statement

const page_width = 78

// One department's spending, and the routes by which part of it reaches the workshop.
data Source { origin: Size, cents: Cents, routes: List<Route> }

spec fn Source.is_true(self, issued: Shares, column: Int) -> Bool {
  issued.parts.get(@origin)?.get(column) == @cents
    and every route in @routes { route.is_true(issued, column, @origin) }
}

// A workshop's own cost takes no route.
spec fn Source.shown_routes(self, issued: Shares) -> [Route] {
  if sheet.is_service(issued.departments, @origin) { @routes } else { [] }
}

// The first line names the spender and has its part, and each of the others is one of its routes.
spec fn Source.is_told_by(self, issued: Shares, column: Int, lines: [Line]) -> Bool {
  spender = issued.departments.get(@origin) else return false
  lines.size == 1 + @shown_routes(issued).size
    and lines[0].role is :item
    and lines[0].text.starts_with(spender.name)
    and lines[0].cents == i128(@cents)
    and every at in 1..lines.size {
      lines[at].role is :route(_)
        and lines[at].cents == i128(@routes[at - 1].cents)
        and @routes[at - 1].is_described_by(issued, column, lines[at].text)
    }
}

pub type Statement { issued: Frozen<Shares>, column: Size, total: i128, sources: List<Source> }
  claim @column < @issued.totals.size and @total == @issued.totals[@column]
  // The sources are just the costs that the workshop bears part of, and their routes are true.
  claim every source in @sources { source.is_true(@issued.value, @column) }
  claim every origin, row in @issued.parts {
    row[@column] == 0 or @sources.any(source => source.origin == origin)
  }
  // The routes add up to their source, and the sources add up to the share.
  claim every source in @sources { source.routes.sum(route => route.cents) == source.cents }
  claim @sources.sum(source => source.cents) == @total

pub fn Statement.of(issued: Frozen<Shares>, column: Size) -> Statement {
  require column < issued.totals.size

  claim result.total == issued.totals[column]
  claim identical(result.issued, issued) and result.column == column

  var sources = List<Source>()
  for origin, row in issued.parts {
    invariant sources.sum(source => source.cents)
      == issued.parts[..origin].sum(each => each.get(column) else 0)
    invariant every source in sources { source.is_true(issued.value, column) }

    if row[column] == 0 { continue }
    found = routes.from_origin(issued.value, column, origin)
    sources.push(Source { origin, cents: row[column], routes: found })
  }

  sources.sort_by(source => -source.cents)
  Statement { issued, column, total: issued.totals[column], sources }
}

// Takes an open route one stop further.
pub fn Statement.follow(edit self, id: RouteId) {
  claim @total == old @total
  claim identical(@issued, old @issued) and @column == old @column

  routes.follow(@issued.value, @column, edit @sources[id.source].routes, id.route)
}

pub fn Statement.headline(self) -> Text {
  spent = amounts.money(sheet.total_cost(@issued.departments))
  "{@issued.workshop(@column).name} bears {amounts.money(@total)} € of the {spent} € that was spent."
}

// The first half is the bill, and the second has each source in turn. Both add up to the share.
spec fn Statement.is_told_by(self, first: [Line], second: [Line]) -> Bool {
  first.size >= 2
    and second.size >= 3
    and adds_up_to(first, @issued.totals[@column])
    and adds_up_to(second, @issued.totals[@column])
    and bill.is_bill(@issued.value, @column, first[1..first.size - 1])
    and @are_source_lines(second[2..second.size - 1], @sources.size)
}

// Whether these are the lines of the first `count` sources, and nothing else.
spec fn Statement.are_source_lines(self, lines: [Line], count: Int) -> Bool {
  decreases count

  source = @sources.get(count - 1) else return lines.is_empty()
  start = lines.size - 1 - source.shown_routes(@issued.value).size
  start >= 0
    and source.is_told_by(@issued.value, @column, lines[start..])
    and @are_source_lines(lines[..start], count - 1)
}

pub fn Statement.lines(self) -> List<Line> {
  claim any middle in 0..result.size { @is_told_by(result[..middle], result[middle..]) }
  claim routes_add_up(result)

  charges = bill.charges(@issued.value, @column)
  sources = @all_source_lines()
  first = half([Line { role: :heading, text: "What it used" }], charges, @total)
  heading = Line { role: :heading, text: "Who first spent the money, and how it got here" }
  second = half([Line { role: :item, text: "" }, heading], sources, @total)

  proof joined_routes_add_up(first, second)
  first + second
}

// Every workshop's statement, each on a page of its own.
pub fn print_all(take issued: Shares) -> Text {
  frozen = Frozen.of(issued)
  List.filled_by(frozen.totals.size, column => Statement.of(frozen, column).page()).join("\x0c")
}

fn Statement.page(self) -> Text {
  rows = @lines().flat_map(line => line.rows(page_width))
  "{layout.wrap(@headline(), page_width).join("\n")}\n\n{rows.join("\n")}\n\n"
}

fn half(top: [Line], body: [Line], share: i128) -> List<Line> {
  proved require every line in top { line.cents is none and line.role is :heading | :item }
  proved require is_body(body, share)

  claim result.size == top.size + body.size + 1 and result[top.size..result.size - 1] == body
  claim adds_up_to(result, share) and routes_add_up(result)

  total = Line { role: :total, text: "Final share", cents: share }
  proof joined_routes_add_up(top + body, [total])
  top + body + [total]
}

fn Statement.all_source_lines(self) -> List<Line> {
  claim @are_source_lines(result, @sources.size) and is_body(result, @total)

  var lines = List<Line>()
  for at in 0..@sources.size {
    invariant @are_source_lines(lines, at)
    invariant is_body(lines, @sources[..at].sum(source => source.cents))

    more = @source_lines(at)
    proof joined_routes_add_up(lines, more)
    lines.append(more)
  }

  lines
}

fn Statement.source_lines(self, at: Size) -> List<Line> {
  require at < @sources.size

  claim @sources[at].is_told_by(@issued.value, @column, result)
  claim is_body(result, @sources[at].cents) by {
    source_adds_up(@issued.value, @column, @sources[at], result)
  }

  issued = @issued.value
  source = @sources[at]
  spender = issued.departments[source.origin]
  cents = i128(source.cents)
  if spender.is_workshop() {
    return [Line { role: :item, text: "{spender.name} itself", cents }]
  }

  text = "{spender.name}, which spent {amounts.money(spender.cost.units)}"
  var lines: List<Line> = [Line { role: :item, text, cents }]
  for place, route in source.routes {
    id = if route.is_open(issued) { some(RouteId { source: at, route: place }) } else { none }
    lines.push(Line {
      role: :route(id),
      text: route.describe(issued, @column),
      cents: i128(route.cents),
    })
  }

  lines
}
