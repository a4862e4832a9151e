// What a workshop's members are told. The screen and the printed page show the same lines.
import ./amounts
import ./bill
import ./layout { Line, RouteId }
import ./rounding { Cents }
import ./routes { Route }
import ./shares { Shares }
import ./sheet

const page_width = 78

// One department's spending, and the routes by which part of it reaches the workshop.
data Source { origin: Size, cents: Cents, routes: List<Route> }

spec fn Source.is_true(self, issued: Shares, column: Int) -> Bool {
  issued.parts.get(@origin)?.get(column) == @cents
    and every route in @routes { route.is_true(issued, column, @origin) }
}

pub type Statement { issued: Frozen<Shares>, column: Size, total: i128, sources: List<Source> }
  claim @column < @issued.totals.size and @total == @issued.totals[@column]
  // The sources are just the costs that the workshop bears part of, and their routes are true.
  claim every source in @sources { source.is_true(@issued.value, @column) }
  claim every origin, row in @issued.parts {
    row[@column] == 0 or @sources.any(source => source.origin == origin)
  }
  // The routes add up to their source, and the sources add up to the share.
  claim every source in @sources { source.routes.sum(route => route.cents) == source.cents }
  claim @sources.sum(source => source.cents) == @total

pub fn Statement.of(issued: Frozen<Shares>, column: Size) -> Statement {
  require column < issued.totals.size

  claim result.total == issued.totals[column]
  claim identical(result.issued, issued) and result.column == column

  var sources = List<Source>()
  for origin, row in issued.parts {
    invariant sources.sum(source => source.cents)
      == issued.parts[..origin].sum(each => each.get(column) else 0)
    invariant every source in sources { source.is_true(issued.value, column) }
    invariant every done in 0..origin {
      issued.parts[done][column] == 0 or sources.any(source => source.origin == done)
    }

    if row[column] == 0 { continue }
    found = routes.from_origin(issued.value, column, origin)
    sources.push(Source { origin, cents: row[column], routes: found })
  }

  sources.sort_by(source => -source.cents)
  Statement { issued, column, total: issued.totals[column], sources }
}

// Takes an open route one stop further.
pub fn Statement.follow(edit self, id: RouteId) {
  claim @total == old @total
  claim identical(@issued, old @issued) and @column == old @column

  routes.follow(@issued.value, @column, edit @sources[id.source].routes, id.route)
}

pub fn Statement.headline(self) -> Text {
  spent = amounts.money(sheet.total_cost(@issued.departments))
  "{@issued.workshop(@column).name} bears {amounts.money(@total)} € of the {spent} € that was spent."
}

pub fn Statement.lines(self) -> List<Line> {
  total = Line { role: :total, text: "Final share", cents: @total }
  var lines: List<Line> = [Line { role: :heading, text: "What it used" }]
  lines.append(bill.charges(@issued.value, @column))
  lines.push(total)
  lines.push(Line { role: :item, text: "" })
  lines.push(Line { role: :heading, text: "Who first spent the money, and how it got here" })
  for at in 0..@sources.size { lines.append(@source_lines(at)) }
  lines.push(total)
  lines
}

// Every workshop's statement, each on a page of its own.
pub fn print_all(take issued: Shares) -> Text {
  frozen = Frozen.of(issued)
  List.filled_by(frozen.totals.size, column => Statement.of(frozen, column).page()).join("\x0c")
}

fn Statement.page(self) -> Text {
  rows = @lines().flat_map(line => line.rows(page_width))
  "{@headline()}\n\n{rows.join("\n")}\n\n"
}

fn Statement.source_lines(self, at: Size) -> List<Line> {
  issued = @issued.value
  source = @sources[at]
  spender = issued.departments[source.origin]
  cents = i128(source.cents)
  if spender.is_workshop() {
    return [Line { role: :item, text: "{spender.name} itself", cents }]
  }

  text = "{spender.name}, which spent {amounts.money(spender.cost.units)}"
  var lines: List<Line> = [Line { role: :item, text, cents }]
  for place, route in source.routes {
    id = if route.is_open(issued) { some(RouteId { source: at, route: place }) } else { none }
    lines.push(Line {
      role: :route(id),
      text: route.describe(issued, @column),
      cents: i128(route.cents),
    })
  }

  lines
}
