// The screens that show the workshops' shares, and one workshop's statement.
import extra/term_ui as ui
import extra/tui { Style }
import ./amounts
import ./bill
import ./layout { Line }
import ./shares { Shares }
import ./sheet
import ./statement { Statement }
import ./styles { line_style }

const bar_width = 12

// The state is copied at each key, so the large parts are frozen.
pub type Results { issued: Frozen<Shares>, column: Size = 0, opened: Opened? = none }

// The screen that the user asks to go to.
pub type Request = table | statement(workshop: Text)

data Opened { statement: Frozen<Statement>, lines: Frozen<List<Line>>, selected: Size }

pub fn Results.of(take issued: Shares) -> Results { Results { issued: Frozen.of(issued) } }

// The list of shares stays on screen if there's no such workshop.
pub fn Results.open(edit self, workshop: Str) {
  @column = @issued.workshops.find_where(at => @issued.departments[at].name == workshop) else return
  @opened = Opened.of(Statement.of(@issued, @column), 0)
}

pub fn Results.show(edit self) -> Request? {
  if edit @opened is some(opened) {
    opened.show()
    if ui.is_pressed(:escape, help: "shares") { @opened = none }
    return none
  }

  @share_list()
  rate_list(@issued.value)
  var request: Request? = none
  if ui.is_pressed(:enter, help: "statement") {
    request = :statement(@issued.workshop(@column).name)
  }

  if ui.is_pressed(:escape, help: "table") { request = :table }
  request
}

fn Results.share_list(edit self) {
  issued = @issued.value
  spent = sheet.total_cost(issued.departments)
  var cells: List<List<Text>> = [["Workshop", "Own cost €", "Passed on €", "Final share €"]]
  var all_own: i128 = 0
  for column, total in issued.totals {
    workshop = issued.workshop(column)
    cells.push(share_cells(workshop.name, workshop.cost.units, total))
    all_own += workshop.cost.units
  }

  cells.push(share_cells("Total", all_own, issued.totals.sum()))
  entries = layout.in_columns(cells, [:left, :right, :right, :right])
  count = issued.totals.size
  height = min(entries[1..=count].sum(rows => rows.size), 10)
  ui.label(entries[0][0], style: Style { bold: true })
  ui.autofocus("shares")
  @column = ui.list("shares", count, @column, height: :fixed(height), column => {
    rows = entries[column + 1]
    ui.label("{rows[0]}  {bar(issued.totals[column], spent)}")
    for row in rows[1..] { ui.label(row) }
  })

  ui.label(entries[count + 1][0], style: Style { bold: true })
  ui.label("The original costs were {amounts.money(spent)} €.", style: Style { dim: true })
  ui.label("")
}

fn share_cells(name: Str, own: i128, total: i128) -> List<Text> {
  [name, amounts.money(own), amounts.money(total - own), amounts.money(total)]
}

fn bar(share: i128, spent: i128) -> Text {
  if share == 0 { "" } else { "■".repeat(Int((share * bar_width + spent - 1) / spent)) }
}

fn rate_list(issued: Shares) {
  var cells = List<List<Text>>()
  for at, service in issued.departments {
    if service.kind is :service(unit) {
      cells.push([service.name, unit, "{bill.rate(issued, at)} € each"])
    }
  }

  if cells.is_empty() { return ui.spacer() }
  rows = layout.in_columns(cells, [:left, :left, :right]).flat_map(entry => copy entry)
  ui.label("Rates, with the circular charges included", style: Style { bold: true })
  ui.scroll_list("rates", rows.size, at => ui.label(rows[at]))
}

fn Opened.of(take shown: Statement, selected: Size) -> Opened {
  Opened { lines: Frozen.of(shown.lines()), statement: Frozen.of(shown), selected }
}

fn Opened.show(edit self) {
  lines = @lines.value
  ui.with_size((width, _) => {
    for row in layout.wrap(@statement.headline(), width) {
      ui.label(row, style: Style { bold: true })
    }

    ui.label("")
    @selected = ui.list("statement", lines.size, @selected, at => {
      // The last two columns are left for the scrollbar.
      for row in lines[at].rows(width - 2) { ui.label(row, style: line_style(lines[at].role)) }
    })
  })

  if lines[@selected].role is :route(some(id))
      and ui.is_pressed(:enter, help: "follow this route") {
    var followed = @statement.value
    followed.follow(id)
    self = Opened.of(followed, @selected)
  }
}
