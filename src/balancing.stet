// Rounds a whole table of splits at once. If each row were rounded alone, the same column could get
// every odd cent. Here each column's total is also less than a cent from exact. Such a rounding
// always exists, and a flow through a network finds it.
import big { Nat }
import graph { Network }
import ./rounding { Cents, Part }

// Splits each amount by its row of weights. Every row has to add up to `whole`.
pub fn split_all(amounts: [Cents], weights: [List<Nat>], whole: Nat) -> List<List<Cents>> {
  require amounts.size == weights.size

  claim result.size == amounts.size
  claim every row in 0..result.size {
    rounding.is_fair_split(amounts[row], weights[row], result[row])
  }

  parts = List.filled_by(amounts.size, row => rounding.exact_parts(amounts[row], weights[row]))
  ranks = odd_cents(parts, whole)
  List.filled_by(
    amounts.size,
    row => rounding.split_by_rank(amounts[row], weights[row], ranks[row]),
  )
}

data Pipe { from: Int, to: Int, capacity: Int, cost: u32 = 0 }

// The network's own nodes. Those for the rows follow, and then those for the columns.
const source = 0
const sink = 1
const rounded_up = 2
const first_row = 3

// Rounding a total the nearer way matters far more than rounding a cell the nearer way.
const total_importance = 1 << 31
const cell_importance = 1 << 10

// Returns 1 for each cell that should be rounded up, and 0 for the others. Each row's odd cents
// flow through its cells to the columns. A column takes the whole cents in its cells' remainders,
// and may take one more by way of `rounded_up`.
fn odd_cents(parts: [List<Part>], whole: Nat) -> List<List<Int>> {
  width = parts.first()?.size else return []
  first_column = first_row + parts.size

  // The cells' pipes come first, so that the answer can be read off by position.
  var pipes = List<Pipe>()
  for row, cells in parts {
    for column, cell in cells {
      pipes.push(
        one_cent(first_row + row, first_column + column, cell.remainder, whole, cell_importance)
      )
    }
  }

  var odd_count = 0
  for row, cells in parts {
    cents = carried(cells, whole).cents
    pipes.push(Pipe { from: source, to: first_row + row, capacity: cents })
    odd_count += cents
  }

  var spare = odd_count
  for column in 0..width {
    due = carried(parts.map(cells => copy cells[column]), whole)
    pipes.push(Pipe { from: first_column + column, to: sink, capacity: due.cents })
    pipes.push(one_cent(first_column + column, rounded_up, due.remainder, whole, total_importance))
    spare -= due.cents
  }

  pipes.push(Pipe { from: rounded_up, to: sink, capacity: spare })
  flows = cheapest_flow(first_column + width, pipes, odd_count)
  List.filled_by(
    parts.size,
    row => List.filled_by(width, column => Int(flows[row * width + column])),
  )
}

// Adds up the cells' remainders.
fn carried(cells: [Part], whole: Nat) -> Part {
  rounding.exact_part(1, rounding.total(cells.map(cell => copy cell.remainder)), whole)
}

// A pipe for rounding up, which costs less the larger the remainder is, and is shut if there's
// none.
fn one_cent(from: Int, to: Int, remainder: Nat, whole: Nat, importance: Cents) -> Pipe {
  cost = importance - rounding.exact_part(importance, remainder, whole).cents
  Pipe { from, to, capacity: if remainder.is_zero() { 0 } else { 1 }, cost: u32(cost) }
}

fn cheapest_flow(node_count: Size, pipes: [Pipe], total: Int) -> List<u32> {
  network = Network.from_edges(node_count, pipes.map(pipe => (pipe.from, pipe.to)))
    else panic("every pipe joins two of the nodes")
  capacities = pipes.map(pipe => u32(pipe.capacity))
  flow = network.min_cost_flow(source, sink, capacities, pipes.map(pipe => pipe.cost), total)
  if flow.total != total { panic("every odd cent has a place") }
  flow.edge_flows
}
