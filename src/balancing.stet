// Rounds a whole table of splits at once. If each row were rounded alone, the same column could get
// every odd cent. Here each column's total is also less than a cent from exact. Such a rounding
// always exists, and a flow through a network finds it.
import big { Nat }
import graph { Network }
import ./rounding { Cents, Part }

// Splits each amount by its row of weights. Every row has to add up to `whole`.
pub fn split_all(amounts: [Cents], weights: [List<Nat>], whole: Nat) -> List<List<Cents>> {
  require amounts.size == weights.size

  claim result.size == amounts.size
  claim every row in 0..result.size {
    rounding.is_fair_split(amounts[row], weights[row], result[row])
  }

  parts = List.filled_by(amounts.size, row => rounding.exact_parts(amounts[row], weights[row]))
  ranks = odd_cents(parts, whole)
  List.filled_by(
    amounts.size,
    row => rounding.split_by_rank(amounts[row], weights[row], ranks[row]),
  )
}

data Pipe { from: Int, to: Int, capacity: Int, cost: u32 = 0 }

// The network's own nodes. Those for the rows follow, and then those for the columns.
const source = 0
const sink = 1
const rounded_up = 2
const first_row = 3

// How finely the cells' remainders are told apart.
const cell_steps = 1 << 10

// Returns 1 for each cell that should be rounded up, and 0 for the others. Each row's odd cents
// flow through its cells to the columns. A column takes the whole cents in its cells' remainders,
// and may take one more by way of `rounded_up`.
fn odd_cents(parts: [List<Part>], whole: Nat) -> List<List<Int>> {
  width = parts.first()?.size else return []
  first_column = first_row + parts.size

  // One place in the columns' line matters more than all the cells that a cent could move through.
  place_cost = Int(u32.max_value()) / width
  cell_importance = min(cell_steps, (place_cost - 1) / width)

  // The cells' pipes come first, so that the answer can be read off by position.
  var pipes = List<Pipe>()
  for row, cells in parts {
    for column, cell in cells {
      cost = cell_importance - rounding.exact_part(cell_importance, cell.remainder, whole).cents
      pipes.push(one_cent(first_row + row, first_column + column, cell, cost))
    }
  }

  var odd_count = 0
  for row, cells in parts {
    cents = carried(cells, whole).cents
    pipes.push(Pipe { from: source, to: first_row + row, capacity: cents })
    odd_count += cents
  }

  var spare = odd_count
  dues = List.filled_by(width, column => carried(parts.map(cells => copy cells[column]), whole))
  for place, column in largest_remainders_first(dues) {
    due = dues[column]
    pipes.push(Pipe { from: first_column + column, to: sink, capacity: due.cents })
    pipes.push(one_cent(first_column + column, rounded_up, due, place * place_cost))
    spare -= due.cents
  }

  pipes.push(Pipe { from: rounded_up, to: sink, capacity: spare })
  flows = cheapest_flow(first_column + width, pipes, odd_count)
  List.filled_by(
    parts.size,
    row => List.filled_by(width, column => Int(flows[row * width + column])),
  )
}

// Adds up the cells' remainders.
fn carried(cells: [Part], whole: Nat) -> Part {
  rounding.exact_part(1, rounding.total(cells.map(cell => copy cell.remainder)), whole)
}

// The earlier part wins a tie.
fn largest_remainders_first(parts: [Part]) -> List<Int> {
  var positions = List.filled_by(parts.size, at => at)
  positions.sort_with((a, b) => parts[a].remainder.compare(parts[b].remainder) > 0)
  positions
}

// A pipe for rounding a part up, which is shut if it has no remainder.
fn one_cent(from: Int, to: Int, part: Part, cost: Int) -> Pipe {
  Pipe { from, to, capacity: if part.remainder.is_zero() { 0 } else { 1 }, cost: u32(cost) }
}

fn cheapest_flow(node_count: Size, pipes: [Pipe], total: Int) -> List<u32> {
  network = Network.from_edges(node_count, pipes.map(pipe => (pipe.from, pipe.to)))
    else panic("every pipe joins two of the nodes")
  capacities = pipes.map(pipe => u32(pipe.capacity))
  flow = network.min_cost_flow(source, sink, capacities, pipes.map(pipe => pipe.cost), total)
  if flow.total != total { panic("every odd cent has a place") }
  flow.edge_flows
}
