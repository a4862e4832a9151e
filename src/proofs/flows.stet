// Why the matrices say what the rules in flows.stet do.
part of flows

spec fn exact_balance(departments: [Department], giver: Int, user: Int) -> Int {
  (if giver == user { units_out(departments, giver) } else { 0 })
    - entered_use(departments, user, giver)
}

proof fn giver_equation(departments: [Department], giver: Int, row: [Integer], values: [Int]) {
  require 0 <= giver < departments.size
    and row.size == departments.size
    and values.size == departments.size
  require every user in 0..row.size { row[user].value() == exact_balance(departments, giver, user) }

  claim equations.product(row, values)
    == units_out(departments, giver) * values[giver] - weighted_by_use(departments, giver, values)

  diagonal_less_use(
    row,
    values,
    giver,
    units_out(departments, giver),
    user => entered_use(departments, user, giver),
  )
}

proof fn user_equation(departments: [Department], user: Int, row: [Integer], values: [Int]) {
  require 0 <= user < departments.size
    and row.size == departments.size
    and values.size == departments.size
  require every giver in 0..row.size {
    row[giver].value() == exact_balance(departments, giver, user)
  }

  claim equations.product(row, values)
    == units_out(departments, user) * values[user] - charged(departments, user, values)

  diagonal_less_use(
    row,
    values,
    user,
    units_out(departments, user),
    giver => entered_use(departments, user, giver),
  )
}

// A row of either matrix has `units` in its own cell, less some use in every cell.
proof fn diagonal_less_use(
  row: [Integer],
  values: [Int],
  own: Int,
  units: Int,
  used: fn(Int) -> Int,
) {
  require 0 <= own < row.size
  require every at in 0..row.size {
    row[at].value() == (if at == own { units } else { 0 }) - used(at)
  }

  spec all = range_list(0, row.size)
  claim equations.product(row, values)
    == units * item(values, own) - all.sum(at => used(at) * item(values, at))

  sum_differs_at(
    all,
    own,
    at => (row.get(at)?.value() else 0) * item(values, at),
    at => -(used(at) * item(values, at)),
  )
  sum_scaled(all, -1, at => used(at) * item(values, at), at => -(used(at) * item(values, at)))
}
