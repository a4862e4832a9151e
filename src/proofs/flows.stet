// Why the matrices say what the rules in flows.stet do.
part of flows

spec fn exact_balance(departments: [Department], giver: Int, user: Int) -> Int {
  (if giver == user { units_out(departments, giver) } else { 0 })
    - entered_use(departments, user, giver)
}

proof fn giver_equation(departments: [Department], giver: Int, row: [Integer], values: [Int]) {
  require 0 <= giver < departments.size
    and row.size == departments.size
    and values.size == departments.size
  require every user in 0..row.size { row[user].value() == exact_balance(departments, giver, user) }

  claim equations.product(row, values)
    == units_out(departments, giver) * values[giver] - weighted_by_use(departments, giver, values)

  sum_differs_at(
    range_list(0, row.size),
    giver,
    at => (row.get(at)?.value() else 0) * item(values, at),
    at => -(entered_use(departments, at, giver) * item(values, at)),
  )
  sum_scaled(
    range_list(0, departments.size),
    -1,
    at => entered_use(departments, at, giver) * item(values, at),
    at => -(entered_use(departments, at, giver) * item(values, at)),
  )
}

proof fn user_equation(departments: [Department], user: Int, row: [Integer], values: [Int]) {
  require 0 <= user < departments.size
    and row.size == departments.size
    and values.size == departments.size
  require every giver in 0..row.size {
    row[giver].value() == exact_balance(departments, giver, user)
  }

  claim equations.product(row, values)
    == units_out(departments, user) * values[user] - charged(departments, user, values)

  sum_differs_at(
    range_list(0, row.size),
    user,
    at => (row.get(at)?.value() else 0) * item(values, at),
    at => -(entered_use(departments, user, at) * item(values, at)),
  )
  sum_scaled(
    range_list(0, departments.size),
    -1,
    at => entered_use(departments, user, at) * item(values, at),
    at => -(entered_use(departments, user, at) * item(values, at)),
  )
}
