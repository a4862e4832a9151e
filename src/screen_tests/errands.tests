// All that can be asked of the table's file, as the keys that ask for it.
import ./keys { down, end, right }

// Each begins on a row's name. The last key does the errand, and the others lead up to that.
pub table Errand | first_keys: Str           | last_key: Str {
  add_workshop   | "wKilns"                  | "\r"
  add_service    | "dNurse\rvisits"          | "\r"
  amend_name     | "\rs"                     | "\r"
  type_name      | "Kilns"                   | "\r"
  amend_unit     | "{right}\rs"              | "\r"
  type_unit      | "{right}man-days"         | "\r"
  set_cost       | "{right}{right}70"        | "\r"
  cost_by_down   | "{right}{right}70"        | down
  set_use        | "{end}70"                 | "\r"
  use_by_tab     | "{right}{right}{right}70" | "\t"
  move_up        | down                      | "<"
  move_down      | ""                        | ">"
  remove         | "x"                       | "y"
  accept_preview | "iin.csv\r"               | "y"
  undo           | "u"                       | "y"
  shares         | ""                        | "s"
  statement      | "s{down}"                 | "\r"
  print          | "sp"                      | "y"
  read_in        | "iin.csv"                 | "\r"
  write_shares   | "senew.csv"               | "\r"
  write_table    | "enew.csv"                | "\r"
}

pub fn Errand.keys(self) -> Text { @first_keys + @last_key }

// The errands that save the table.
pub fn saves() -> List<Errand> {
  Errand.all.filter(
    errand => errand is not :shares | :statement | :print | :read_in | :write_shares | :write_table
  )
}
