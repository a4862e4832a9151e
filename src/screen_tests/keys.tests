// What a terminal sends for each key, and the runs of keys that several subjects need.

pub const up = "\x1b[A"
pub const down = "\x1b[B"
pub const right = "\x1b[C"
pub const left = "\x1b[D"
pub const page_up = "\x1b[5~"
pub const page_down = "\x1b[6~"
pub const back_tab = "\x1b[Z"
pub const home = "\x1b[H"
pub const end = "\x1b[F"
pub const escape = "\x1b"
pub const ctrl_c = "\x03"
pub const clear = "\x15"  // Ctrl-U empties an answer.

// How a terminal sends a paste.
pub fn paste(text: Str) -> Text { "\x1b[200~{text}\x1b[201~" }

// Each key that moves the cursor, and how far. Nine columns are more than the cooperative has.
pub table Stride | keys: Str | rows: Int | columns: Int {
  up             | up        | -1        | 0
  down           | down      | 1         | 0
  left           | left      | 0         | -1
  right          | right     | 0         | 1
  tab            | "\t"      | 0         | 1
  back_tab       | back_tab  | 0         | -1
  page_up        | page_up   | -10       | 0
  page_down      | page_down | 10        | 0
  home           | home      | 0         | -9
  end            | end       | 0         | 9
}

pub fn Stride.is_for_text(self) -> Bool { self is :left | :right | :home | :end }

// The table's shortcuts, and characters that aren't.
pub const shortcuts = "<>xdwsqeiu"
pub const other_chars = "yYUXhO7.ñ工"

// What a terminal can send, but for Ctrl-C.
pub fn other_inputs() -> List<Text> {
  var inputs = Stride.all.map(stride => copy stride.keys)
  inputs.extend(["\r", "\n", "\x7f", clear, "\x1a", "\x1b[3~", "\x1bOP", "\x1b[1;5C", paste("y")])
  for char in "{shortcuts}p{other_chars}".chars { inputs.push("{char}") }
  inputs
}
