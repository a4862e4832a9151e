// Types into the built program, PROGRAM, on a terminal of its own, and checks what it draws.
import exec
import io
import net
import settings
import tasks
import extra/tui

// What a terminal sends for these keys, and around a paste. A script can't import a .tests file.
const up = "\x1b[A"
const down = "\x1b[B"
const right = "\x1b[C"
const left = "\x1b[D"
const home = "\x1b[H"
const end = "\x1b[F"
const back_tab = "\x1b[Z"
const escape = "\x1b"
const paste_start = "\x1b[200~"
const paste_end = "\x1b[201~"

// Plays the program's output on `screen`, which is a terminal emulator, until that shows `text`.
fn wait_for(terminal: net.Conn, edit screen: tui.Pane, text: Str) {
  while not screen.frame(0).text().contains(text) {
    output = tasks.limit_waits(30s, () => terminal.next()) catch _ { none }
    _ = screen.push(output else panic("it didn't show {text}, but {screen.frame(0).text()}"))
  }
}

// Sixty services that all use each other, and ten workshops. Each one costs 1 000.01.
fn large_table() -> Text {
  departments = List.filled_by(70, at => {
    kind = if at < 60 { `{"service":"hours"}` } else { `"workshop"` }
    usage =
      List.filled_by(60, used => "\"D{used}\":{(at * 7919 + used * at * 31) % 997 + 1}").join(",")
    "\{\"name\":\"D{at}\",\"kind\":{kind},\"cost\":1000.01,\"usage\":\{{usage}}}"
  })

  "\{\"departments\":[{departments.join(",")}]}"
}

// One circle of forty services, with the largest costs and quantities. Each of ten workshops uses
// the least that it can of one service, and so bears a tenth.
fn tight_circle() -> Text {
  largest = "92233720368547758.07"
  departments = List.filled_by(50, at => {
    figures = if at < 40 {
      "\{\"service\":\"hours\"},\"cost\":{largest},\"usage\":\{\"D{(at + 1) % 40}\":{largest}}"
    } else {
      "\"workshop\",\"usage\":\{\"D{(at - 40) * 4}\":0.01}"
    }

    "\{\"name\":\"D{at}\",\"kind\":{figures}}"
  })

  "\{\"departments\":[{departments.join(",")}]}"
}

// A hundred departments and twenty workshops, with every cell filled. Each one costs 1 000.01.
fn large_spreadsheet() -> Text {
  var text = "Name;Serves in;Own cost;{List.filled_by(100, at => "D{at}").join(";")}"
  for at in 0..120 {
    usage = List.filled_by(100, used => "{(at * 7919 + used * at * 31) % 997 + 1},5").join(";")
    text.add("\r\nD{at};{if at < 100 { "hours" } else { "(workshop)" }};1000,01;{usage}")
  }

  text
}

fn wait_briefly_for(terminal: net.Conn, edit screen: tui.Pane, text: Str) {
  start = Clock.monotonic()
  wait_for(terminal, edit screen, text)
  if Clock.monotonic() - start > 2s { panic("it took over two seconds to show {text}") }
}

// Starts the program on this table, and quits it after `work`.
fn with_program<E>(table: Str, work: fn(net.Conn, edit tui.Pane) fails E) {
  io.save("costs.json", table)
  program = settings.program("PROGRAM") else panic("PROGRAM isn't set")
  options = exec.Start {
    input: :terminal,
    output: :terminal,
    rows: 24,
    columns: 80,
    input_permit: exec.any_input(),
  }

  :started(child) = exec.start("{program} costs.json", options) else panic("it didn't start")
  terminal = Exec.stream(child, :input) else panic("it has no terminal")
  var screen = tui.Pane.new(80, 24, 0)
  work(terminal, edit screen)
  terminal.add("q".bytes)

  // Read to the end, since it can't end while the terminal's buffer is full.
  while tasks.limit_waits(30s, () => terminal.next()) is not none {}
  if not exec.wait_for_end(child) is :exited(0) { panic("it didn't end cleanly") }
}

fn edit_and_print_a_large_table() {
  with_program(large_table(), (terminal, edit screen) => {
    wait_for(terminal, edit screen, "70 000.70")
    terminal.add("dArchive\rboxes\r{right}{right}99,30\r".bytes)
    wait_for(terminal, edit screen, "Dead end: no other department uses Archive.")
    terminal.add("{up}{end}5\rs".bytes)
    wait_for(terminal, edit screen, "60 099.90      70 100.00")
    terminal.add("py".bytes)
    wait_for(terminal, edit screen, "The statements are in statements.txt.")
    if io.read_text("statements.txt").count(" bears ") != 10 { panic("a statement is missing") }
    if not io.read_text("costs.json").contains("Archive") { panic("the change wasn't saved") }

    // These are typed ahead, on the last workshop, and then on Archive.
    terminal.add(escape.bytes)
    wait_for(terminal, edit screen, "u undo")
    terminal.add("{home}\t\t2000,01{down}199,30{back_tab}folders{left}Vault\r".bytes)
    wait_briefly_for(terminal, edit screen, "The name of Vault")
    wait_for(terminal, edit screen, "71 200.00")
    if not io.read_text("costs.json").contains("folders") { panic("the unit wasn't saved") }
  })
}

// By default, the library would split this paste, and its last piece would be one cell.
fn refuse_a_huge_paste() {
  with_program(`{"departments":[]}`, (terminal, edit screen) => {
    wait_for(terminal, edit screen, "The table is empty")
    terminal.add("wKilns{paste_start}100\t{"2".repeat(17 << 20)}{paste_end}".bytes)
    wait_for(terminal, edit screen, "Paste one cell at a time.")
    terminal.add("\r".bytes)
    wait_for(terminal, edit screen, "Kilns  (workshop)")
  })
}

fn exchange_and_undo_a_large_spreadsheet() {
  with_program(`{"departments":[]}`, (terminal, edit screen) => {
    io.save("large.csv", large_spreadsheet())
    io.remove("table.csv")
    io.remove("shares.csv")
    wait_for(terminal, edit screen, "The table is empty")
    terminal.add("ilarge.csv\r".bytes)
    wait_briefly_for(terminal, edit screen, "0.00 € before, and 120 001.20 € after")
    terminal.add(end.bytes)
    wait_for(terminal, edit screen, "D119, hours from D99: 0 → 506.5")
    terminal.add("y".bytes)
    wait_briefly_for(terminal, edit screen, "The file's changes are saved.")
    terminal.add("etable.csv\ritable.csv\r".bytes)
    wait_for(terminal, edit screen, "Nothing would change")
    terminal.add("seshares.csv\r".bytes)
    wait_for(terminal, edit screen, "Wrote the shares to shares.csv.")
    totals = "Total;20000,20;{"1000,01;".repeat(100)}120001,20\r\n"
    if not io.read_text("shares.csv").ends_with(totals) { panic("the totals are wrong") }

    // A colleague has added a row, so the spreadsheet's figures are taken back one by one.
    kilns = `"departments": [{"name":"Kilns","kind":"workshop"},`
    io.save("costs.json", io.read_text("costs.json").replace(`"departments": [`, kilns))
    terminal.add(escape.bytes)
    wait_for(terminal, edit screen, "u undo")
    terminal.add("uy".bytes)
    wait_briefly_for(terminal, edit screen, "Undone: all that the CSV file changed.")
    saved = io.read_text("costs.json")
    if saved.count(`"name"`) != 1 or not saved.contains("Kilns") { panic("the rows are wrong") }
  })
}

fn share_the_largest_figures() {
  with_program(tight_circle(), (terminal, edit screen) => {
    wait_for(terminal, edit screen, "Own cost")
    terminal.add("spy".bytes)
    wait_for(terminal, edit screen, "The statements are in statements.txt.")
    pages = io.read_text("statements.txt")
    if pages.count(" bears 368 934 881 474 191 032.28 €") != 10 { panic("a share isn't a tenth") }
  })
}

fn main() {
  edit_and_print_a_large_table()
  refuse_a_huge_paste()
  exchange_and_undo_a_large_spreadsheet()
  share_the_largest_figures()
}
