// departments FILE
//
// Shows the cost-sharing table in FILE on the terminal, until the user quits.
import cli
import io
import screen_io { ScreenIo }
import system
import terminal
import extra/term_ui as ui
import ./app { App }
import ./view

// Shares the departments' costs among the workshops. The table is kept in FILE.
data Options {
  file: cli.File,
  statements: cli.File?,  // where to write the statements, if not to statements.txt
}

Options is cli.Cli { file as "FILE" }

// How long the program has to finish after a signal such as SIGTERM.
const time_to_stop = 5s

// Without the mouse, the terminal lets people select a figure and copy it. A paste has to arrive
// whole, or a piece of it could pass for one cell.
const ui_options = ui.Options {
  uses_mouse: false,
  uses_alt: false,
  max_paste_bytes: Size.largest(),
}

// Takes over the terminal, runs the view until it ends, and then puts the terminal back.
fn run_on_screen(edit app: App) -> ui.Ending {
  (ending, received) = terminal.full_screen(time_to_stop, screen => with ScreenIo = screen.io() {
    ui.run(edit app, ui_options, (edit draft, edit provider) => with ui.View = edit provider {
      view.show(edit draft)
    })
  })

  // If a signal stopped the program, it exits by that signal once main has returned.
  if received is some(signal) { Signals.exit_with_signal(signal) }
  ending
}

fn main() -> u8 {
  options = cli.read<Options>("departments") catch e { return cli.report(e) }
  statements: Path = if options.statements is some(file) { file.path() } else { "statements.txt" }
  var app = App.open(options.file.path(), statements) catch error {
    return io.report(1, "departments: {system.unquoted_line(error.message)}")
  }

  ending = run_on_screen(edit app) catch e {
    return io.report(1, "departments: can't use the terminal: {e}")
  }

  match ending {
    :quit => 0
    :interrupted => 130  // as a shell reports Ctrl-C
  }
}
