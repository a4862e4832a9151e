// These tests run the real main on a fake terminal. Time is simulated, so waiting takes no time.
import sockets { FakeSignals }
import system { FakeDisk, FakeEnv, FakeLog, FakeStdin, FakeStdout }
import unix { FakeTerminal }
import ./samples
import ./screen_tests/keys { ctrl_c, right }

with Env = FakeEnv { vars: Map(), arguments: ["costs.json"] },
  Fs, Disk, FileInfo, FileControl = FakeDisk.new(),
  Log = FakeLog.new(),
  Signals = FakeSignals.new(),
  Stdin = FakeStdin { input: [], stays_open: true },
  Stdout, Console = FakeStdout.new(),
  Terminal = FakeTerminal.new()

test "q quits, and the terminal is put back" {
  // If the q were lost, the program would rightly keep running.
  run_as_written()
  Stdin.after(2s, "q")
  expect main() == 0 and Terminal.mode is :normal
  expect Stdout.out.contains("Departments")
}

test "Ctrl-C isn't a success" {
  run_as_written()
  Stdin.after(1s, ctrl_c)
  expect main() == 130
}

test "the terminal is put back after SIGTERM" {
  run_as_written()  // If the signal were lost, the program would rightly keep running.
  Signals.after(1s, :term)
  _ = main()
  expect Terminal.mode is :normal and Signals.exit_signal == :term
}

test "the program says so if there's no terminal" {
  Terminal.attached = false
  expect main() == 1 and Log.lines.any(line => line.contains("can't use the terminal"))
}

test "the program won't start on a file that isn't a table" {
  run_as_written()  // With other arguments, the program would rightly keep running.
  io.save("costs.json", "shopping list")
  expect main() == 1 and Log.lines.any(line => line.contains("isn't a valid table"))
}

test "what was entered before a signal is there at the next start" {
  run_as_written()  // If a key or the signal were lost, the program would rightly keep running.
  Stdin.after(1s, "wFoundry\r{right}{right}4321\r")
  Signals.after(2s, :term)
  _ = main()

  Stdin.after(1s, "spyq")
  expect main() == 0 and io.read_text("statements.txt").starts_with("Foundry bears 4 321.00 €")
}

test "--statements names the file that p writes"
    with Env = FakeEnv {
      vars: Map(),
      arguments: ["costs.json", "--statements", "out/members.txt"],
    } {
  run_as_written()  // If a key were lost, the program would rightly keep running.
  io.save("costs.json", samples.example)
  io.make_folders("out")
  Stdin.after(1s, "spyq")
  expect main() == 0 and not io.exists("statements.txt")
  expect io.read_text("out/members.txt").starts_with("Bicycles bears 252 240.62 €")
}
