// These tests run the real main on a fake terminal. Time is simulated, so waiting takes no time.
import sockets { FakeSignals }
import system { FakeDisk, FakeEnv, FakeLog, FakeStdin, FakeStdout }
import unix { FakeTerminal }
import ./screen_tests/keyboard { ctrl_c, ctrl_q }

fn disk_with_orchestra() -> FakeDisk {
  var disk = FakeDisk.new()
  disk.files["orchestra.txt"] = copy "[Erhu]\nrange: D4-D7\n".bytes
  disk
}

with Env = FakeEnv { vars: Map(), arguments: ["orchestra.txt"] },
  Fs, Disk = disk_with_orchestra(),
  Log = FakeLog.new(),
  Signals = FakeSignals.new(),
  Stdin = FakeStdin { input: [], stays_open: true },
  Stdout, Console = FakeStdout.new(),
  Terminal = FakeTerminal.new()

test "Ctrl-Q quits, and the terminal is put back" {
  // If the key were lost, the program would rightly keep running.
  run_as_written()
  Stdin.after(1s, "1,")
  Stdin.after(2s, ctrl_q)
  expect main() == 0 and Terminal.mode is :normal
  expect Stdout.out.contains("1 octave up")
}

test "Ctrl-C isn't a success" {
  run_as_written()
  Stdin.after(1s, ctrl_c)
  expect main() == 130
}

test "the terminal is put back after SIGTERM" {
  run_as_written()  // If the signal were lost, the program would rightly keep running.
  Signals.after(1s, :term)
  _ = main()
  expect Terminal.mode is :normal and Signals.exit_signal == :term
}

test "it says so if there's no terminal" {
  Terminal.attached = false
  expect main() == 1 and Log.lines.any(line => line.contains("can't use the terminal"))
}

test "a mistake in the file is reported with its line" {
  run_as_written()
  Fs.files["orchestra.txt"] = copy "[Erhu]\nrange: D4\n".bytes
  expect main() == 1
  expect Log.lines == ["whoplays: orchestra.txt: line 2: expected something like range: A4-D7"]
}

test "a file that can't be read is reported" {
  run_as_written()
  _ = Fs.files.swap_remove("orchestra.txt")
  expect main() == 1 and Log.lines == ["whoplays: orchestra.txt: no such file or folder"]
}
