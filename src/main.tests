// These tests run the real main on a fake terminal. Time is simulated, so waiting takes no time.
import clock { FakeClock }
import sockets { FakeSignals }
import system { FakeDisk, FakeEnv, FakeLog, FakeStdin, FakeStdout }
import tasks
import unix { FakeTerminal }

with Env = FakeEnv { vars: Map(), arguments: ["book"] },
  Fs, Disk, FileInfo, FileControl = FakeDisk.new(),
  Log = FakeLog.new(),
  Signals = FakeSignals.new(),
  Stdin = FakeStdin { input: [], stays_open: true },
  Stdout, Console = FakeStdout.new(),
  Terminal = FakeTerminal.new()

test "q quits, and the terminal is put back" {
  // If the q were lost, the program would rightly keep running.
  run_as_written()
  io.save("book", "はい = Yes")
  Stdin.after(2s, "q")
  expect main() == 0 and Terminal.mode is :normal
  expect Stdout.out.contains("Yes")
}

test "Ctrl-C isn't a success" {
  run_as_written()
  Stdin.after(1s, "\x03")
  expect main() == 130
}

test "the terminal is put back after SIGTERM" {
  run_as_written()  // If the signal were lost, the program would rightly keep running.
  Signals.after(1s, :term)
  _ = main()
  expect Terminal.mode is :normal and Signals.exit_signal == :term
}

test "it says so if there's no terminal" {
  Terminal.attached = false
  expect main() == 1 and Log.lines.any(line => line.contains("can't use the terminal"))
}

test "a file that isn't UTF-8 is refused" {
  run_as_written()
  Fs.files["book"] = [0x82, 0xcd]
  expect main() == 1 and Log.lines.any(line => line.contains("can't read the phrases"))
}

test "a stumble after the end is saved at Ctrl-C, or at a signal" {
  run_as_written()
  io.save("book", `おなか+が いた\い+です+か`)
  Stdin.after(1s, "\r")
  match each(none, some(unix.SignalKind.term), some(:hup)) {
    some(signal) => {
      Stdin.after(60s, " ")
      Signals.after(62s, signal)
    }
    none => Stdin.after(60s, " \x03")
  }

  _ = main()
  expect Stdout.out.contains("That's the whole phrase")
  expect io.read_text("book.progress") == "おなか+が いた\\い+です+か = tempo 160, stumbled 2\n"
}

test "a save that fails at Ctrl-C is reported" {
  run_as_written()
  io.save("book", "はい")
  Fs.free_bytes = 0
  Stdin.after(1s, "\r \x03")
  expect main() == 130 and Log.lines.any(line => line.contains("can't be saved"))
}

test "a stumble that couldn't be saved is tried again on quitting" {
  run_as_written()
  io.save("book", "はい")
  Fs.failing_changes = [0]
  Stdin.after(1s, "\r \x1b")
  Stdin.after(2s, "q")
  expect main() == 0 and Stdout.out.contains("can't be saved") and Log.lines.is_empty()
  expect io.read_text("book.progress") == "はい = tempo 160, stumbled 1\n"
}

// The clock is at 20:00 UTC on 8 January 2027.
test "today is the local date" with Clock = FakeClock { ms: 1_799_438_400_000 } {
  run_as_written()
  (setting, due) = each(("EST5", "2027-01-09"), ("JST-9", "2027-01-10"), ("?", "2027-01-09"))
  Env.vars["TZ"] = setting
  io.save("book", "はい")
  Stdin.after(1s, "\r")
  Stdin.after(60s, "\x03")
  _ = main()
  expect io.read_text("book.progress") == "はい = tempo 200, gap 1, due {due}\n"
  expect Stdout.out.contains("dates are in UTC") == (setting == "?")
}

test "a stumble that waited for unreadable records joins the marks that they have" {
  run_as_written()
  yes = "は\\い = tempo 320, gap 8, due 2027-01-12\n"
  stomach = `おなか+が いた\い+です+か`
  mended = "{yes}{stomach} = tempo 240, stumbled 1\n"
  io.save("book", "は\\い\n{stomach}\n")
  io.save("book.progress", concat([mended]) + [0xff])
  Stdin.after(1s, "\x1b[B\r \x1b")
  Stdin.after(4s, "q")
  _ = tasks.all(
    () => expect main() == 0,
    () => {
      _ = tasks.sleep(3s)
      io.save("book.progress", mended)
    },
  )

  expect io.read_text("book.progress") == "{yes}{stomach} = tempo 240, stumbled 1 2\n"
}
