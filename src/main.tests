// These tests run the real main on a simulated machine, where waiting takes no time.
import extra/tui
import server/scenarios {
  HostProcess, becomes_true, read_file, remove_file, run_command, set_disk_fault, start_command,
  write_file,
}

fn screen(monitor: HostProcess) -> Text {
  var pane = tui.Pane.new(80, 24, 0)
  _ = pane.push(monitor.terminal_output().bytes)
  pane.frame(0).text().lines().map(line => line.words().list().join(" ")).join("\n")
}

fn shows(monitor: HostProcess, text: Str, within: Duration = 3s) -> Bool {
  becomes_true(within, () => screen(monitor).contains(text))
}

test "it follows real folders, and leaves them as they are" with scenarios {
  scenarios.run(main, autostart: false, () => {
    write_file("in/a.csv", "first")
    write_file("out/.keep", "")
    monitor = start_command("in out --limit out=3s", has_terminal: true)
    expect shows(monitor, "│backlog 1││backlog 0│")

    remove_file("in/a.csv")
    write_file("out/a.json", "second")
    expect shows(monitor, "│departed 1││departed 0│")
    expect shows(monitor, "1 over limit", within: 7s)

    monitor.type_text("q")
    expect monitor.wait_for_exit(1s) == 0 and read_file("out/a.json") == "second"
  })
}

test "a folder that hangs keeps its files, while the others and the keys go on" with scenarios {
  scenarios.run(main, autostart: false, () => {
    write_file("in/a.csv", "")
    write_file("out/.keep", "")
    monitor = start_command("in out", has_terminal: true)
    expect shows(monitor, "│backlog 1││backlog 0│")

    set_disk_fault(:stalled("in"))
    write_file("out/b.csv", "")
    expect shows(monitor, "│backlog 1││backlog 1│", within: 4s)
    expect shows(monitor, "│backlog was 1││backlog 1│", within: 16s)

    monitor.type_text("\x03")
    expect monitor.wait_for_exit(1s) == 130
  })
}

test "the demo jams, and n and Enter explain a stuck file" with scenarios {
  scenarios.run(main, autostart: false, () => {
    monitor = start_command("--demo --every 1s", has_terminal: true)
    expect shows(monitor, "4 outbox")
    scenarios.wait(57s)
    expect shows(monitor, "demo: convert is jammed")

    monitor.type_text("n\r")
    expect shows(monitor, "STUCK, over limit. Your limit is 30s.")
    monitor.signal(:term)
    _ = monitor.wait_for_exit(1s)
    expect monitor.terminal_output().contains("\x1b[?1049l")  // The shell's screen is back.
  })
}

test "a mistake on the command line is refused" with scenarios {
  scenarios.run(main, autostart: false, () => {
    for (arguments, message) in [
      ("", "either the pipeline's folders or --demo"),
      ("in --demo", "either the pipeline's folders or --demo"),
      ("in --limit out=5m", "there's no stage out"),
      ("in --limit soon", "must be like 10m"),
      ("in --every 0s", "100ms or more"),
    ] {
      result = run_command(arguments)
      expect result.exit_code == 2 and result.stderr.contains(message)
    }
  })
}

test "it says so if there's no terminal" with scenarios {
  scenarios.run(main, autostart: false, () => {
    result = run_command("in")
    expect result.exit_code == 1 and result.stderr.contains("can't use the terminal")
  })
}
