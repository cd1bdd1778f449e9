// These tests run the real main on a simulated machine, where waiting takes no time.
import system { At, FileAccess, OpenFile, OpenMode }
import unix { Process, SystemClock }
import extra/tui
import server/scenarios {
  HostProcess, becomes_true, read_file, remove_file, run_command, set_disk_fault, start_command,
  write_file,
}

fn screen(monitor: HostProcess) -> Text {
  var pane = tui.Pane.new(80, 24, 0)
  _ = pane.push(monitor.terminal_output().bytes)
  pane.frame(0).text().lines().map(line => line.words().list().join(" ")).join("\n")
}

fn shows(monitor: HostProcess, text: Str, within: Duration = 3s) -> Bool {
  becomes_true(within, () => screen(monitor).contains(text))
}

test "the monitor follows real folders, and leaves them as they are" with scenarios {
  scenarios.run(main, autostart: false, () => {
    write_file("in/a.csv", "first")
    write_file("out/.keep", "")
    monitor = start_command("in out --limit out=3s", has_terminal: true)
    expect shows(monitor, "│backlog 1││backlog 0│")

    remove_file("in/a.csv")
    write_file("out/a.json", "second")
    expect shows(monitor, "│departed 1││departed 0│")
    expect shows(monitor, "1 over limit", within: 7s)

    monitor.type_text("q")
    expect monitor.wait_for_exit(1s) == 0 and read_file("out/a.json") == "second"
  })
}

test "a folder that hangs keeps its files, while the others and the keys go on" with scenarios {
  scenarios.run(main, autostart: false, () => {
    write_file("in/a.csv", "")
    write_file("out/.keep", "")
    monitor = start_command("in out", has_terminal: true)
    expect shows(monitor, "│backlog 1││backlog 0│")

    set_disk_fault(:stalled("in"))
    write_file("out/b.csv", "")
    expect shows(monitor, "│backlog 1││backlog 1│", within: 4s)
    expect shows(monitor, "│backlog was 1││backlog 1│", within: 16s)

    monitor.type_text("\x03")
    expect monitor.wait_for_exit(1s) == 130
  })
}

// The fake disk only stalls a file that's named by its path, so this looks b.csv up that way. Its
// folder can then still be listed and opened, and the hang comes among the lookups.
type LookupsByPath {}

LookupsByPath is FileInfo {
  fn stat(self, at: At, follow: Bool) -> FileInfo.stat {
    if at is :below(_, name) and name == "b.csv".bytes { _ = Fs.stat_path(:path("in/b.csv")) }
    FileInfo.stat(at, follow)
  }

  forward stat_of, id_of, open_parent, read_folder, read_names, read_link_in, disk_space
  forward get_attribute, read_attributes, check_access, has_writer_in, real_path_of, take_cause
  forward forget_causes, are_new_files_private
}

fn main_by_path() -> u8 {
  with FileInfo = LookupsByPath {} { main() }
}

test "a lookup that hangs keeps its folder's files, while the others and the keys go on"
    with scenarios {
  scenarios.run(main_by_path, autostart: false, () => {
    for path in ["in/a.csv", "in/b.csv", "out/.keep"] { write_file(path, "") }
    monitor = start_command("in out", has_terminal: true)
    expect shows(monitor, "│backlog 2││backlog 0│")

    set_disk_fault(:stalled("in/b.csv"))
    write_file("out/c.csv", "")
    expect shows(monitor, "│backlog 2││backlog 1│", within: 4s)
    expect shows(monitor, "│backlog was 2││backlog 1│", within: 16s)

    monitor.type_text("1")
    expect shows(monitor, "CAN'T READ: no answer yet.", within: 100ms)
    expect shows(monitor, "2 waiting: 2 at the start, 0 arrived, 0 departed")

    monitor.type_text("q")
    expect monitor.wait_for_exit(1s) == 0
  })
}

test "a lookup that never answers is given up, and the folder is read again" with scenarios {
  scenarios.run(main_by_path, autostart: false, () => {
    for path in ["in/a.csv", "in/b.csv"] { write_file(path, "") }
    monitor = start_command("in", has_terminal: true)
    expect shows(monitor, "│backlog 2│")

    set_disk_fault(:stalled("in/b.csv"))
    scenarios.wait(35s)
    expect shows(monitor, "│no answer │") and shows(monitor, "│backlog was 2│")

    set_disk_fault(:ok)
    expect shows(monitor, "│backlog 2│\n│arrived 0│") and shows(monitor, "│departed 0│")
    expect shows(monitor, "│b.csv ≥3")
  })
}

// The kinds of call that can hang for good on the simulated disk. Each does when the file of its
// name does. test/hangs.py tries them all on a real one, with listings and closings too.
type Call = open | look_up_open_folder | look_up_folder | look_up_file
type HangingCalls {}

fn Call.path(self) -> Text { "in/calls/{self}" }

fn Call.may_hang(self) { _ = Fs.stat_path(:path("in/calls/{@name}")) }

HangingCalls is Disk {
  fn open(self, at: At, mode: OpenMode, access: FileAccess) -> Disk.open {
    Call.open.may_hang()
    Disk.open(at, mode, access)
  }

  fn stat_file(self, file: OpenFile) -> Disk.stat_file {
    Call.look_up_open_folder.may_hang()
    Disk.stat_file(file)
  }

  forward open_like, open_to_change, open_above, save_target, draft, draft_in_turn, draft_like
  forward create_to_replace, publish, copy_range, read_at, read_at_yielding, write_at, sync
  forward sync_yielding, resize, reserve, truncate_and_reopen, size, lock, is_locked, sync_parent
  forward unlink, keep_open, free_space, close, real_path
}

HangingCalls is FileInfo {
  fn stat(self, at: At, follow: Bool) -> FileInfo.stat {
    if at is :path(_) { Call.look_up_folder.may_hang() } else { Call.look_up_file.may_hang() }
    FileInfo.stat(at, follow)
  }

  forward stat_of, id_of, open_parent, read_folder, read_names, read_link_in, disk_space
  forward get_attribute, read_attributes, check_access, has_writer_in, real_path_of, take_cause
  forward forget_causes, are_new_files_private
}

fn main_with_hangs() -> u8 {
  with Disk, FileInfo = HangingCalls {} { main() }
}

test "whichever call hangs, it's given up, and the folder is read again" with scenarios {
  call = each(Call.all)
  scenarios.run(main_with_hangs, autostart: false, () => {
    for path in ["in/a.csv", call.path()] { write_file(path, "") }
    monitor = start_command("in", has_terminal: true)
    expect shows(monitor, "│backlog 1│")

    set_disk_fault(:stalled(call.path()))
    scenarios.wait(35s)
    expect shows(monitor, "│no answer │") and shows(monitor, "│backlog was 1│")

    set_disk_fault(:ok)
    expect shows(monitor, "│backlog 1│\n│arrived 0│") and shows(monitor, "│departed 0│")
  })
}

// The machine has slept for an hour once this file exists. Only one of its clocks counts that.
type SleepyMachine {}

SleepyMachine is Process {
  fn read_clock(self, which: SystemClock) -> Int {
    has_slept = which is :since_boot and Fs.stat_path(:path("in/new.csv")) is :ok(_)
    Process.read_clock(which) + if has_slept { 1h.micros() * 1000 } else { 0 }
  }

  forward pid, user, group, identity, groups, is_alive, resource_limit, priority, host_name
  forward program_name, program_path, system, uname, cpu_count, cpus, resource_usage
}

fn main_on_sleepy_machine() -> u8 {
  with Process = SleepyMachine {} { main() }
}

test "the time that the machine sleeps is a gap, and counts in a wait" with scenarios {
  scenarios.run(main_on_sleepy_machine, autostart: false, () => {
    write_file("in/old.csv", "")
    monitor = start_command("in", has_terminal: true)
    expect shows(monitor, "│backlog 1│")

    write_file("in/new.csv", "")
    expect shows(monitor, "│new.csv ≥") and shows(monitor, "│old.csv ≥1h│")
  })
}

test "the demo jams, and n and Enter explain a stuck file" with scenarios {
  scenarios.run(main, autostart: false, () => {
    monitor = start_command("--demo --every 1s", has_terminal: true)
    expect shows(monitor, "4 outbox")
    scenarios.wait(57s)
    expect shows(monitor, "demo: convert is jammed")

    monitor.type_text("n\r")
    expect shows(monitor, "STUCK, over limit. Your limit is 30s.")
    monitor.signal(:term)
    _ = monitor.wait_for_exit(1s)
    expect monitor.terminal_output().contains("\x1b[?1049l")  // The shell's screen is back.
  })
}

test "the demo has a limit on convert, unless there's any --limit" with scenarios {
  (arguments, limits) = each(
    ("--demo", "│limit none││limit none││limit 30s││limit none│"),
    ("--demo --limit inbox=5s", "│limit 5s││limit none││limit none││limit none│"),
  )
  scenarios.run(main, autostart: false, () => {
    expect shows(start_command(arguments, has_terminal: true), limits)
  })
}

test "Find works in the demo" with scenarios {
  scenarios.run(main, autostart: false, () => {
    monitor = start_command("--demo --every 1s", has_terminal: true)
    expect shows(monitor, "4 outbox")
    monitor.type_text("/S-*.csv")
    scenarios.wait(57s)
    expect shows(monitor, "Name: S-*.csv") and shows(monitor, "demo: convert is jammed")

    monitor.type_text("\rn\r")
    expect shows(monitor, "STUCK, over limit. Your limit is 30s.")
    monitor.type_text("q")
    expect monitor.wait_for_exit(1s) == 0
  })
}

test "the figures are the same whether or not the operator was searching" with scenarios {
  keys = each("", "/a.c", "/a\rn\r")
  scenarios.run(main, autostart: false, () => {
    for path in ["in/b.csv", "out/.keep"] { write_file(path, "") }
    monitor = start_command("in out", has_terminal: true)
    expect shows(monitor, "│backlog 1││backlog 0│")

    write_file("in/a.csv", "")
    scenarios.wait(3s)
    if not keys.is_empty() { monitor.type_text(keys) }
    remove_file("in/a.csv")
    write_file("out/a.json", "")
    scenarios.wait(2s)

    monitor.type_text("\x1b\x1b")
    expect shows(monitor, "│backlog 1││backlog 1│\n│arrived 1││arrived 1│")
    expect shows(monitor, "│departed 1││departed 0│") and shows(monitor, "│typical ~2s│")
  })
}

test "each --ignore is for every stage" with scenarios {
  scenarios.run(main, autostart: false, () => {
    for name in ["A.MD5", "readme.txt", "old-readme.txt", "readme_txt", "c.md5.csv", "md5"] {
      for folder in ["inbox", "done"] { write_file("{folder}/{name}", "") }
    }

    monitor = start_command("inbox done --ignore readme.txt --ignore '*.md5'", has_terminal: true)
    expect shows(monitor, "│backlog 4││backlog 4│")
  })
}

test "an ignored file counts once, and hidden files and subfolders keep their line" with scenarios {
  scenarios.run(main, autostart: false, () => {
    for path in ["inbox/a.md5", "inbox/b.csv", "inbox/.c.md5", "inbox/archive/old", "done/.keep"] {
      write_file(path, "")
    }

    monitor = start_command("inbox done --ignore '*.md5' --ignore 'a*'", has_terminal: true)
    expect shows(monitor, "│backlog 1││backlog 0│")
    monitor.type_text("1")
    expect shows(monitor, "Ignored files, not counted: 1.")
    expect shows(monitor, "Hidden files and subfolders, not counted: 2.")
  })
}

test "the demo's files can be ignored too" with scenarios {
  scenarios.run(main, autostart: false, () => {
    monitor = start_command("--demo --ignore 'orders-*'", has_terminal: true)
    scenarios.wait(1m)
    monitor.type_text("/orders")
    expect shows(monitor, "Name: orders │\n│ 0 rows.")
    monitor.type_text("\x7f".repeat(6) + "invoices")
    expect shows(monitor, "Name: invoices │") and shows(monitor, "invoices-")
  })
}

test "a pattern that's empty or has a slash is refused before the screen opens" with scenarios {
  pattern = each("", "inbox/*.md5")
  scenarios.run(main, autostart: false, () => {
    arguments = "inbox done --ignore '{pattern}'"
    result = run_command(arguments)
    expect result.exit_code == 2 and result.stdout.is_empty()
    expect result.stderr.lines().size == 1 and result.stderr.contains("--ignore must be")

    monitor = start_command(arguments, has_terminal: true)
    expect monitor.wait_for_exit(1s) == 2 and not monitor.terminal_output().contains("\x1b")
  })
}

test "the help has a pattern in quotes, so that a shell won't expand it" with scenarios {
  scenarios.run(main, autostart: false, () => {
    expect run_command("--help").stdout.contains("--ignore '*.md5'")
  })
}

test "a mistake on the command line is refused" with scenarios {
  scenarios.run(main, autostart: false, () => {
    for (arguments, message) in [
      ("", "either the pipeline's folders or --demo"),
      ("in --demo", "either the pipeline's folders or --demo"),
      ("in --limit out=5m", "there's no stage out"),
      ("in --limit soon", "must be like 10m"),
      ("in --every 0s", "100ms or more"),
    ] {
      result = run_command(arguments)
      expect result.exit_code == 2 and result.stderr.contains(message)
    }
  })
}

test "the monitor says so if there's no terminal" with scenarios {
  scenarios.run(main, autostart: false, () => {
    result = run_command("in")
    expect result.exit_code == 1 and result.stderr.contains("can't use the terminal")
  })
}
