// spoolmon FOLDER...
//
// Shows files moving through a pipeline's spool folders until the operator quits.
import cli
import io
import screen_io { ScreenIo }
import tasks
import terminal
import extra/term_ui as ui
import ./app { App }
import ./pipeline { Pipeline }
import ./report { Report }
import ./scanner
import ./setup { Limit }
import ./stage { Stage }
import ./view

// The whole program can only list a folder and ask which disk it's on. It opens no file.
claim never uses files except [io.list, io.stat]

// Watches files move through a pipeline's spool folders. Give the folders in order.
data Options {
  folders: List<cli.File>,
  every: Interval = 2s,  // the time between scans
  limits: List<Limit>,   // call a longer wait stuck: 10m, or for one stage inbox=90s or 3=none
} where not folders.is_empty(), "give the pipeline's folders"

Options is cli.Cli {
  folders as "FOLDER", every as "--every TIME", limits as "--limit LIMIT"
}

type Interval = Duration where it >= 100ms, "must be 100ms or more"

// How long the program has to finish after a signal such as SIGTERM.
const time_to_stop = 5s

// The scans go on in a task of their own, which leaves each report here for the screen.
type Latest { report: Frozen<Report>, changed: tasks.Notify }

shared port Reports = Latest { publish, latest }

fn Latest.publish(edit self, take report: Frozen<Report>) {
  @report = report
  @changed.wake_all()
}

fn Latest.latest(self) -> Frozen<Report> { @report }

fn watch(folders: [Path], interval: Duration, empty: Pipeline, start: MonotonicTime) {
  var known = copy empty
  scanner.watch(
    folders,
    interval,
    (edit folder) => folder.read(start),
    scan => {
      known.observe(Clock.monotonic() - start, scan)
      Reports.publish(Frozen.of(Report.new(known)))
    },
  )
}

// Takes over the terminal, runs the view until it ends, and then puts the terminal back.
fn run_on_screen(edit app: App, changed: tasks.Notify, start: MonotonicTime) -> ui.Ending {
  options = ui.Options { redraw_on: changed, uses_mouse: false, uses_alt: false }
  (ending, received) = terminal.full_screen(time_to_stop, screen => with ScreenIo = screen.io() {
    ui.run(edit app, options, (edit draft, edit provider) => with ui.View = edit provider {
      latest = Reports.latest()
      if latest.pipeline.scans != draft.report.pipeline.scans { draft.update(latest) }
      view.show(edit draft, Clock.monotonic() - start)
    })
  })

  // If a signal stopped the program, it exits by that signal once main has returned.
  if received is some(signal) { Signals.exit_with_signal(signal) }
  ending
}

fn main() -> u8 {
  options = cli.read<Options>("spoolmon") catch e { return cli.report(e) }
  folders = options.folders.map(folder => folder.path())
  titles = setup.titles_of(options.folders.map(folder => "{folder}"))
  limits = setup.limits_of(titles, options.limits) catch unknown {
    return cli.report(cli.invalid("spoolmon", "--limit: there's no stage {unknown.name}"))
  }

  empty = Pipeline.new(limits.map(limit => Stage.new(options.every, limit)))
  report = Frozen.of(Report.new(empty))
  changed = tasks.Notify.new()
  start = Clock.monotonic()
  var app = App.new(titles, report)
  ending = with Reports = Latest { report, changed } {
    tasks.cancel_when(
      () => run_on_screen(edit app, changed, start),
      () => watch(folders, options.every, empty, start),
    )
  } catch e {
    return io.report(1, "spoolmon: can't use the terminal: {e}")
  }

  match ending {
    :quit => 0
    :interrupted => 130  // as a shell reports Ctrl-C
  }
}
