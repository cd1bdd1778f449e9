// spoolmon FOLDER...
// spoolmon --demo
//
// Shows files moving through a pipeline's spool folders until the operator quits.
import cli
import file_details
import io
import screen_io { ScreenIo }
import tasks
import terminal
import extra/term_ui as ui
import ./app { App }
import ./demo { Demo, Post }
import ./pattern { WholePattern }
import ./pipeline { Pipeline }
import ./report { Report }
import ./scanner
import ./setup { Limit }
import ./stage { Stage }
import ./stopwatch { Stopwatch }
import ./view

// The whole program can only list a folder and look up details. It opens folders, but no file.
claim never uses files except [
  io.list_names,
  io.stat,
  io.Folder.open_to_read,
  file_details.metadata_in,
]

// Watches files move through a pipeline's spool folders. Give the folders in order.
data Options {
  folders: List<cli.File>,
  demo: Bool,           // watch a pretend pipeline that jams now and then
  every: Interval?,     // the time between scans (default: 2s, or 500ms in the demo)
  limits: List<Limit>,  // call a longer wait stuck: 10m, or for one stage inbox=90s or 3=none
  // don't count files whose whole name matches, as in --ignore '*.md5'
  ignore: List<WholePattern>,
} where demo == folders.is_empty(), "give either the pipeline's folders or --demo"

Options is cli.Cli {
  folders as "FOLDER",
  every as "--every TIME",
  limits as "--limit LIMIT",
  ignore as "--ignore PATTERN"
}

type Interval = Duration where it >= 100ms, "must be 100ms or more"

const usual_interval = 2s

// How long the program has to finish after a signal such as SIGTERM.
const time_to_stop = 5s

// The scans go on in a task of their own, which leaves each report here for the screen.
type Latest { report: Frozen<Report>, changed: tasks.Notify }

shared port Reports = Latest { publish, latest }

fn Latest.publish(edit self, take report: Frozen<Report>) {
  @report = report
  @changed.wake_all()
}

fn Latest.latest(self) -> Frozen<Report> { @report }

fn watch(folders: [Path], interval: Duration, empty: Pipeline, stopwatch: Stopwatch) {
  var known = copy empty
  scanner.watch(
    folders,
    interval,
    (edit folder) => folder.read(stopwatch),
    scan => {
      known.observe(stopwatch.elapsed(), scan)
      Reports.publish(Frozen.of(Report.new(known)))
    },
  )
}

fn watch_demo(interval: Duration, empty: Pipeline, stopwatch: Stopwatch) {
  var known = copy empty, pretend = Demo.new(u64(Random.below(1 << 32)))
  loop {
    now = stopwatch.elapsed()
    known.observe(now, pretend.scan(now))
    Reports.publish(Frozen.of(Report.new(known, pretend.narration())))
    if tasks.sleep(interval) is not :woke { return }
  }
}

// Returns the stages' titles, and the limits that apply to them.
fn stages_asked_for(options: Options) -> (List<Text>, List<Limit>) {
  if not options.demo {
    return (setup.titles_of(options.folders.map(folder => "{folder}")), options.limits)
  }

  titles = Post.all.map(post => "{post}")
  if not options.limits.is_empty() { return (titles, options.limits) }
  (titles, [Limit { stage: "{demo.limited_post}", longest: demo.limit }])
}

// Takes over the terminal, runs the view until it ends, and then puts the terminal back.
fn run_on_screen(edit app: App, changed: tasks.Notify, stopwatch: Stopwatch) -> ui.Ending {
  options = ui.Options { redraw_on: changed, uses_mouse: false, uses_alt: false }
  (ending, received) = terminal.full_screen(time_to_stop, screen => with ScreenIo = screen.io() {
    ui.run(edit app, options, (edit draft, edit provider) => with ui.View = edit provider {
      latest = Reports.latest()
      if latest.pipeline.scans != draft.report.pipeline.scans { draft.update(latest) }
      view.show(edit draft, stopwatch.elapsed())
    })
  })

  // If a signal stopped the program, it exits by that signal once main has returned.
  if received is some(signal) { Signals.exit_with_signal(signal) }
  ending
}

fn main() -> u8 {
  options = cli.read<Options>("spoolmon") catch e { return cli.report(e) }
  folders = options.folders.map(folder => folder.path())
  interval = options.every else if options.demo { demo.interval } else { usual_interval }
  (titles, asked) = stages_asked_for(options)
  limits = setup.limits_of(titles, asked) catch unknown {
    return cli.report(cli.invalid("spoolmon", "--limit: there's no stage {unknown.name}"))
  }

  empty = Pipeline.new(limits.map(limit => Stage.new(interval, limit, options.ignore)))
  report = Frozen.of(Report.new(empty))
  changed = tasks.Notify.new()
  stopwatch = Stopwatch.start()
  var app = App.new(titles, report)
  ending = with Reports = Latest { report, changed } {
    tasks.cancel_when(
      () => run_on_screen(edit app, changed, stopwatch),
      () => if options.demo {
        watch_demo(interval, empty, stopwatch)
      } else {
        watch(folders, interval, empty, stopwatch)
      },
    )
  } catch e {
    return io.report(1, "spoolmon: can't use the terminal: {e}")
  }

  match ending {
    :quit => 0
    :interrupted => 130  // as a shell reports Ctrl-C
  }
}
