// frames LOG
//
// Follows a render farm's log, and shows which shots will be watchable at the morning review.
import cli
import io
import screen_io { ScreenIo }
import system
import terminal
import time { TimeOfDay }
import zone { Zone }
import extra/term_ui as ui
import ./app { App, next_review }
import ./demo
import ./follow { Follower, Line }
import ./redo_file { RedoFile }
import ./replay { Replay }
import ./view

// Follows a render farm's log, and shows which shots will be watchable at the morning review.
data Options {
  log: cli.File?,
  // when the review begins, on the local clock
  review: TimeOfDay = TimeOfDay { hour: 9, minute: 0, second: 0, ms: 0 },
  replay: Bool,  // play the log from its start, faster than it happened
  demo: Bool,    // play a made-up night, in place of a log
  share: Bool,   // the farm divides its machines among shots of equal priority
  // where the key r writes the renders to send again, in place of redo.txt
  redo: cli.File?,
} where demo == (log is none), "give either a LOG or --demo"

Options is cli.Cli {
  log as "LOG", review as "--review HH:MM", redo as "--redo FILE"
}

// No file is written unless r is pressed.
claim before io.save(_, _, _) {
  last ui.is_pressed(key, _, _) returned true and key == :char('r')
}

claim never uses files except [files.read, io.save]

const poll_interval = 1s
const replay_interval = 200ms

// How long the program has to finish after a signal such as SIGTERM.
const time_to_stop = 5s

type Failure { message: LogLine }

// The screen outlasts a file server that's away for a while, and says that it's out of date.
fn poll(edit app: App, edit log: Follower) {
  app.log_problem = none
  log.read_new(line => app.receive(line)) catch e { app.log_problem = "{e}" }
  app.advance_to(Clock.now())
}

fn redo_file_of(options: Options) -> RedoFile {
  path: Path = if options.redo is some(file) { file.path() } else { "redo.txt" }
  RedoFile.new(path, options.log?.path())
}

// `log` is none in a replay. A night's renders are too many to copy for each key, so the view runs
// without undo.
fn run_on_screen(edit app: App, take log: Follower?, options: Options) -> ui.Ending {
  interval = if log is none { replay_interval } else { poll_interval }
  redo = redo_file_of(options)
  (ending, received) = terminal.full_screen(time_to_stop, screen => with ScreenIo = screen.io() {
    ui.run_without_undo(
      ui.Options { theme: view.theme },
      (edit provider) => with ui.View = edit provider {
        if ui.every("keep up", interval) {
          if edit log is some(live) { poll(edit app, edit live) } else { app.play(interval) }
        }

        view.show(edit app)
        if ui.is_pressed(:char('r')) { app.notice = redo.write(app.forecast, log?.opened) }
      },
    )
  }) catch e {
    fail Failure { message: "can't use the terminal: {e}" }
  }

  // If a signal stopped the program, it exits by that signal once main has returned.
  if received is some(signal) { Signals.exit_with_signal(signal) }
  ending
}

fn new_app(options: Options, local: Zone, now: Moment) -> App {
  App.new(local, now, options.review, if options.share { :share } else { :oldest_first })
}

fn follow_log(path: Path, local: Zone, options: Options) -> ui.Ending {
  var log = Follower.open(path) catch e { fail unreadable(e) }
  var app = new_app(options, local, Clock.now())
  poll(edit app, edit log)
  run_on_screen(edit app, log, options)
}

fn read_log(path: Path) -> List<Line> {
  var log = Follower.open(path), lines = List<Line>()
  log.read_new(line => lines.push(line))
  log.start_over(line => lines.push(line))
  lines
}

fn replay_log(lines: [Line], local: Zone, options: Options) -> ui.Ending {
  entries = lines.filter_map(line => if line is :good(entry) { entry } else { none })
  replay = Replay.new(entries) else fail Failure { message: "the log has no entries to replay" }
  var app = new_app(options, local, replay.now)
  app.replay = replay
  for line in lines {
    if line is :bad(_) { app.receive(line) }
  }

  app.play(0s)
  run_on_screen(edit app, none, options)
}

fn play_demo(local: Zone, options: Options) -> ui.Ending {
  start = next_review(local, Clock.now(), options.review) - demo.night_length
  replay_log(demo.night(start).map(entry => Line.good(entry)), local, options)
}

fn unreadable(error: io.Error) -> Failure { Failure { message: "can't read the log: {error}" } }

fn run(options: Options) -> ui.Ending {
  local = zone.local(system.time_zone()) catch e { fail Failure { message: "{e}" } }
  log = options.log else return play_demo(local, options)
  if not options.replay { return follow_log(log.path(), local, options) }
  lines = read_log(log.path()) catch e { fail unreadable(e) }
  replay_log(lines, local, options)
}

fn main() -> u8 {
  options = cli.read<Options>("frames") catch e { return cli.report(e) }
  ending = run(options) catch failure { return io.report(1, "frames: {failure.message}") }
  match ending {
    :quit => 0
    :interrupted => 130  // as a shell reports Ctrl-C
  }
}
