// frames LOG
//
// Follows a render farm's log, and shows which shots will be watchable at the morning review.
import cli
import io
import screen_io { ScreenIo }
import system
import terminal
import time { TimeOfDay }
import zone
import extra/term_ui as ui
import ./app { App }
import ./follow { Follower }
import ./view

// Follows a render farm's log, and shows which shots will be watchable at the morning review.
data Options {
  log: cli.File,
  // when the review begins, on the local clock
  review: TimeOfDay = TimeOfDay { hour: 9, minute: 0, second: 0, ms: 0 },
}

Options is cli.Cli { log as "LOG", review as "--review HH:MM" }

const poll_interval = 1s

// How long the program has to finish after a signal such as SIGTERM.
const time_to_stop = 5s

type Failure { message: LogLine }

// The screen outlasts a file server that's away for a while, and says that it's out of date.
fn poll(edit app: App, edit log: Follower) {
  app.log_problem = none
  log.read_new(line => app.receive(line)) catch e { app.log_problem = "{e}" }
  app.advance_to(Clock.now())
}

// A night's renders are too many to copy for each key, so the view runs without undo.
fn run_on_screen(edit app: App, keep_up: fn(edit App)) -> ui.Ending {
  (ending, received) = terminal.full_screen(time_to_stop, screen => with ScreenIo = screen.io() {
    ui.run_without_undo(view: (edit provider) => with ui.View = edit provider {
      if ui.every("poll", poll_interval) { keep_up(edit app) }
      view.show(edit app)
    })
  }) catch e {
    fail Failure { message: "can't use the terminal: {e}" }
  }

  // If a signal stopped the program, it exits by that signal once main has returned.
  if received is some(signal) { Signals.exit_with_signal(signal) }
  ending
}

fn run(options: Options) -> ui.Ending {
  local = zone.local(system.time_zone()) catch e { fail Failure { message: "{e}" } }
  var log = Follower.open(options.log.path()) catch e {
    fail Failure { message: "can't read the log: {e}" }
  }

  var app = App.new(local, Clock.now(), options.review)
  poll(edit app, edit log)
  run_on_screen(edit app, (edit current) => poll(edit current, edit log))
}

fn main() -> u8 {
  options = cli.read<Options>("frames") catch e { return cli.report(e) }
  ending = run(options) catch failure { return io.report(1, "frames: {failure.message}") }
  match ending {
    :quit => 0
    :interrupted => 130  // as a shell reports Ctrl-C
  }
}
