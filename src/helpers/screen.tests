// Lets tests press keys and read the screen, with no terminal.
import extra/term_ui as ui
import extra/tui
import ../app { App }
import ../entry { Entry }
import ../view

pub const up = "\x1b[A"
pub const down = "\x1b[B"
pub const right = "\x1b[C"
pub const escape = "\x1b"

// It runs the whole view.
pub data Screen { app: App, session: ui.Session }

pub fn Screen.new(take app: App, columns: Int = 80, rows: Int = 24) -> Screen {
  Screen { app, session: ui.Session.new((columns, rows), view.theme) }
}

// Adds to the log, and brings the forecast up to date without moving the clock.
pub fn Screen.log(edit self, entries: [Entry]) {
  for entry in entries { @app.receive(:good(entry)) }
  @app.advance_to(@app.forecast.now)
}

pub fn Screen.frame(edit self, keys: Str = "") -> tui.Frame {
  @session.send_keys(keys, uses_alt: false)
  @session.render((edit provider) => with ui.View = edit provider { view.show(edit @app) })
}

// The lines after these keys, with each run of spaces as one.
pub fn Screen.lines(edit self, keys: Str = "") -> List<Text> {
  @frame(keys).text().lines().map(line => line.words().list().join(" "))
}

// The same lines, as one text.
pub fn Screen.text(edit self, keys: Str = "") -> Text { @lines(keys).join("\n") }

pub fn Screen.press(edit self, keys: Str) { _ = @frame(keys) }

// For tests of the real main. It's what 80 columns by 24 rows would show after this output.
pub fn text_on_terminal(output: [u8]) -> Text {
  var pane = tui.Pane.new(80, 24, 0)
  _ = pane.push(output)
  pane.frame(0).text()
}
