// Writes the lines of a night about one shot, the chase, and reads what the screen makes of them.
import ../entry { Entry }
import ../redo
import ./nights { app_after }
import ./samples { attempt_of, done_of, minute, plan_of }
import ./screen { Screen }

pub fn finished(frame: Int, machine: Str, at: Moment = minute(0)) -> Entry {
  :done(done_of("chase", frame, machine, bytes: 40_000_000, at: at))
}

pub fn started(frame: Int, machine: Str, at: Moment) -> Entry {
  :start(attempt_of("chase", frame, machine, at: at))
}

pub fn failure(frame: Int, machine: Str, at: Moment = minute(1)) -> Entry {
  :failed(attempt_of("chase", frame, machine, at: at))
}

// What a frame comes out as. A space is one that hasn't begun.
table time_and_size(kind: u8) -> (Duration, Size)? {
  '.'  => (600s, 40_000_000)
  'x'  => (4s, 2000)
  'L'  => (4s, 8_000_000)
  'l'  => (149s, 7_999_999)
  's'  => (150s, 400_000)
  'b'  => (150s, 2000)
  'S'  => (600s, 2000)
  else => none
}

// Announces a version of the chase, and has the machines render it in turn, a letter to a frame.
pub fn chase_version(kinds: Str, version: Int = 1, machines: Str = "abcdef") -> List<Entry> {
  var entries: List<Entry> = [:shot(plan_of("chase", kinds.size, version))]
  for index, kind in kinds.bytes {
    (took, bytes) = time_and_size(kind) else continue
    machine = "{Char(machines[(index + 1) % machines.size])}"
    entries.push(:done(done_of("chase", index + 1, machine, took, bytes, version)))
  }

  entries
}

// Has six machines render the chase in turn, from this frame to its 24th.
pub fn chase_renders(first: Int, took: Duration, bytes: Size, at: Moment) -> List<Entry> {
  var entries = List<Entry>()
  for frame in first..=24 {
    entries.push(:done(done_of("chase", frame, "m{frame % 6}", took, bytes, at: at)))
  }

  entries
}

// It's 22:05, and the review is four hours off.
pub fn chase_screen(entries: [Entry]) -> Screen {
  Screen.new(app_after(entries, now: minute(5), review: minute(245)))
}

// The chase is the only shot.
pub fn chase_night(kinds: Str, machines: Str = "abcdef") -> Screen {
  chase_screen(chase_version(kinds, machines: machines))
}

// The chase's strip, progress and verdict, as the mosaic shows them.
pub fn chase_row(screen: Screen) -> Text {
  var mosaic = Screen.new(screen.app)
  lines = mosaic.lines()
  row = lines[3].words().list()
  "{row[2]} {row[3]} {row[5..].join(" ")}"
}

// The chase's own page, on this frame.
pub fn chase_frame(screen: Screen, frame: Int) -> Text {
  var page = Screen.new(screen.app)
  page.app.page = :shot("chase", frame)
  page.text()
}

// The mosaic's first row, and then each alert.
pub fn row_and_alerts(entries: [Entry]) -> List<Text> {
  var screen = chase_screen(entries)
  row = screen.lines()[3]
  listed = screen.lines("a")
  alerts = listed[3..21].filter(line => not line.is_empty() and line != "Nothing needs attention.")
  [row] + alerts
}

// The number of machines that are working, and then the first shot's time and verdict.
pub fn working_and_due(entries: [Entry]) -> Text {
  var screen = chase_screen(entries)
  lines = screen.lines()
  counts = lines[1].words().list()
  row = lines[3].words().list()
  "{counts[5..8].join(" ")} {row[4..].join(" ")}"
}

// What r would write.
pub fn redo_list(screen: Screen) -> Text { redo.lines(redo.find(screen.app.forecast)) }
