// Writes the redo list to its file. It's the only file that the program ever writes.
import file_details
import io
import ./app { Notice }
import ./forecast { Forecast }
import ./redo

// `log` is none in the demo.
pub type RedoFile { path: Path, log: Path?, led_to_log_at_start: Bool }

pub fn RedoFile.new(path: Path, log: Path?) -> RedoFile {
  RedoFile { path, log, led_to_log_at_start: leads_to_log_name(path, log) }
}

// `followed` is the file that a live log is being read from, which may have lost the log's name.
pub fn RedoFile.write(self, forecast: Forecast, followed: io.Stat?) -> Notice {
  name = @path.display()
  if @is_the_log(followed) { return :problem("Can't write {name}: it's the log") }

  batches = redo.find(forecast)
  io.save(@path, redo.lines(batches)) catch e {
    return :problem("Can't write {name}: {e.unquoted().trim_prefix("{name}: ")}")
  }

  count = batches.sum(batch => batch.frames.size)
  :done("Wrote {count.with_noun("render", "renders")} to {name}")
}

// The log is both a name and an open file, and a rotation parts them, so each is guarded. A path
// that led to the log at the start stays refused, since the option was surely a slip.
fn RedoFile.is_the_log(self, followed: io.Stat?) -> Bool {
  @led_to_log_at_start or leads_to_log_name(@path, @log) or is_followed_file(@path, followed)
}

// Whether a save would replace the file that has the log's name, or make one while that's missing.
// If `path` can't be looked at, the write fails too and says why. If only the log can't, as when
// its server is away, then `path` is somewhere else.
fn leads_to_log_name(path: Path, log: Path?) -> Bool {
  name = log else return false
  (io.is_same_file(path, name) or would_make_missing_log(path, name)) catch _ { false }
}

// A save follows links, and makes the file that they lead to.
fn would_make_missing_log(path: Path, log: Path) -> Bool {
  if io.stat(path) is not none or io.stat(log) is not none { return false }
  (made, missing) = (file_details.resolve_link(path), file_details.resolve_link(log))
  made.name() == missing.name() and io.is_within(made, missing)
}

fn is_followed_file(path: Path, followed: io.Stat?) -> Bool {
  file = followed else return false
  found = io.stat(path) catch _ { none }
  found?.is_same_file(file) == true
}
