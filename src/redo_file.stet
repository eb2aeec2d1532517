// Writes the redo list to its file. It's the only file that the program ever writes.
import file_details
import io
import ./app { Notice }
import ./forecast { Forecast }
import ./redo

// `log` is none in the demo. `was_log` remembers whether `path` led to it at the start, since then
// the option was surely a slip.
pub type RedoFile { path: Path, log: Path?, was_log: Bool }

pub fn RedoFile.new(path: Path, log: Path?) -> RedoFile {
  RedoFile { path, log, was_log: leads_to_log(path, log) }
}

// If `path` can't be looked at, the write fails too and says why. If only the log can't, as when
// its server is away, then `path` is somewhere else.
fn leads_to_log(path: Path, log: Path?) -> Bool {
  name = log else return false
  (io.is_same_file(path, name) or are_same_missing_file(path, name)) catch _ { false }
}

// A save follows links, and makes the file that they lead to.
fn are_same_missing_file(first: Path, second: Path) -> Bool {
  if io.stat(first) is not none or io.stat(second) is not none { return false }
  (one, other) = (file_details.resolve_link(first), file_details.resolve_link(second))
  one.name() == other.name() and io.is_within(one, other)
}

fn leads_to(path: Path, file: io.Stat) -> Bool {
  found = io.stat(path) catch _ { none }
  found?.is_same_file(file) == true
}

// `followed` is the file that a live log is being read from, which may have lost the log's name.
pub fn RedoFile.write(self, forecast: Forecast, followed: io.Stat?) -> Notice {
  name = @path.display()
  if @was_log or leads_to_log(@path, @log) or (followed is some(file) and leads_to(@path, file)) {
    return :problem("Can't write {name}: it's the log")
  }

  batches = redo.find(forecast)
  io.save(@path, redo.lines(batches)) catch e {
    return :problem("Can't write {name}: {e.unquoted().trim_prefix("{name}: ")}")
  }

  count = batches.sum(batch => batch.frames.size)
  :done("Wrote {count.with_noun("render", "renders")} to {name}")
}
