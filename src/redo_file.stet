// Writes the redo list to its file. It's the only file that the program ever writes.
import io
import ./app { Notice }
import ./forecast { Forecast }
import ./redo

// `log` is none in the demo. It can go missing for a while, as when it's rotated, so `was_log`
// remembers whether `path` led to it at the start.
pub type RedoFile { path: Path, log: Path?, was_log: Bool }

pub fn RedoFile.new(path: Path, log: Path?) -> RedoFile {
  RedoFile { path, log, was_log: leads_to_log(path, log) }
}

// If `path` can't be looked at, the write fails too and says why. If only the log can't, as when
// its server is away, then `path` is somewhere else.
fn leads_to_log(path: Path, log: Path?) -> Bool {
  io.is_same_file(path, log else return false) catch _ { false }
}

pub fn RedoFile.write(self, forecast: Forecast) -> Notice {
  name = @path.display()
  if @was_log or leads_to_log(@path, @log) { return :problem("Can't write {name}: it's the log") }

  batches = redo.find(forecast)
  io.save(@path, redo.lines(batches)) catch e {
    return :problem("Can't write {name}: {e.unquoted().trim_prefix("{name}: ")}")
  }

  count = batches.sum(batch => batch.frames.size)
  :done("Wrote {count.with_noun("render", "renders")} to {name}")
}
