// Follows the log as it grows, and through being rotated, rewritten or unreadable.
import io
import ./entry { Entry }

// This much of what was last read is read again each time, to notice a log that was rewritten.
const remembered_bytes = 256

pub data BadLine { number: Int, reason: Text }

pub type Line = good(Entry) | bad(BadLine)

type Position {
  offset: Size = 0,
  line_number: Int = 1,
  last_bytes: List<u8> = [],
  unfinished_line: List<u8> = [],
}

// `opened` says which file it is, since one that has gone stale can't be asked.
pub type Follower {
  path: Path,
  file: io.File,
  pub readonly opened: io.Stat,
  position: Position = Position {},
}

pub fn Follower.open(path: Path) -> Follower {
  file = open_plain_file(path)
  opened = file.stat()
  Follower { path, file, opened }
}

// Opening a pipe would freeze the screen until something wrote to it.
fn open_plain_file(path: Path) -> io.File {
  if io.stat(path) is some(found) and found.kind is not :file { fail io.error(path, :not_file) }
  io.open(path)
}

// Passes on each line that has been added since the last call. After a failure, the next call
// carries on from the same place.
pub fn Follower.read_new(edit self, handle: fn(Line)) {
  var problem: io.Error? = none
  @catch_up(handle) catch e { problem = e }

  current = io.stat(@path) else fail io.error(@path, :missing)
  if current.is_same_file(@opened) {
    if problem is none { return }
  } else if current.kind is :file and current.size == 0 {
    // A rotation makes the new file before the writer leaves the old one. So that's followed until
    // the new one has something in it, and then read to its end once more.
    if problem is some(error) { fail error }
    return
  }

  Follower { file, opened, .. } = take Follower.open(@path)
  if not opened.is_same_file(@opened) {
    // The old file is only given up once it has failed twice running.
    @catch_up(handle) catch e {
      if problem is none { fail e }
      @report_unread_lines(e, handle)
    }

    @start_over(handle)
  }

  @file = file
  @opened = opened
  @catch_up(handle)
}

fn Follower.catch_up(edit self, handle: fn(Line)) {
  seen = @position.last_bytes
  if @file.read_exact(@position.offset - seen.size, seen.size) != seen { @start_over(handle) }
  @read_to_end(handle)
}

// A stale handle can't even give its size, and then there's no telling whether anything was lost.
fn Follower.report_unread_lines(self, error: io.Error, handle: fn(Line)) {
  size = @file.size() catch _ { return }
  if size <= @position.offset { return }
  reason = "the old log couldn't be read from here on: {error}"
  handle(:bad(BadLine { number: @position.line_number, reason }))
}

// Reports a last line that was cut short, and goes back to the top.
pub fn Follower.start_over(edit self, handle: fn(Line)) {
  @position.end_line(handle)
  @position = Position {}
}

fn Follower.read_to_end(edit self, handle: fn(Line)) {
  var chunk = List<u8>(), has_grown = false
  while @file.read_more(@position.offset, edit chunk) {
    @position.advance(chunk, handle)
    chunk.clear()
    has_grown = true
  }

  // Half of a JSON object never parses, so a last line that does needn't wait for its line break.
  if not has_grown { return }
  last = entry.parse(@position.unfinished_line) catch _ { return }
  @position.unfinished_line.clear()
  handle(:good(last))
}

fn Position.advance(edit self, chunk: [u8], handle: fn(Line)) {
  var rest = chunk
  while rest.find('\n') is some(end) {
    @unfinished_line.extend(rest[..end])
    @end_line(handle)
    rest = rest[end + 1..]
  }

  @unfinished_line.extend(rest)
  @offset += chunk.size
  @last_bytes =
    copy concat([@last_bytes, chunk.last_items(remembered_bytes)]).last_items(remembered_bytes)
}

fn Position.end_line(edit self, handle: fn(Line)) {
  if not @unfinished_line.trim().is_empty() { handle(read_line(@unfinished_line, @line_number)) }
  @unfinished_line.clear()
  @line_number += 1
}

fn read_line(bytes: [u8], number: Int) -> Line {
  :good(entry.parse(bytes) catch e { return :bad(BadLine { number, reason: "{e}" }) })
}
