import json
import system { FakeDisk }
import ./helpers/samples { done_of }
import ./helpers/unreadable_disk { Unreadable }

with Fs, Disk, FileInfo, FileControl = FakeDisk.new()

fn line_for(frame: Int) -> Text { json.encode(Entry.done(done_of("chase", frame))) + "\n" }

fn append(text: [u8]) {
  file = io.open_to_write("night.log")
  file.write_at(file.size(), text)
}

fn follow(text: Str) -> Follower {
  append(text)
  Follower.open("night.log")
}

// Returns the frame of each new line, or the number of one that's bad.
fn Follower.news(edit self) -> Text {
  var found = List<Text>()
  @add_news(edit found)
  found.join(" ")
}

fn Follower.add_news(edit self, edit found: List<Text>) {
  @read_new(line => found.push(match line {
    :good(:done(done)) => "{done.frame}"
    :good(_) => "other"
    :bad(bad) => "bad:{bad.number}"
  }))
}

test "each line is read once, wherever its writer pauses" (pauses: List<u8>) {
  var log = follow(""), seen = List<Text>()
  text = line_for(1) + "\r\n" + "oops\n" + line_for(2).replace("\n", "\r\n") + "\{\n" + line_for(3)
  var written = 0
  for size in pauses.map(pause => Int(pause)) + [text.size] {
    piece = text.bytes[written..].first_items(size)
    append(piece)
    written += piece.size
    seen.push(log.news())
  }

  expect seen.filter(news => not news.is_empty()).join(" ") == "1 bad:3 2 bad:5 3"
}

test "a whole last line needs no line break" {
  var log = follow(line_for(1).trim())
  expect log.news() == "1"
  expect log.news() == ""
}

test "a rotated log is read to its end, and then the new one" {
  var log = follow(line_for(1))
  _ = log.news()
  append(line_for(2) + "\{\"eve")
  io.rename("night.log", "night.log.1")
  append(line_for(3))
  expect log.news() == "2 bad:3 3"
}

test "a line isn't lost if its writer has yet to reopen a rotated log" {
  var log = follow("")
  writer = io.open_to_write("night.log")
  io.rename("night.log", "night.log.1")
  append("")
  expect log.news() == ""
  writer.add(line_for(1))
  append(line_for(2))
  expect log.news() == "1 2"
}

type Step = write_part | look | go_on_rotating

// A rotation renames the log, makes a new one, and then has the writer reopen it.
test "each line is read once, however a rotation falls between writes and looks" (
  steps: List<Step>,
) {
  var log = follow(""), writer = io.open_to_write("night.log"), seen = List<Text>()
  var stage = 0, lines = 0, unwritten = ""
  for step in steps + [:write_part, :go_on_rotating, :go_on_rotating, :go_on_rotating] {
    match step {
      :write_part => {
        lines += 1
        writer.add(unwritten + line_for(lines)[..20])
        unwritten = line_for(lines)[20..]
      }
      :look => log.add_news(edit seen) catch io.Error { reason: :missing, .. } {}
      :go_on_rotating => {
        stage += 1
        if stage == 1 { io.rename("night.log", "night.log.1") }
        if stage == 2 { append("") }
        if stage == 3 {
          writer.add(replace(edit unwritten, ""))
          writer = io.open_to_write("night.log")
        }
      }
    }
  }

  writer.add(unwritten)
  log.add_news(edit seen)
  expect seen == List.filled_by(lines, index => "{index + 1}")
}

type Mishap = write | look | break_or_mend | rotate

// Only the first file breaks.
test "a replacement is always followed, and the old file's lines are lost only if it's broken" (
  steps: List<Mishap>,
  is_stale: Bool,
) {
  var log = follow(""), seen = List<Text>(), lines = List<Text>()
  var old_lines: Int? = none, is_broken = false, was_left_broken: Bool? = none
  file = io.stat("night.log") else panic("it was just made")
  for step in steps + [:rotate, :write, :look] {
    match step {
      :write => {
        append(line_for(lines.size))
        lines.push("{lines.size}")
      }
      :look => {
        is_replaced = old_lines is some(count) and lines.size > count
        if is_replaced and was_left_broken is none { was_left_broken = is_broken }
        if not is_broken {
          log.add_news(edit seen)
          continue
        }

        with Disk = Unreadable { file, is_stale } {
          log.add_news(edit seen) catch _ { expect not is_replaced }
        }
      }
      :break_or_mend => is_broken = not is_broken
      :rotate => if old_lines is none {
        old_lines = lines.size
        io.rename("night.log", "night.log.1")
        append("")
      }
    }
  }

  // What's lost is the end of the old file, and that's reported unless its size can't be had.
  count = old_lines else panic("it was rotated")
  read_lines = seen.filter(line => not line.starts_with("bad"))
  lost = lines.size - read_lines.size
  expect lost == 0 or (was_left_broken == true and 0 < lost <= count)
  expect read_lines == lines[..count - lost] + lines[count..]
  expect seen.size - read_lines.size == Int(lost > 0 and not is_stale)
}

test "a handle that has died is replaced, and the same file is read on from where it was" {
  var log = follow(line_for(1))
  _ = log.news()
  _ = Disk.close(log.file.handle)
  append(line_for(2))
  expect log.news() == "2"
}

test "a log that's rewritten is read from the top, even if it has grown" {
  var log = follow(line_for(1) + line_for(2))
  _ = log.news()
  io.open_to_write("night.log").resize(0)
  frames = each("7", "7 8", "7 8 9")
  for frame in frames.words() { append(line_for(frame.to_int() else panic("it's a number"))) }
  expect log.news() == frames
}

test "a log that's missing for a while is picked up again" {
  var log = follow("")
  io.remove("night.log")
  expect log.news() fails io.Error { reason: :missing, .. }
  append(line_for(1))
  expect log.news() == "1"
}

test "a folder isn't a log" {
  io.make_folders("logs")
  expect Follower.open("logs") fails io.Error { reason: :not_file, .. }
}
