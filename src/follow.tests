import json
import system { FakeDisk }
import ./samples { done_of }

with Fs, Disk, FileInfo, FileControl = FakeDisk.new()

fn line_for(frame: Int) -> Text { json.encode(Entry.done(done_of("chase", frame))) + "\n" }

fn append(text: [u8]) {
  file = io.open_to_write("night.log")
  file.write_at(file.size(), text)
}

fn follow(text: Str) -> Follower {
  append(text)
  Follower.open("night.log")
}

// Returns the frame of each new line, or the number of one that's bad.
fn Follower.news(edit self) -> Text {
  var found = List<Text>()
  @add_news(edit found)
  found.join(" ")
}

fn Follower.add_news(edit self, edit found: List<Text>) {
  @read_new(line => found.push(match line {
    :good(:done(done)) => "{done.frame}"
    :good(_) => "other"
    :bad(bad) => "bad:{bad.number}"
  }))
}

test "each line is read once, wherever its writer pauses" (pauses: List<u8>) {
  var log = follow(""), seen = List<Text>()
  text = line_for(1) + "\r\n" + "oops\n" + line_for(2).replace("\n", "\r\n") + "\{\n" + line_for(3)
  var written = 0
  for size in pauses.map(pause => Int(pause)) + [text.size] {
    piece = text.bytes[written..].first_items(size)
    append(piece)
    written += piece.size
    seen.push(log.news())
  }

  expect seen.filter(news => not news.is_empty()).join(" ") == "1 bad:3 2 bad:5 3"
}

test "a whole last line needs no line break" {
  var log = follow(line_for(1).trim())
  expect log.news() == "1"
  expect log.news() == ""
}

test "a rotated log is read to its end, and then the new one" {
  var log = follow(line_for(1))
  _ = log.news()
  append(line_for(2) + "\{\"eve")
  io.rename("night.log", "night.log.1")
  append(line_for(3))
  expect log.news() == "2 bad:3 3"
}

test "a line isn't lost if its writer has yet to reopen a rotated log" {
  var log = follow("")
  writer = io.open_to_write("night.log")
  io.rename("night.log", "night.log.1")
  append("")
  expect log.news() == ""
  writer.add(line_for(1))
  append(line_for(2))
  expect log.news() == "1 2"
}

type Step = write_part | look | go_on_rotating

// A rotation renames the log, makes a new one, and then has the writer reopen it.
test "each line is read once, however a rotation falls between writes and looks" (
  steps: List<Step>,
) {
  var log = follow(""), writer = io.open_to_write("night.log"), seen = List<Text>()
  var stage = 0, lines = 0, unwritten = ""
  for step in steps + [:write_part, :go_on_rotating, :go_on_rotating, :go_on_rotating] {
    match step {
      :write_part => {
        lines += 1
        writer.add(unwritten + line_for(lines)[..20])
        unwritten = line_for(lines)[20..]
      }
      :look => log.add_news(edit seen) catch io.Error { reason: :missing, .. } {}
      :go_on_rotating => {
        stage += 1
        if stage == 1 { io.rename("night.log", "night.log.1") }
        if stage == 2 { append("") }
        if stage == 3 {
          writer.add(replace(edit unwritten, ""))
          writer = io.open_to_write("night.log")
        }
      }
    }
  }

  writer.add(unwritten)
  log.add_news(edit seen)
  expect seen == List.filled_by(lines, index => "{index + 1}")
}

test "a log that's rewritten is read from the top, even if it has grown" {
  var log = follow(line_for(1) + line_for(2))
  _ = log.news()
  io.open_to_write("night.log").resize(0)
  frames = each("7", "7 8", "7 8 9")
  for frame in frames.words() { append(line_for(frame.to_int() else panic("it's a number"))) }
  expect log.news() == frames
}

test "a log that's missing for a while is picked up again" {
  var log = follow("")
  io.remove("night.log")
  expect log.news() fails io.Error { reason: :missing, .. }
  append(line_for(1))
  expect log.news() == "1"
}

test "a folder isn't a log" {
  io.make_folders("logs")
  expect Follower.open("logs") fails io.Error { reason: :not_file, .. }
}
