import file_details
import system { FakeDisk }
import ./helpers/nights { forecast_after }
import ./helpers/samples { minute, stuck_shot }

with Fs, Disk, FileInfo, FileControl = FakeDisk.new()

test "the log is never written, by any name, even while it's missing" {
  forecast = forecast_after(stuck_shot(), review: minute(600))
  path = each<Path>("night.log", "./night.log", "old/../night.log", "link")
  io.make_folders("old")
  file_details.make_symlink("night.log", "link")
  io.save("night.log", "lines")
  file = RedoFile.new(path, "night.log")
  refusal = Notice.problem("Can't write {path.display()}: it's the log")
  expect file.write(forecast, none) == refusal and io.read_text("night.log") == "lines"
  io.remove("night.log")
  expect file.write(forecast, none) == refusal and not io.exists("night.log")
}

test "a link to the log is refused though it's made after the start" {
  forecast = forecast_after(stuck_shot(), review: minute(600))
  io.save("night.log", "lines")
  file = RedoFile.new("redo.txt", "night.log")
  file_details.make_symlink("night.log", "redo.txt")
  expect file.write(forecast, none) == :problem("Can't write redo.txt: it's the log")
}

test "the list is still written while the log is missing or out of reach" {
  forecast = forecast_after(stuck_shot(), review: minute(600))
  io.save("night.log", "lines")
  io.save("redo.txt", "old\n")
  file = RedoFile.new("redo.txt", "night.log")
  if each(false, true) { io.remove("night.log") } else { Fs.denied = ["night.log"] }
  expect file.write(forecast, none) == :done("Wrote 2 renders to redo.txt")
  expect io.read_text("redo.txt") == "b v1 beauty 2-3\n"
}

test "a full disk leaves the old list" {
  forecast = forecast_after(stuck_shot(), review: minute(600))
  io.save("redo.txt", "old\n")
  Fs.free_bytes = 0
  expect RedoFile.new("redo.txt", none).write(forecast, none)
    == :problem("Can't write redo.txt: the disk is full")
  expect io.read_text("redo.txt") == "old\n" and io.list_names(".") == ["redo.txt"]
}
