// Runs the built program, PROGRAM, on a terminal of its own, while its log grows and is rotated.
import exec
import io
import net
import settings
import tasks
import extra/tui

// Plays the program's output on `screen`, which is a terminal emulator, until that shows `text`.
fn wait_for(terminal: net.Conn, edit screen: tui.Pane, text: Str) {
  while not screen.frame(0).text().contains(text) {
    output = tasks.limit_waits(10s, () => terminal.next()) catch _ { none }
    _ = screen.push(output else panic("it didn't show {text}, but {screen.frame(0).text()}"))
  }
}

const shot = `"at":"2027-01-08T22:00:00Z","shot":"chase","version":1`

fn plan_line() -> Text {
  `{"event":"shot",` + shot + `,"first":1,"last":3,"layers":["fx"]}` + "\n"
}

fn done_line(frame: Int) -> Text {
  result = `"layer":"fx","machine":"ada","seconds":600,"bytes":5000000`
  "\{\"event\":\"done\",{shot},\"frame\":{frame},{result}}\n"
}

fn main() {
  io.save("night.log", plan_line())
  program = settings.program("PROGRAM") else panic("PROGRAM isn't set")
  options = exec.Start {
    input: :terminal,
    output: :terminal,
    rows: 24,
    columns: 80,
    input_permit: exec.any_input(),
  }

  :started(child) = exec.start("{program} night.log", options) else panic("it didn't start")
  terminal = Exec.stream(child, :input) else panic("it has no terminal")
  var screen = tui.Pane.new(80, 24, 0)
  wait_for(terminal, edit screen, "0/3")
  io.append_lines("night.log", done_line(1))
  wait_for(terminal, edit screen, "1/3")

  io.rename("night.log", "night.log.1")
  io.save("night.log", done_line(2) + done_line(2) + done_line(3))
  wait_for(terminal, edit screen, "3/3")
  terminal.add("q".bytes)

  // Read to the end, since it can't end while the terminal's buffer is full.
  while tasks.limit_waits(10s, () => terminal.next()) is not none {}
  if not exec.wait_for_end(child) is :exited(0) { panic("it didn't end cleanly") }
}
