// These tests run the real main on a fake terminal. Time is simulated, so waiting takes no time.
import file_details
import json
import sockets { FakeSignals }
import system { FakeDisk, FakeEnv, FakeLog, FakeStdin, FakeStdout }
import tasks
import unix { FakeTerminal }
import ./entry { Done, Entry, Plan }
import ./helpers/nights { app_after }
import ./helpers/samples { done_of, minute, plan_of, shot_begun }
import ./helpers/screen { text_on_terminal }
import ./helpers/unreadable_disk { Unreadable }
import ./redo

with Env = FakeEnv { vars: Map(), arguments: ["night.log"] },
  Fs, Disk, FileInfo, FileControl = FakeDisk.new(),
  Log = FakeLog.new(),
  Signals = FakeSignals.new(),
  Stdin = FakeStdin { input: [], stays_open: true },
  Stdout, Console = FakeStdout.new(),
  Terminal = FakeTerminal.new()

fn write_log(entries: [Entry]) {
  io.save("night.log", entries.map(entry => json.encode(entry) + "\n").join(""))
}

fn screen_in(delay: Duration) -> Text {
  _ = tasks.sleep(delay)
  text_on_terminal(Stdout.out)
}

test "the screen follows the log, and says when it can't" {
  run_as_written()  // If the q were lost, the program would rightly keep running.
  plan = Entry.shot(plan_of("chase", 2))
  write_log([plan])
  Stdin.after(10s, "q")
  _ = tasks.all(
    () => { expect main() == 0 },
    () => {
      expect screen_in(500ms).contains("0/2")
      io.remove("night.log")
      expect screen_in(2s).contains("Can't read the log")
      write_log([plan, :done(done_of("chase", 1))])
      screen = screen_in(2s)
      expect screen.contains("1/2") and not screen.contains("Can't read the log")
    },
  )
  expect Terminal.mode is :normal
}

test "a log that can't be read is given up for the file that takes its name" {
  write_log([:shot(plan_of("chase", 2)), :shot(plan_of("calm", 3))])
  var log = Follower.open("night.log")
  var app = app_after([], review: minute(660))
  poll(edit app, edit log)

  file = io.stat("night.log") else panic("it was just written")
  with Disk = Unreadable { file, is_stale: each(false, true) } {
    poll(edit app, edit log)
    expect app.log_problem is not none
    write_log([:shot(plan_of("chase", 2, version: 2))])
    poll(edit app, edit log)
  }

  expect app.forecast.shots.map(shot => "{shot.plan.shot} v{shot.plan.version}")
    == ["chase v2", "calm v1"]
  expect app.log_problem is none and app.bad_lines == 0
}

// Follows a log of these entries. The simulated clock starts just after 09:00, and the review is
// five hours off.
fn follow_night(entries: [Entry]) -> (App, Follower) {
  write_log(entries)
  var log = Follower.open("night.log")
  var app =
    App.new(Zone.new_utc(), Clock.now(), TimeOfDay { hour: 14, minute: 0, second: 0, ms: 0 })
  poll(edit app, edit log)
  (app, log)
}

fn poll_for_row_and_redo(edit app: App, edit log: Follower) -> Text {
  poll(edit app, edit log)
  shot = app.forecast.shots[0]
  list = redo.lines(redo.find(app.forecast))
  "{shot.complete_frames}/{shot.frames.size} {shot.verdict.name}; {list}"
}

test "a copy over the log that stops partway undoes nothing" {
  now = Clock.now()
  first = [Entry.shot(Plan { ..plan_of("a", 3), at: now - 1h })]
    + [1, 2, 3].map(frame => Entry.done(done_of("a", frame, "m{frame}", at: now - 30m)))
  later: List<Entry> = [
    :done(done_of("a", 2, "m4", bytes: 0, at: now - 3m)),
    :shot(Plan { ..plan_of("a", 9), at: now - 2m }),
  ]
  var (app, log) = follow_night(first + later)
  expect poll_for_row_and_redo(edit app, edit log) == "3/9 check; a v1 beauty 2\n"

  io.open_to_write("night.log").resize(first.sum(entry => json.encode(entry).size + 1))
  expect poll_for_row_and_redo(edit app, edit log) == "3/9 check; a v1 beauty 2\n"

  io.append_lines("night.log", json.encode(Entry.done(done_of("a", 2, "m2", at: now))) + "\n")
  expect poll_for_row_and_redo(edit app, edit log) == "3/9 on_time; "
}

test "an identical copy of the log keeps a trial's change, and a new priority drops it" {
  b = plan_of("b", 3)
  night: List<Entry> = [
    :shot(plan_of("a", 3)),
    :shot(Plan { ..b, priority: -1 }),
    :shot(Plan { ..b, at: minute(1) }),
  ]
  var (app, log) = follow_night(night)
  app.send_in_trial("b", :front)
  write_log(night)
  poll(edit app, edit log)
  expect app.trial_state.trial.changes.get("b") == 1 and app.farm.ledger.plans["b"].priority == 0

  write_log(night + [:shot(Plan { ..b, at: minute(2), priority: 1 })])
  poll(edit app, edit log)
  expect app.trial_state.trial.changes.is_empty()
}

fn line_for(shot: Str) -> Text { json.encode(Entry.shot(plan_of(shot, 2))) + "\n" }

test "r leaves a rotated log alone while it's followed" {
  run_as_written()
  Env.arguments = ["night.log", "--redo", "night.log.1"]
  io.save("night.log", line_for("chase"))
  Stdin.after(2500ms, "r")
  Stdin.after(10s, "q")
  _ = tasks.all(
    () => { expect main() == 0 },
    () => {
      _ = tasks.sleep(each(500ms, 2200ms))
      io.rename("night.log", "night.log.1")
      write_log([])
      expect screen_in(3s).contains("Can't write night.log.1: it's the log")
      expect io.read_text("night.log.1") == line_for("chase")
      io.append_lines("night.log.1", line_for("calm"))
      expect screen_in(2s).contains("calm v1")
    },
  )
}

test "r doesn't follow a link to the log's name while the log is missing" {
  run_as_written()
  write_log([])
  Stdin.after(2500ms, "r")
  Stdin.after(10s, "q")
  _ = tasks.all(
    () => { expect main() == 0 },
    () => {
      _ = tasks.sleep(500ms)
      io.rename("night.log", "away.log")
      file_details.make_symlink("night.log", "redo.txt")
      expect screen_in(3s).contains("Can't write redo.txt: it's the log")
      expect not io.exists("night.log")
    },
  )
}

type Place = log | list | other

fn Place.path(self) -> Path {
  match self {
    :log => "night.log"
    :list => "redo.txt"
    :other => "night.log.1"
  }
}

type Shuffle = move(Place, Place) | link(Place, to: Place) | remove(Place) | make(Place, Bool)

// It does nothing if a name is missing or taken.
fn Shuffle.carry_out(self) {
  match self {
    :move(from, to) => io.rename(from.path(), to.path())
    :link(place, to) => file_details.make_symlink(to.path(), place.path())
    :remove(place) => io.remove(place.path())
    :make(place, is_empty) =>
      io.save_new(place.path(), if is_empty { "" } else { line_for("calm") })
  } catch io.Error { reason: :missing | :exists, .. } {}
}

// Where its links lead, or none if they go round in a circle.
fn Place.end(self) -> Place? {
  var place = self
  for _ in Place.all {
    target = file_details.link_target(place.path()) catch _ { return place }
    place = try Place.all.first_where(it => it.path().display().bytes == target)
  }

  none
}

fn Place.file(self) -> io.Stat? { io.stat((try @end()).path()) }

fn Place.holds(self, file: io.File) -> Bool { @file()?.is_same_file(file.stat()) == true }

test "however files are moved and linked, r spares the log and its name, and nothing else" (
  shuffles: [Shuffle; 6],
) {
  run_as_written()
  io.save("night.log", line_for("chase"))
  for count in 0..shuffles.size { Stdin.after(3s * count + 2500ms, "r") }
  Stdin.after(3s * shuffles.size + 1s, "q")
  _ = tasks.all(
    () => { expect main() == 0 },
    () => {
      var followed = io.open("night.log")
      _ = tasks.sleep(300ms)
      for shuffle in shuffles {
        shuffle.carry_out()
        if Place.log.file() is some(file) and file.size > 0 { followed = io.open("night.log") }
        before = (Place.log.file(), Place.all.map(place => place.holds(followed)))
        is_log =
          Place.list.holds(followed) or (Place.list.end() is some(end) and Place.log.end() == end)
        screen = screen_in(3s)
        expect (Place.log.file(), Place.all.map(place => place.holds(followed))) == before
        expect screen.contains("it's the log") == is_log
        expect screen.contains("Wrote") == (not is_log and Place.list.end() is not none)
      }
    },
  )
}

test "a replay runs on the log's clock, and Space pauses it" {
  run_as_written()
  Env.arguments = ["night.log", "--replay", "--review", "07:30"]
  write_log([:shot(plan_of("chase", 2)), :done(done_of("chase", 1, at: minute(20)))])
  Stdin.after(1100ms, " ")
  Stdin.after(20s, " ")
  Stdin.after(40s, "q")
  _ = tasks.all(
    () => { expect main() == 0 },
    () => {
      paused = screen_in(15s)
      expect paused.contains("07:30 review")
        and paused.contains("now 22:05")
        and paused.contains("0/2")
      ended = screen_in(15s)
      expect ended.contains("The replay has ended") and ended.contains("1/2")
    },
  )
}

const readme: [u8] = embed "../README.md"

test "README.md's first run gives the screen that it shows" {
  run_as_written()
  blocks = readme.utf8_lossy().split_text("```").map(block => "{block}")
  script = blocks.first_where(block => block.contains("cat > night.log")) else panic("it has a log")
  shown = blocks.first_where(block => block.starts_with("text")) else panic("it has a screen")
  command = script.lines().last() else panic("it ends with the command")
  io.save("night.log", script.lines().filter(line => line.starts_with("\{")).join("\n"))
  Env.arguments = command.trim_prefix("TZ=UTC out/frames ").words().map(word => "{word}")
  Stdin.after(10s, "q")
  _ = tasks.all(
    () => { expect main() == 0 },
    () => {
      screen = screen_in(9s)
      expect screen.lines().map(line => line.trim_end()).filter(line => not line.is_empty())
        == shown.lines()[1..]
    },
  )
}

test "--share describes the farm, live or in a replay" {
  run_as_written()
  (is_replay, shares) = (each(false, true), each(false, true))
  Env.arguments = ["night.log", "--review", if is_replay { "23:15" } else { "10:15" }]
  if is_replay { Env.arguments.push("--replay") }
  if shares { Env.arguments.push("--share") }

  // The simulated clock starts just after 09:00.
  now = if is_replay { minute(0) } else { Clock.now() }
  write_log((shot_begun("a", 12) + shot_begun("b", 12)).map(entry => match entry {
    :done(done) => Entry.done(Done { ..done, at: now })
    else => entry
  }))

  Stdin.after(2s, "q")
  _ = tasks.all(
    () => { expect main() == 0 },
    () => {
      expect screen_in(1s).contains("{if shares { 0 } else { 1 }} of 2 shots watchable")
    },
  )
}

test "lines that can't be read are reported, live or in a replay, and the log is left as it was" {
  run_as_written()
  is_replay = each(false, true)
  if is_replay { Env.arguments = ["night.log", "--replay"] }
  lines = [json.encode(Entry.shot(plan_of("chase", 2))), "oops", `{"event":"done"}`, `{"eve`]
  io.save("night.log", lines.join("\n"))
  Stdin.after(10s, "q")
  _ = tasks.all(
    () => { expect main() == 0 },
    () => {
      // The last line is cut short. In a live log, its writer may yet finish it.
      report = if is_replay { "Skipped 3 lines. Line 4" } else { "Skipped 2 lines. Line 3" }
      screen = screen_in(5s)
      expect screen.contains(report) and screen.contains("0/2")
    },
  )
  expect io.read_text("night.log") == lines.join("\n")
}

test "an empty log can't be replayed" {
  Env.arguments = ["night.log", "--replay"]
  write_log([])
  expect main() == 1 and Log.lines.any(line => line.contains("no entries"))
}

test "the demo needs no log" {
  run_as_written()
  Env.arguments = ["--demo"]
  Stdin.after(1s, "q")
  expect main() == 0 and Stdout.out.contains("harbor_010")
}

test "it takes either a log or the demo" {
  Env.arguments = if each(true, false) { ["--demo", "night.log"] } else { [] }
  expect main() == 2
}

test "Ctrl-C isn't a success" {
  run_as_written()
  write_log([])
  Stdin.after(1s, "\x03")
  expect main() == 130
}

test "the terminal is put back after SIGTERM" {
  run_as_written()  // If the signal were lost, the program would rightly keep running.
  write_log([])
  Signals.after(1s, :term)
  _ = main()
  expect Terminal.mode is :normal and Signals.exit_signal == :term
}

test "it says so if there's no terminal" {
  write_log([])
  Terminal.attached = false
  expect main() == 1 and Log.lines.any(line => line.contains("can't use the terminal"))
}

test "it says so if there's no log" {
  if each(false, true) { Env.arguments = ["night.log", "--replay"] }
  expect main() == 1 and Log.lines.any(line => line.contains("can't read the log"))
}
