// These press r in the real main. They type as they go, which takes a whole simulated machine.
import json
import server/scenarios { HostProcess, read_file, start_command, write_file }
import ./entry { Attempt, Done, Entry, Plan }
import ./helpers/samples { attempt_of, done_of, minute, plan_of, spoiled_shot, stuck_shot }
import ./helpers/screen { text_on_terminal }
import ./main

const spoiled_lines = "a v1 fx 10-13,20\na v1 beauty 5\n"

// Adds to the log, with the samples' minute 0 moved to now.
fn log_now(entries: [Entry]) {
  shift = Clock.now() - minute(0)
  moved = entries.map(entry => match entry {
    :shot(plan) => Entry.shot(Plan { ..plan, at: plan.at + shift })
    :start(attempt) => :start(Attempt { ..attempt, at: attempt.at + shift })
    :failed(attempt) => :failed(Attempt { ..attempt, at: attempt.at + shift })
    :done(done) => :done(Done { ..done, at: done.at + shift })
  })

  lines = moved.map(entry => json.encode(entry) + "\n").join("")
  before = read_file("night.log") else ""
  write_file("night.log", "{before}{lines}")
}

fn start_on(entries: [Entry], arguments: Str = "night.log") -> HostProcess {
  log_now(entries)
  program = start_command(arguments, has_terminal: true)
  scenarios.wait(500ms)
  program
}

// Returns the screen, at 80 columns by 24 rows, this long after the keys.
fn press(program: HostProcess, keys: Str, delay: Duration = 200ms) -> Text {
  program.type_text(keys)
  scenarios.wait(delay)
  text_on_terminal(program.terminal_output().bytes)
}

test "r writes the redo list from any page, and says so until the next key" with scenarios {
  (page, next_key) = (each("", "\r", "a", "m", "t"), each("x", "\x1b[B", "\x1b"))
  scenarios.run(main.main, autostart: false, () => {
    program = start_on(spoiled_shot())
    _ = press(program, page)
    expect read_file("redo.txt") is none
    expect press(program, "r", 10s).contains("Wrote 6 renders to redo.txt")
    expect read_file("redo.txt") == spoiled_lines
    expect press(program, "\x0c").contains("Wrote 6 renders to redo.txt")
    expect not press(program, next_key).contains("Wrote")
  })
}

test "the key after r still does its job, and the alerts page mentions r" with scenarios {
  scenarios.run(main.main, autostart: false, () => {
    screen = press(start_on(spoiled_shot()), "ra")
    expect screen.contains("Enter open  r write redo list  Esc back  +/- review  q quit")
  })
}

test "no other key writes a file" with scenarios {
  scenarios.run(main.main, autostart: false, () => {
    program = start_on(spoiled_shot() + stuck_shot())
    _ = press(program, "wR\x12\r[]n+-amtfbsc <>\tq")
    expect program.wait_for_exit(1s) == 0 and read_file("redo.txt") is none
  })
}

test "the new list replaces the old one, even if it's empty" with scenarios {
  scenarios.run(main.main, autostart: false, () => {
    program = start_on(stuck_shot())
    expect press(program, "r").contains("Wrote 2 renders to redo.txt")
    expect read_file("redo.txt") == "b v1 beauty 2-3\n"
    for (frame, count, list) in [(2, "1 render", "b v1 beauty 3\n"), (3, "0 renders", "")] {
      log_now([:start(attempt_of("b", frame, "spare{frame}"))])
      scenarios.wait(2s)
      expect press(program, "r").contains("Wrote {count} to redo.txt")
      expect read_file("redo.txt") == list
    }
  })
}

test "the list is in the real queue's order, whatever the screen's is" with scenarios {
  // b is the worse shot, so w moves it only if a has the higher priority.
  (keys, priority) = (each("", "w", "t\x1b[Bf"), each(i32(0), 2))
  a = Entry.shot(Plan { ..plan_of("a", 24, layers: ["fx", "beauty"]), priority })
  b = "b v1 beauty 2-3\n"
  scenarios.run(main.main, autostart: false, () => {
    screen = press(start_on(spoiled_shot() + stuck_shot() + [a]), keys + "r")
    expect screen.contains("Wrote 8 renders") and screen.contains("1 change") == keys.has('f')
    expect read_file("redo.txt")
      == if priority == 0 { b + spoiled_lines } else { spoiled_lines + b }
  })
}

test "in a replay, the list goes by the moment on the screen" with scenarios {
  entries: List<Entry> = [
    :shot(plan_of("b", 3)),
    :done(done_of("b", 1)),
    :start(attempt_of("b", 2)),
    :done(done_of("b", 2, at: minute(100))),
    :done(done_of("b", 3, bytes: 0, at: minute(100))),
  ]
  scenarios.run(main.main, autostart: false, () => {
    program = start_on(entries, "night.log --replay")
    for list in ["", "b v1 beauty 2\n", "b v1 beauty 3\n"] {
      expect press(program, "r", 12s).contains("Wrote") and read_file("redo.txt") == list
    }
  })
}

test "--redo names the file, and the program goes on if it can't be written" with scenarios {
  scenarios.run(main.main, autostart: false, () => {
    program = start_on(spoiled_shot(), "night.log --redo out/list.txt")
    expect press(program, "r").contains("Can't write out/list.txt: no such file or folder")
    log_now([:shot(plan_of("calm", 2))])
    expect press(program, "", 2s).contains("calm v1")

    write_file("out/other.txt", "")
    screen = press(program, "r")
    expect screen.contains("Wrote 6 renders to out/list.txt") and not screen.contains("Can't")
    expect read_file("out/list.txt") == spoiled_lines and read_file("redo.txt") is none
  })
}

test "a long path doesn't hide the reason" with scenarios {
  scenarios.run(main.main, autostart: false, () => {
    program = start_on([], "--demo --redo {"far/".repeat(16)}list.txt")
    expect press(program, "r").words().list().join(" ").contains("list.txt: no such file or folder")
  })
}

test "r leaves the log alone, live or in a replay" with scenarios {
  mode = each("", " --replay")
  scenarios.run(main.main, autostart: false, () => {
    program = start_on(spoiled_shot(), "night.log --redo night.log{mode}")
    before = read_file("night.log")
    expect press(program, "r").contains("Can't write night.log: it's the log")
    expect read_file("night.log") == before
  })
}
