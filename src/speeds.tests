import random { Rng }
import ./helpers/samples { minute }

// Each letter of `machines` renders one frame, in as many minutes as the digit below it. A space is
// a frame that's not finished.
fn series(shot: Str, machines: Str, minutes: Str) -> Series {
  var renders = List<Render>()
  for frame, letter in machines.bytes {
    if letter == ' ' { continue }
    took = 1m * Int(minutes[frame] - '0')
    renders.push(Render { frame, at: minute(0), machine: "{Char(letter)}", took, bytes: 1 })
  }

  Series { shot, renders }
}

fn slowness_of(machines: Str, all_series: [Series]) -> List<Int> {
  speeds = Speeds.of(all_series)
  machines.char_list().map(letter => Int(speeds.rating("{letter}").slowness))
}

test "a slow stretch isn't blamed on its machine, even if it shows in every layer" {
  stretch = series("blast", "abacccccccccaba", "222888888888222")
  expect slowness_of("abc", [stretch, stretch, stretch]) == [1000, 1000, 1000]
}

test "a machine that keeps up in another shot is cleared" {
  stretch = series("blast", "abacccccccccaba", "222888888888222")
  expect slowness_of("abc", [stretch, series("calm", "abcabc", "333333")]) == [1000, 1000, 1000]
}

test "a machine that's slow in two shots is blamed for the lesser of the two" {
  stretch = series("blast", "abacccccccccaba", "222888888888222")
  expect slowness_of("abc", [stretch, series("calm", "abcabc", "336336")]) == [1000, 1000, 2000]
}

test "machines that keep pace with all their neighbors aren't blamed for odd frames elsewhere" {
  night = [
    series("one", "afaf", "2222"),
    series("blast", "cdbdbcd", "4787321"),
    series("two", "aacacaaaacca", "222222222222"),
    series("three", "czcczdzdcc", "2822828222"),
    series("four", "dcddd", "22222"),
    series("five", "ffaaaffa", "22222222"),
  ]
  expect slowness_of("af", night) == [1000, 1000]
}

test "speeds are found whichever machines are neighbors" {
  one = series("one", "abcdeabcde", "1222612226")
  two = series("two", "edcbaedcba", "6222162221")
  expect slowness_of("abcde", [one, two]) == [500, 1000, 1000, 1000, 3000]
}

test "slow machines that work side by side don't vouch for each other" {
  one = series("one", "abcdefgabcdefg", "22224442222444")
  expect slowness_of("abcdefg", [one, Series { ..one, shot: "two" }])
    == [1000, 1000, 1000, 1000, 2000, 2000, 2000]
}

test "of two machines, the faster is typical" {
  (machines, minutes) = each(("abab", "2424"), ("baba", "4242"))
  found = slowness_of("ab", [series("one", machines, minutes), series("two", machines, minutes)])
  expect found == [1000, 2000]
}

test "far frames, and frames that took no time, compare nothing" {
  (machines, minutes) = each(("a    b", "1    9"), ("ab", "09"), ("", ""))
  speeds = Speeds.of([series("one", machines, minutes), series("two", machines, minutes)])
  expect speeds.rating("b") == Rating {}
}

test "a render's cost is corrected for its machine" {
  one = series("one", "abab", "2626")
  speeds = Speeds.of([one, Series { ..one, shot: "two" }])
  expect speeds.cost(one.renders[1]) == 2m and speeds.rating("b").time_for(5m) == 15m
}

type Letter = a | b | c

test "nothing in one shot can get a machine blamed" (frames: List<(Letter, u16)>) {
  var wild = Series { shot: "wild", renders: [] }
  for frame, (letter, minutes) in frames {
    took = 1m * minutes
    wild.renders.push(Render { frame, at: minute(0), machine: letter.name, took, bytes: 1 })
  }

  expect slowness_of("abc", [wild, wild]) == [1000, 1000, 1000]
  expect slowness_of("abc", [wild, series("calm", "abcabca", "3333333")]) == [1000, 1000, 1000]
}

// A farm of up to four generations of machines, as each one's time for a frame.
fn draw_farm(edit rng: Rng) -> List<Duration> {
  var times = List<Duration>()
  for _ in 0..1 + rng.below(4) {
    time = 5m * (1 + rng.below(4))
    times.grow_by(1 + rng.below(10), time)
  }

  times
}

// Gives each frame to the first machine that's free. Its time varies by up to `spread` thousandths.
fn work_through(shots: Int, times: [Duration], spread: Int, edit rng: Rng) -> List<Series> {
  var free_at = List.filled(times.size, minute(0)), night = List<Series>()
  for shot in 0..shots {
    var renders = List<Render>()
    for frame in 0..100 {
      node = free_at.find_min_by(time => time) else panic("a farm has a machine")
      took = times[node] * (1000 - spread + rng.below(2 * spread + 1)) / 1000
      free_at[node] += took
      renders.push(Render { frame, at: free_at[node], machine: "node{node}", took, bytes: 1 })
    }

    night.push(Series { shot: "shot{shot}", renders })
  }

  night
}

test "on any farm, a frame costs about the same whichever machine rendered it" (seed: u64) {
  var rng = random.new(seed)
  times = draw_farm(edit rng)
  speeds = Speeds.of(work_through(12, times, spread: [0, 20, 100][rng.below(3)], edit rng))
  var costs = List<Duration>()
  for node, time in times {
    costs.push(time * typical / speeds.rating("node{node}").slowness)
  }

  costs.sort()
  expect costs[costs.size - 1] * 4 < costs[0] * 5
}

// Each shot has a small crew, so that little stands against the first, whose times may be anything.
// In the others, z is slow and the rest are alike.
fn draw_wild_night(edit rng: Rng) -> List<Series> {
  var night = List<Series>()
  for shot in 0..2 + rng.below(8) {
    crew = List.filled_by(2 + rng.below(3), _ => Char("abcdefgz"[rng.below(8)]))
    var machines = "", minutes = ""
    for _ in 0..2 + rng.below(10) {
      machine = crew[rng.below(crew.size)]
      machines.push_char(machine)
      minutes.add_int(if shot == 0 { 1 + rng.below(9) } else if machine == 'z' { 8 } else { 2 })
    }

    night.push(series("shot{shot}", machines, minutes))
  }

  rng.shuffle(edit night)
  night
}

// A slip may show on just one night in several thousand.
test "one wild shot gets no typical machine blamed, whichever machines meet" {
  set_time_limit(120s)
  var rng = random.new(1)
  for _ in 0..30_000 {
    expect slowness_of("abcdefg", draw_wild_night(edit rng)).all(slowness => slowness <= typical)
  }
}
