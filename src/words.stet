// Times and sizes, in the few characters that a crowded screen has for them.
import zone { Zone }

const day = 24h

pub fn duration(length: Duration) -> Text {
  seconds = length.seconds()
  if length < 1m { return "{seconds}s" }
  if length < 1h { return "{seconds / 60}m" }
  if length < day * 2 {
    return "{seconds / 3600}h {(seconds / 60 % 60).zero_pad(2)}m"
  }

  "{length / day} days"
}

pub fn size(bytes: Size) -> Text {
  if bytes < 1000 { return "{bytes} B" }
  if bytes < 1_000_000 { return "{bytes / 1000} kB" }
  "{bytes / 1_000_000}.{bytes / 100_000 % 10} MB"
}

// A time on the local clock. It has its day too, if it might be taken for one of tonight's.
pub fn clock(time: Moment, now: Moment, local: Zone) -> Text {
  distance = (time - now).abs()
  if distance < 18h { return local.format("%H:%M", time) }
  if distance < day * 6 { return local.format("%a %H:%M", time) }
  if time > now { "{distance / day} days" } else { "long ago" }
}
