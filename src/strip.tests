fn drawn(states: [State], columns: Int) -> Text {
  var session = ui.Session.new((columns, 1))
  frames = states.map(state => Outlook { state })
  screen = session.render((edit provider) => with ui.View = edit provider { show(frames) })
  screen.text().trim()
}

test "a strip has a cell for each frame if they fit" { expect drawn(State.all, 20) == "■□◆·×?H" }

test "one bad frame among a thousand still shows, in its place" {
  var states = List.filled(1000, State.complete)
  states[0] = :suspect
  states[500] = :hung
  states[999] = :waiting
  expect drawn(states, 10) == "?■■■■H■■■□"
  expect drawn(states, 1) == "H"
}

test "every cell shows some frame" {
  width = each(1..=12)
  expect drawn(List.filled(12, State.late), width) == "×".repeat(width)
}
