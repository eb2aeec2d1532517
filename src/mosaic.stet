// The main page, with a row for each shot.
import unicode
import extra/term_ui as ui
import extra/tui { Style }
import ./app { App }
import ./forecast { ShotForecast }
import ./outlook { Verdict }
import ./strip

// A title may take a third of the screen, or this much if that's more.
const min_title_room = 24

// There's always room for a ~, so that the strips don't shift as those come and go.
const min_time_width = 6

pub table look(verdict: Verdict) -> (Str, Style) {
  :ready   => ("ready", Style { color: :green })
  :on_time => ("on time", Style { color: :cyan })
  :tight   => ("tight", Style { color: :yellow })
  :unknown => ("no ETA", Style {})
  :check   => ("CHECK", Style { color: :yellow, bold: true })
  :stuck   => ("STUCK", Style { color: :magenta, bold: true })
  :late    => ("LATE", Style { color: :red, bold: true })
}

// The widths that every row shares, so that the strips line up.
type Widths { title: Size, count: Size, time: Size, remark: Size }

pub fn show(edit app: App, screen_width: Size) {
  shots = app.forecast.shots
  order = app.listed_shots()
  selected = show_rows(app, "shots", shots, order, app.selected_shot, screen_width, _ => "")
  shot = shots[selected else return]
  app.selected_shot = shot.plan.shot

  if ui.is_pressed(:enter) {
    // It opens on the frame that most needs attention.
    worst = shot.frames.find_max_by(frame => Int(frame.state)) else panic("a shot has a frame")
    app.page = :shot(shot.plan.shot, shot.plan.first + worst)
  }

  if ui.is_pressed(:char('w')) { app.toggle_order() }
}

// Lists the shots in this order, each with any remark after its verdict. Returns the position in
// `shots` of the one that's selected after any key.
pub fn show_rows(
  app: App,
  list_name: Str,
  shots: [ShotForecast],
  order: [Int],
  selected: Text?,
  screen_width: Size,
  remark: fn(ShotForecast) -> Text,
) -> Int? {
  if shots.is_empty() {
    ui.text("No shots yet. They'll appear as the log announces them.")
    ui.spacer()
    return none
  }

  widths = Widths {
    title: min(widest(shots, shot => title(shot)), max(screen_width / 3, min_title_room)),
    count: widest(shots, shot => "{shot.frames.size}/{shot.frames.size}"),
    time: max(widest(shots, shot => ready_time(app, shot)), min_time_width),
    remark: widest(shots, remark),
  }

  before = order.find_where(index => selected == shots[index].plan.shot) else 0
  after = ui.list(list_name, order.size, before, row => {
    shot = shots[order[row]]
    show_row(app, shot, remark(shot), widths, is_selected: row == before)
  })

  order[after]
}

fn widest(shots: [ShotForecast], text: fn(ShotForecast) -> Text) -> Size {
  shots.map(shot => tui.display_width(text(shot))).max() else 0
}

pub fn title(shot: ShotForecast) -> Text { "{shot.plan.shot} v{shot.plan.version}" }

pub fn ready_time(app: App, shot: ShotForecast) -> Text {
  time = shot.ready_at else return "--:--"
  if shot.is_rough { "~{app.clock(time)}" } else { app.clock(time) }
}

// Shots' names tend to differ at the end, and the version is there too.
fn end_of(text: Str, width: Size) -> Text {
  // Control characters take columns on the screen that `truncate_start` doesn't count.
  for room in reverse 1..=width {
    end = unicode.truncate_start(text, room)
    if tui.display_width(end) <= width { return end }
  }

  ""
}

fn show_row(app: App, shot: ShotForecast, remark: Str, widths: Widths, is_selected: Bool) {
  (verdict, style) = look(shot.verdict)
  name = end_of(title(shot), widths.title)
  ui.row(gap: 1, () => {
    ui.label(name, Style { reverse: is_selected }, width: :fixed(widths.title))
    strip.show(shot.frames)
    ui.label(
      "{shot.complete_frames}/{shot.frames.size}",
      align: :right,
      width: :fixed(widths.count),
    )
    ui.label(ready_time(app, shot), align: :right, width: :fixed(widths.time))
    ui.label(verdict, style, width: :fixed(7))
    if widths.remark > 0 { ui.label(remark, width: :fixed(widths.remark)) }
  })
}
