// One shot up close: what its frames cost, its layers, and all that's known of one frame.
import extra/term_ui as ui
import extra/tui { Frame, Run, Style }
import ./app { App }
import ./explain
import ./forecast { ShotForecast }
import ./ledger { track_of }
import ./mosaic
import ./outlook { Outlook }
import ./strip
import ./words

const label_width = 10
const chart_height = 5
const bar_tops = [" ", "▁", "▂", "▃", "▄", "▅", "▆", "▇", "█"]

// Returns the frame that the cursor is on after any key.
pub fn show(app: App, shot: ShotForecast, frame: Int) -> Int {
  // A new plan may have left the cursor's frame out.
  cursor = (frame - shot.plan.first).clamp(0, shot.frames.size - 1)
  show_heading(app, shot)

  dearest = shot.frames.filter_map(outlook => outlook.cost).max() else 0s
  ui.row(gap: 1, () => {
    ui.text("{words.duration(dearest)}\na frame", Style { dim: true }, width: :fixed(label_width))
    ui.canvas(height: :fixed(chart_height), (edit canvas) => {
      draw_costs(edit canvas, shot.frames, dearest)
    })
  })

  show_strip("all", shot.frames, cursor)
  ui.row(gap: 1, () => {
    ui.label("", width: :fixed(label_width))
    ui.canvas(height: :fixed(1), (edit canvas) => draw_pointer(edit canvas, shot, cursor))
  })

  ui.scroll_list("layers", shot.layers.size, index => {
    layer = shot.plan.layers[index]
    show_strip(layer, shot.layers[index], cursor)
    track = track_of(shot.plan, layer)
    story = explain.render(app, track, shot.plan.first + cursor, shot.layers[index][cursor])
    ui.column(padding: (2, 0), () => ui.text(story))
  })

  shot.plan.first + moved(cursor, shot.frames)
}

fn show_heading(app: App, shot: ShotForecast) {
  (verdict, style) = mosaic.look(shot.verdict)
  progress = "{shot.complete_frames} of {shot.frames.size.with_noun("frame", "frames")}"
  ui.styled_text(
    [
      Run { text: mosaic.title(shot), style: Style { bold: true } },
      Run { text: " · {progress} · {mosaic.ready_time(app, shot)} · " },
      Run { text: verdict, style },
    ],
    wraps: false,
  )
}

fn show_strip(title: Str, frames: [Outlook], cursor: Size) {
  ui.row(gap: 1, () => {
    ui.label(title, Style { bold: true }, width: :fixed(label_width))
    strip.show(frames, cursor)
  })
}

// Each bar stands over its cell in the strips, in that cell's color, and shows its dearest frame.
fn draw_costs(edit canvas: Frame, frames: [Outlook], dearest: Duration) {
  if canvas.columns == 0 or dearest == 0s { return }

  states = strip.cell_states(frames, canvas.columns)
  var eighths = List.filled(states.size, 0)
  for index, frame in frames {
    cost = frame.cost else continue
    edit height = eighths[strip.column_of(index, frames.size, canvas.columns)]
    height = max(height, max(cost * (canvas.rows * 8) / dearest, 1))
  }

  for column, height in eighths {
    (_, cell) = strip.look(states[column])
    color = if cell.background is :usual { cell.color } else { cell.background }
    style = Style { color, dim: states[column] is :waiting }
    for level in 0..canvas.rows {
      canvas.put(column, canvas.rows - 1 - level, bar_tops[(height - level * 8).clamp(0, 8)], style)
    }
  }
}

fn draw_pointer(edit canvas: Frame, shot: ShotForecast, cursor: Size) {
  column = strip.column_of(cursor, shot.frames.size, canvas.columns)
  name = "frame {shot.plan.first + cursor}"
  fits_after = column + 2 + name.size <= canvas.columns
  canvas.put(column, 0, "▲", Style { bold: true })
  canvas.put(if fits_after { column + 2 } else { column - 1 - name.size }, 0, name, Style {})
}

fn moved(cursor: Size, frames: [Outlook]) -> Int {
  last = frames.size - 1
  if ui.is_pressed(:left) { return max(cursor - 1, 0) }
  if ui.is_pressed(:right) { return min(cursor + 1, last) }
  if ui.is_pressed(:char('[')) { return max(cursor - 10, 0) }
  if ui.is_pressed(:char(']')) { return min(cursor + 10, last) }
  if ui.is_pressed(:char('n')) { return next_bad_frame(cursor, frames) }
  cursor
}

// Goes round to the start, and stays put if no other frame is hung or suspect.
fn next_bad_frame(cursor: Size, frames: [Outlook]) -> Int {
  for step in 1..frames.size {
    index = (cursor + step) % frames.size
    if frames[index].state is :hung | :suspect { return index }
  }

  cursor
}
