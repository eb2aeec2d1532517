// Draws a run of frames as a strip of cells.
import extra/term_ui as ui
import extra/tui { Run, Style }
import ./outlook { Outlook, State }

// Each state has its own shape, so the mosaic can be read without color.
pub table look(state: State) -> (Str, Style) {
  :complete  => ("■", Style { color: :green })
  :rendering => ("◆", Style { color: :cyan, bold: true })
  :waiting   => ("□", Style { color: :cyan })
  :unknown   => ("·", Style {})
  :late      => ("×", Style { color: :red })
  :suspect   => ("?", Style { color: :black, background: :yellow })
  :hung      => ("H", Style { color: :white, background: :magenta, bold: true })
}

table legend_title(state: State) -> Str {
  :waiting => "in time"
  :unknown => "no ETA"
  else     => state.name
}

// The cell that shows the frame at this index, in a strip that's `width` cells wide at most.
pub fn column_of(index: Size, frame_count: Size, width: Size) -> Int {
  require index < frame_count
  claim if frame_count <= width { result == index }
  claim if width > 0 { 0 <= result < min(width, frame_count) }

  index * min(width, frame_count) / frame_count
}

// Returns a state for each frame, or if they don't fit, the worst of each group of neighbors.
pub fn cell_states(frames: [Outlook], width: Size) -> List<State> {
  require width > 0
  claim result.size == min(width, frames.size)

  // However narrow the screen is, no frame looks better than it is.
  claim every index, frame in frames {
    Int(frame.state) <= Int(result[column_of(index, frames.size, width)])
  }

  // That holds whatever order the states are listed in.
  claim every index, frame in frames {
    cell = result[column_of(index, frames.size, width)]
    match frame.state {
      :hung | :suspect => cell is :hung | :suspect
      :late => cell is :late | :hung | :suspect
      :waiting | :rendering | :unknown => cell is not :complete
      :complete => true
    }
  }

  var states = List.filled(min(width, frames.size), State.complete)
  for index, frame in frames {
    edit cell = states[column_of(index, frames.size, width)]
    if Int(frame.state) > Int(cell) { cell = frame.state }
  }

  states
}

// `cursor` is the index of a frame whose cell is underlined.
pub fn show(frames: [Outlook], cursor: Size? = none) {
  ui.canvas(height: :fixed(1), (edit canvas) => {
    if canvas.columns == 0 { return }
    marked = cursor.map(index => column_of(index, frames.size, canvas.columns))
    for column, state in cell_states(frames, canvas.columns) {
      (glyph, style) = look(state)
      canvas.put(column, 0, glyph, Style { ..style, underline: marked == column })
    }
  })
}

pub fn show_legend() {
  var runs = List<Run>()
  for state in State.all {
    (glyph, style) = look(state)
    runs.push(Run { text: glyph, style })
    runs.push(Run { text: " {legend_title(state)}  ", style: Style { dim: true } })
  }

  ui.styled_text(runs, wraps: false)
}
