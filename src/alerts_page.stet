// The list of alerts, and the first few of them below the mosaic.
import extra/term_ui as ui
import extra/tui { Run, Style }
import ./alerts { Alert, Kind }
import ./app { App }

const summary_rows = 4

table color(kind: Kind) -> tui.Color {
  :hung or :failing      => :magenta
  :suspect or :unplanned => :yellow
  :late                  => :red
}

pub fn show(edit app: App) {
  found = alerts.find(app)
  if found.is_empty() {
    ui.label("Nothing needs attention.")
    return ui.spacer()
  }

  app.selected_alert = ui.list("alerts", found.size, app.selected_alert, index => {
    ui.styled_text(runs(found[index]))
  })

  alert = found[app.selected_alert]
  if ui.is_pressed(:enter) and alert.frame is some(frame) and app.shot(alert.subject) is not none {
    app.selected_shot = alert.subject
    app.page = :shot(alert.subject, frame)
  }
}

pub fn show_summary(app: App) {
  found = alerts.find(app)
  if found.is_empty() { return }

  ui.separator()
  shown = if found.size <= summary_rows { found.size } else { summary_rows - 1 }
  for alert in found[..shown] { ui.styled_text(runs(alert), wraps: false) }
  if shown < found.size {
    ui.label("and {found.size - shown} more (a)", Style { dim: true })
  }
}

fn runs(alert: Alert) -> List<Run> {
  style = Style { color: color(alert.kind), bold: true }
  [Run { text: "{alert.kind.name} ", style }, Run { text: "{alert.subject} {alert.text}" }]
}
