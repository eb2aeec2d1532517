// A table of the machines: how fast each is, on what evidence, and what it's doing.
import extra/term_ui as ui
import extra/tui { Style }
import ./app { App }
import ./explain
import ./speeds { Rating }

const columns = [
  ui.TableColumn { title: "Machine", width: :at_most(24) },
  ui.TableColumn { title: "Takes", width: :fixed(7), align: :right },
  ui.TableColumn { title: "Judged on", width: :fixed(9), align: :right },
  ui.TableColumn { title: "Now" },
]

// A machine is picked out if it takes half as long again as a typical one.
const notably_slow = speeds.typical * 3 / 2

const in_trouble = Style { color: :magenta, bold: true }

pub fn show(edit app: App) {
  names = app.farm.machines.keys().sorted()
  selected = ui.table_list("machines", columns, names.size, app.selected_machine, (row, column) => {
    name = names[row]
    rating = app.forecast.costs.speeds.rating(name)
    match column {
      0 => ui.label(name)
      1 => show_rating(rating)
      2 => ui.label(rating.shots.with_noun("shot", "shots"), align: :right)
      else => show_activity(app, name)
    }
  })

  app.selected_machine = selected
}

fn show_rating(rating: Rating) {
  if not rating.is_known() { return ui.label("unrated", Style { dim: true }, :right) }
  times = F64(rating.slowness) / F64(speeds.typical)
  style = if rating.slowness >= notably_slow {
    Style { color: :yellow, bold: true }
  } else {
    Style {}
  }

  ui.label("{times.to_fixed(1)}×", style, :right)
}

fn show_activity(app: App, name: Str) {
  machine = app.farm.machines[name]
  is_failing = machine.is_failing(app.farm.ledger)
  if app.forecast.jobs.by_machine.get(name) is some(job) {
    var text = "{job.attempt.shot} {job.attempt.frame} {job.attempt.layer} {explain.job(job)}"
    if job.is_hung { text = "hung: {text}" }
    if is_failing { text = "failing: {text}" }
    return ui.label(text, if job.is_hung or is_failing { in_trouble } else { Style {} })
  }

  last_heard = "last heard at {app.clock(machine.last_heard)}"
  if is_failing { return ui.label("failing, {last_heard}", in_trouble) }
  status = if machine.is_away(app.forecast.now) { "away" } else { "free" }
  ui.label("{status}, {last_heard}", Style { dim: true })
}
