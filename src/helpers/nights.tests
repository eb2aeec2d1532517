// Makes a farm, a forecast, an app or costs from the entries of a log. Unless a test says
// otherwise, it's 22:00 and the review is at 23:15.
import zone { Zone }
import ../app { App }
import ../costs { Costs }
import ../entry { Done, Entry }
import ../farm { Farm }
import ../forecast { Forecast }
import ../ledger { Ledger }
import ../queue { Policy }
import ./samples { minute }

pub fn farm_after(entries: [Entry]) -> Farm {
  var farm = Farm.new()
  for entry in entries { _ = farm.apply(entry) }
  farm
}

pub fn forecast_after(
  entries: [Entry],
  now: Moment = minute(0),
  review: Moment = minute(75),
  policy: Policy = :oldest_first,
) -> Forecast {
  Forecast.of(farm_after(entries), now, review, policy)
}

// The app starts at 22:00, so its review has to be within a day of that.
pub fn app_after(
  entries: [Entry],
  now: Moment = minute(0),
  review: Moment = minute(75),
  policy: Policy = :oldest_first,
) -> App {
  utc = Zone.new_utc()
  var app = App.new(utc, minute(0), utc.to_local(review).time, policy)
  for entry in entries { app.receive(:good(entry)) }
  app.advance_to(now)
  app
}

pub fn costs_after(finished: [Done]) -> Costs {
  var ledger = Ledger.new()
  for done in finished { ledger.record(done) }
  Costs.of(ledger)
}
