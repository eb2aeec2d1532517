// The made-up night knows the truth, so these tests hold the whole forecast up against it.
import ./forecast { Forecast }
import ./helpers/nights { forecast_after }
import ./helpers/samples { minute }

// The forecast at that minute, from what had been logged by then.
fn forecast_so_far(count: Int, log: [Entry]) -> Forecast {
  now = minute(count)
  forecast_after(log.filter(entry => entry.time() <= now), now, review: minute(0) + night_length)
}

fn true_finish(log: [Entry], shot: Str) -> Moment {
  last = log.last_where(entry => entry is :done(done) and done.shot == shot)
  last?.time() else panic("every shot is rendered")
}

test "each machine's speed is found to within a tenth" {
  forecast = forecast_so_far(360, night(minute(0), each(u64(1), 2, 3), is_troubled: false))
  expect forecast.jobs.by_machine.size == machine_count
  for name, _ in forecast.jobs.by_machine {
    found = F64(forecast.costs.speeds.rating(name).slowness) / 1000.0
    expect 0.9 < found / true_slowness(name) < 1.1
  }
}

test "a shot that's three quarters done is forecast to within twenty minutes" {
  log = night(minute(0), each(u64(1), 2), is_troubled: false)
  var judged = 0
  for count in 120..600 by 10 {
    for shot in forecast_so_far(count, log).shots {
      if shot.verdict is :ready or shot.complete_frames * 4 < shot.frames.size * 3 { continue }
      expect shot.ready_at is some(time) and (time - true_finish(log, shot.plan.shot)).abs() < 20m
      judged += 1
    }
  }

  expect judged >= 10
}

// A shot that hasn't begun may be heavier than any so far, so a tight one can go either way.
test "once the revision is in, shots that are on time make it, and those that are late don't" {
  log = night(minute(0), each(u64(1), 2, 3))
  for count in 240..=660 by 30 {
    forecast = forecast_so_far(count, log)
    for shot in forecast.shots {
      makes_it = true_finish(log, shot.plan.shot) <= forecast.review
      if shot.verdict is :ready | :on_time { expect makes_it }
      if shot.verdict is :late { expect not makes_it }
    }
  }

  expect forecast_so_far(540, log).shots.any(shot => shot.verdict is :late)
}

test "the hung machine and the spoiled renders are found, and nothing else is" {
  is_troubled = each(true, false)
  forecast = forecast_so_far(200, night(minute(0), 1, is_troubled))
  hung = forecast.jobs.by_machine.filter_map((name, job) => if job.is_hung { name } else { none })
  suspect = forecast.shots.sum(shot => {
    shot.layers.sum(layer => layer.count(render => render.state is :suspect))
  })

  expect hung.join(" ") == if is_troubled { hanging_machine } else { "" }
  expect suspect == if is_troubled { spoiled_renders } else { 0 }
}

test "in the end every frame is complete, and counted once" {
  for shot in forecast_so_far(2000, night(minute(0))).shots {
    expect shot.verdict is :ready and shot.complete_frames == Shot.from_name(shot.plan.shot)?.frames
  }
}
