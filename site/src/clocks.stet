// The two clocks that turn the screen's frames into ticks, one for the court and one for the scale.
import ./performance
import ./performer
import ./recital
import ./script
import ./stage
import ./visibility

// A computer that stalls or sleeps gives no frames, so a long gap counts as a short one.
const longest_frame_ms = 250.0

// Once the court has settled and the script has ended, ticks would change nothing.
live does_court_need_ticks =
  not stage.is_standing_still and (script.is_playing or not stage.court.is_settled())

task keep_court_time {
  run while visibility.is_tab_visible and @does_court_need_ticks

  await keep_pace(() => performer.tick())
}

// The scale has a clock of its own, so that the court's starts and stops just as in a silence.
task keep_recital_time {
  run while visibility.is_tab_visible and recital.is_playing

  await keep_pace(() => recital.tick())
}

fn keep_pace(on_tick: fn()) {
  var last_frame = await Window.next_frame(), owed_ms = 0.0
  loop {
    now = await Window.next_frame()
    owed_ms += min(now - last_frame, longest_frame_ms)
    last_frame = now
    while owed_ms >= F64(performance.tick_ms) {
      owed_ms -= F64(performance.tick_ms)
      on_tick()
    }
  }
}
