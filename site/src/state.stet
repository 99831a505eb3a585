// The day that's being played, and how fast its clock runs.
import router
import ./rules/dispatch { Reason }
import ./rules/ground { Layout }
import ./rules/site { Path, Unit }
import ./sim/clock { minutes, ticks_per_minute }
import ./sim/festival { Festival }
import ./sim/forecast { Forecast }

pub table Speed | minutes_a_second: Int {
  slow          | 1
  brisk         | 4
  fast          | 12
}

pub type DialogKind = emergency | help | new_day | plan | report

pub const skip_minutes = 15

pub var festival = Festival(:showers, 1)
pub var is_running = false
pub var speed = Speed.slow
pub var pauses_for_flags = true

// The clock waits while a dialog is open, so that what the dialog says stays true.
pub var open_dialog: DialogKind? = none

// How far the clock has got toward the next tick, so that things can be drawn between ticks.
pub var part_tick = 0.0

// The trip that's drawn on the map, if one has been picked in the review.
pub var traced_id: Int? = none

pub fn toggle_trace(id: Int) {
  @traced_id = if @traced_id == id { none } else { id }
}

pub fn toggle_running() { @is_running = not @is_running and not @festival.is_over() }

pub fn set_speed(chosen: Speed) { @speed = chosen }

pub fn set_pauses_for_flags(is_on: Bool) { @pauses_for_flags = is_on }

pub fn skip_ahead() {
  if not @festival.is_over() { advance(minutes(skip_minutes)) }
}

pub fn show_dialog(kind: DialogKind) { @open_dialog = kind }

pub fn close_dialog() { @open_dialog = none }

pub fn start_day(forecast: Forecast, has_new_crowd: Bool) {
  was_cleaning = @festival.cleans_after_pumping
  @festival = Festival(forecast, if has_new_crowd { @festival.seed + 1 } else { @festival.seed })
  set_cleans_after_pumping(was_cleaning)
  (@is_running, @part_tick) = (false, 0.0)
  @traced_id = none
  close_dialog()
}

pub fn send_truck(unit: Unit, reason: Reason) -> Bool { @festival.send_truck(unit, reason) }

pub fn unload_truck() { @festival.unload_truck() }

pub fn set_cleans_after_pumping(is_on: Bool) { @festival.set_cleans_after_pumping(is_on) }

pub fn lay_mats(paths: [Path]) { @festival.lay_mats(paths) }

pub fn lift_mats(path: Path) {
  flags_before = @festival.diary.flags_raised
  @festival.lift_mats(path)
  if pauses_since(flags_before) { @is_running = false }
}

pub fn move_mats(layout: Layout) {
  flags_before = @festival.diary.flags_raised
  @festival.move_mats(layout)
  if pauses_since(flags_before) { @is_running = false }
  close_dialog()
}

// Whether the clock should stop for a flag that has gone up since there had been this many.
fn pauses_since(flags_before: Int) -> Bool {
  @pauses_for_flags and @festival.diary.flags_raised > flags_before
}

// Runs these ticks, unless the day ends or a new flag stops the clock first.
fn advance(ticks: Int) {
  for _ in 0..ticks {
    flags_before = @festival.diary.flags_raised
    @festival.tick()
    if @festival.is_over() { show_dialog(:report) }
    if @festival.is_over() or pauses_since(flags_before) {
      @is_running = false
      return
    }
  }
}

// Nothing is saved, so leaving the page ends the day.
task guard_the_day {
  run while @festival.is_under_way()

  await router.ask_before_leaving("Leave, and end the day that you're playing?")
}

task keep_time {
  run while @is_running and @open_dialog is none

  var last_frame = await Window.next_frame()
  loop {
    now = await Window.next_frame()

    // A hidden tab gets no frames, so a long gap counts as a short one.
    seconds = min(now - last_frame, 250.0) / 1000.0
    last_frame = now
    ticks = @part_tick + seconds * F64(@speed.minutes_a_second * ticks_per_minute)
    @part_tick = ticks - ticks.floor()
    if ticks >= 1.0 { advance(ticks.floor().to_int_clamped(1, 100)) }
  }
}
