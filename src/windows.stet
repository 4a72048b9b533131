// Cuts time into fixed windows, and decides which one to watch next.

pub type Span = Duration where it > 0s, "must be more than zero"

// Covers `start` up to but not including `end`. Its readings can arrive until `deadline`.
pub data Window { start: Moment, end: Moment, deadline: Moment }

// Windows are counted from the start of 1970, so every run agrees on where they begin.
pub data Schedule { length: Span, grace: Span }

// Arithmetic on a Moment is clamped, 18,000 years from 1970. This keeps well clear of that.
spec fn Schedule.is_in_range(self, moment: Moment) -> Bool {
  spec years = 365 * 24 * 3600 * 1_000_000
  -10_000 * years <= moment.micros() <= 10_000 * years
    and @length.micros() <= 1000 * years
    and @grace.micros() <= 1000 * years
}

pub fn Schedule.window_at(self, moment: Moment) -> Window {
  claim if @is_in_range(moment) {
    result.start <= moment < result.end
      and result.start.micros().floor_mod(@length.micros()) == 0
      and result.end - result.start == @length
      and result.deadline - result.end == @grace
  }

  start = moment.round_down(@length)
  end = start + @length
  Window { start, end, deadline: end + @grace }
}

// Returns the earliest window whose deadline is still ahead. A run begins there, so that after a
// restart it has what's left of that window's grace.
pub fn Schedule.first_open(self, now: Moment) -> Window { @window_at(now - @grace) }

pub type Step =
  | wait(Duration)   // The planned window hasn't ended yet.
  | gather           // It has ended, and there's still time to ask for its readings.
  | skip_to(Window)  // Its deadline has gone by, as after a suspend or a jump of the clock.
  | back_to(Window)  // The clock was set back, so the plan begins again as a new run's would.

// Says what to do about the window that's planned to be watched next. `last_seen` is the reading of
// the clock before `now`.
pub fn Schedule.step(self, planned: Window, last_seen: Moment, now: Moment) -> Step {
  claim (result is :gather) == (planned.end <= now < planned.deadline)

  // Only windows whose deadlines have passed are skipped. The last of them ends at `next.start`.
  claim if result is :skip_to(next) and @is_in_range(now) {
    planned.deadline <= now and next.start + @grace <= now < next.deadline
  }

  // Going back passes over no window that's still open, and waiting over none that has yet to end.
  claim if result is :back_to(next) and @is_in_range(now) {
    next.start < planned.start and next.start + @grace <= now < next.deadline
  }

  claim if result is :wait(_) and @is_in_range(now) { planned.start <= now }
  claim if result is :wait(time) { time > 0s and now + time <= planned.end }

  // Once the clock has gone back, any open window may have been asked for too early.
  claim if result is :wait(_) and now < last_seen and @is_in_range(now) {
    planned.start + @grace <= now
  }

  if now >= planned.deadline { return :skip_to(@first_open(now)) }
  if now >= planned.end { return :gather }

  was_set_back = now < max(last_seen, planned.start)
  first = @first_open(now)
  if was_set_back and first.start < planned.start { return :back_to(first) }
  :wait(planned.end - now)
}
