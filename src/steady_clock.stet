// The time of day while a window is open. It follows the machine's clock forward, as after a
// suspend, but not back, so that setting the clock back can't put off a deadline.
import clock

pub type SteadyClock { started_at: Moment, started: MonotonicTime }

pub fn SteadyClock.start() -> SteadyClock {
  SteadyClock { started_at: Clock.now(), started: Clock.monotonic() }
}

pub fn SteadyClock.now(self) -> Moment {
  claim any Clock.now() returned time_of_day { result >= time_of_day }
  claim any Clock.monotonic() returned ticks { result >= @started_at + (ticks - @started) }

  max(Clock.now(), @started_at + clock.since(@started))
}
