// Asks for one station's reading until it comes, or the window's deadline passes.
import backoff
import clock
import tasks
import ./gateway { Gateway }
import ./network { Station }
import ./quorum { Reading }
import ./windows { Window }

const first_pause = 100ms
const longest_pause = 1s
const shortest_pause = 50ms

// The time of day while a window is open. It follows the machine's clock forward, as after a
// suspend, but not back, so that setting the clock back can't put off a deadline.
pub type SteadyClock { started_at: Moment, started: MonotonicTime }

pub fn SteadyClock.start() -> SteadyClock {
  SteadyClock { started_at: Clock.now(), started: Clock.monotonic() }
}

pub fn SteadyClock.now(self) -> Moment { max(Clock.now(), @started_at + clock.since(@started)) }

// Pauses grow, to spare a gateway that's struggling. They shrink again near the deadline, so that a
// packet that reaches the gateway at the last moment is still fetched.
fn pause_after(failures: Int, time_left: Duration, chance: Int) -> Duration {
  grown = backoff.with_jitter(backoff.delay_after(failures, first_pause, longest_pause), chance)
  max(min(grown, time_left / 2), shortest_pause)
}

pub type Outcome = in_time | late | missing(why: LogLine)

// Passes every packet that comes to `deliver`. No request starts after the deadline, but one that's
// under way gets its whole timeout, so that a late reading is seen and can be logged.
pub fn poll(
  gateway: Gateway,
  station: Station,
  window: Window,
  time: SteadyClock,
  deliver: fn(take Reading),
) -> Outcome {
  var failures = 0, why: LogLine = "there was no time to ask"
  while time.now() < window.deadline {
    why = "the gateway had no packet"
    packets = gateway.ask(station.id, window) catch e {
      why = "{e}"
      []
    }

    arrived = time.now()
    readings = packets.map(packet => Reading { asked: station, packet, arrived })
    for reading in readings { deliver(reading) }
    if readings.any(reading => reading.answers(window)) {
      return if arrived <= window.deadline { :in_time } else { :late }
    }

    failures += 1
    pause = pause_after(failures, window.deadline - arrived, Random.below(1 << 30))
    if tasks.sleep(pause) is not :woke { break }
  }

  :missing(why)
}
