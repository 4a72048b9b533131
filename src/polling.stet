// Asks for one station's reading until it comes, or the window's deadline passes.
import backoff
import clock
import tasks
import ./gateway { Gateway }
import ./network { Station }
import ./quorum { Reading }
import ./windows { Window }

const first_pause = 100ms
const longest_pause = 1s
const shortest_pause = 50ms

// The time of day while a window is open. It follows the machine's clock forward, as after a
// suspend, but not back, so that setting the clock back can't put off a deadline.
pub type SteadyClock { started_at: Moment, started: MonotonicTime }

pub fn SteadyClock.start() -> SteadyClock {
  SteadyClock { started_at: Clock.now(), started: Clock.monotonic() }
}

pub fn SteadyClock.now(self) -> Moment {
  claim any Clock.now() returned time_of_day { result >= time_of_day }
  claim any Clock.monotonic() returned ticks { result >= @started_at + (ticks - @started) }

  max(Clock.now(), @started_at + clock.since(@started))
}

// Pauses grow, to spare a gateway that's struggling. They shrink again near the deadline, so that a
// packet that reaches the gateway at the last moment is still fetched.
fn pause_after(failures: Int, time_left: Duration, chance: Int) -> Duration {
  grown = backoff.with_jitter(backoff.delay_after(failures, first_pause, longest_pause), chance)
  max(min(grown, time_left / 2), shortest_pause)
}

pub type Outcome = in_time | late | missing(why: LogLine)

// A claim can't name the calls of a closure, so they're all made through this.
fn pass_on(reading: Reading, deliver: fn(take Reading)) { deliver(reading) }

fn pass_on_all(readings: [Reading], deliver: fn(take Reading)) {
  claim every reading in readings { pass_on(reading, _) called }

  for reading in readings { pass_on(reading, deliver) }
}

// Passes every packet that comes to `deliver`. No request starts after the deadline, but one that's
// under way gets its whole timeout, so that a late reading is seen and can be logged.
pub fn poll(
  gateway: Gateway,
  station: Station,
  window: Window,
  time: SteadyClock,
  deliver: fn(take Reading),
) -> Outcome {
  // No packet is lost, wherever it stands in an answer.
  claim after Gateway.ask(_, _, _) returned packets {
    any pass_on_all(readings, _) returned _ { readings.map(reading => reading.packet) == packets }
  }

  // A reading's stamp is taken once its answer is in, so it's never too early.
  claim before pass_on_all(_, _) {
    after Gateway.ask(_, _, _) returned _ { SteadyClock.now called }
  }

  claim before pass_on_all(readings, _) {
    last SteadyClock.now returned now
      and every reading in readings { reading.arrived == now and reading.asked == station }
  }

  claim before Gateway.ask(_, _, _) { last SteadyClock.now returned now and now < window.deadline }

  var failures = 0, why: LogLine = "there was no time to ask"
  while time.now() < window.deadline {
    why = "the gateway had no packet"
    packets = gateway.ask(station.id, window) catch e {
      why = "{e}"
      []
    }

    arrived = time.now()
    readings = packets.map(packet => Reading { asked: station, packet, arrived })
    pass_on_all(readings, deliver)
    if readings.any(reading => reading.answers(window)) {
      return if arrived <= window.deadline { :in_time } else { :late }
    }

    failures += 1
    pause = pause_after(failures, window.deadline - arrived, Random.below(1 << 30))
    if tasks.sleep(pause) is not :woke { break }
  }

  :missing(why)
}
