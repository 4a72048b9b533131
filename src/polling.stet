// Asks for one station's reading until it comes, or the window's deadline passes.
import backoff
import clock
import tasks
import ./gateway { Gateway }
import ./log
import ./network { Station }
import ./quorum { Reading }
import ./turns { Asker, Outcome, Turns }
import ./windows { Window }

const first_pause = 100ms
const longest_pause = 1s
const shortest_pause = 50ms

// The time of day while a window is open. It follows the machine's clock forward, as after a
// suspend, but not back, so that setting the clock back can't put off a deadline.
pub type SteadyClock { started_at: Moment, started: MonotonicTime }

pub fn SteadyClock.start() -> SteadyClock {
  SteadyClock { started_at: Clock.now(), started: Clock.monotonic() }
}

pub fn SteadyClock.now(self) -> Moment {
  claim any Clock.now() returned time_of_day { result >= time_of_day }
  claim any Clock.monotonic() returned ticks { result >= @started_at + (ticks - @started) }

  max(Clock.now(), @started_at + clock.since(@started))
}

// Pauses grow, to spare a gateway that's struggling. They shrink again near the deadline, so that a
// packet that reaches the gateway at the last moment is still fetched.
fn pause_after(failures: Int, time_left: Duration, chance: Int) -> Duration {
  grown = backoff.with_jitter(backoff.delay_after(failures, first_pause, longest_pause), chance)
  max(min(grown, time_left / 2), shortest_pause)
}

// A claim can't name the calls of a closure, so they're all made through this.
fn pass_on(reading: Reading, deliver: fn(take Reading)) { deliver(reading) }

fn pass_on_all(readings: [Reading], deliver: fn(take Reading)) {
  claim every reading in readings { pass_on(reading, _) called }

  for reading in readings { pass_on(reading, deliver) }
}

// Passes every packet that comes to `deliver`. No request starts after the deadline, but the oldest
// that's under way has until a timeout after it, so that a late reading is seen and can be logged.
pub fn poll(
  gateway: Gateway,
  station: Station,
  window: Window,
  time: SteadyClock,
  deliver: concurrent fn(take Reading),
) -> Outcome {
  claim never uses Gateway.ask except [ask_once]

  changed = tasks.Notify.new()
  with Turns = turns.Rota.new(changed) {
    _ = tasks.map(
      Asker.all,
      asker => while wait_for_turn(asker, changed, window, time) {
        tasks.cancel_when(
          () => ask_once(gateway, station, window, time, deliver),
          () => wait_until_unwanted(changed, gateway.timeout),
        )
      },
    )

    Turns.outcome()
  }
}

// Returns true when it's time for this asker's next request, or false if there are to be no more.
fn wait_for_turn(asker: Asker, changed: tasks.Notify, window: Window, time: SteadyClock) -> Bool {
  Turns.stand_by(asker)
  if not changed.wait_until(forever, () => Turns.is_up(asker) or Turns.is_over()) { return false }

  failures = Turns.take_turn()
  if failures > 0 {
    pause = pause_after(failures, window.deadline - time.now(), Random.below(1 << 30))
    _ = changed.wait_until(pause, () => Turns.is_over())
  }

  not Turns.is_over() and not tasks.is_canceled()
}

// Returns when the request that has just begun is to be dropped.
fn wait_until_unwanted(changed: tasks.Notify, timeout: Duration) {
  if changed.wait_until(timeout, () => Turns.has_packet()) or tasks.is_canceled() { return }
  if Turns.hand_over() { _ = changed.wait_until(forever, () => Turns.has_packet()) }
}

fn ask_once(
  gateway: Gateway,
  station: Station,
  window: Window,
  time: SteadyClock,
  deliver: fn(take Reading),
) {
  // No packet is lost, wherever it stands in an answer.
  claim after Gateway.ask(_, _, _, _) returned answer {
    any pass_on_all(readings, _) returned _ {
      readings.map(reading => reading.packet) == answer.packets
    }
  }

  // An answer with damage is logged once, but not in the room that's kept for alerts and windows.
  claim after Gateway.ask(_, _, _, _) returned answer { answer.damage is none or log.detail called }
  claim log.detail.calls.size <= 1 except [deliver]
  claim never uses log.event except [deliver]

  // A reading's stamp is taken once its answer is in, so it's never too early.
  claim before pass_on_all(_, _) {
    after Gateway.ask(_, _, _, _) returned _ { SteadyClock.now called }
  }

  claim before pass_on_all(readings, _) {
    last SteadyClock.now returned now
      and every reading in readings { reading.arrived == now and reading.asked == station }
  }

  claim before Gateway.ask(_, _, _, _) {
    last SteadyClock.now returned now and now < window.deadline
  }

  began = time.now()
  if began >= window.deadline { return Turns.close() }

  answer = gateway.ask(station.id, window, window.deadline + gateway.timeout - began) catch e {
    if not tasks.is_canceled() { Turns.note(:missing("{e}")) }
    return
  }

  arrived = time.now()
  if answer.damage is some(why) {
    log.detail("damaged window={window.start} station={station.id}: {why}")
  }

  readings = answer.packets.map(packet => Reading { asked: station, packet, arrived })
  Turns.note(
    if not readings.any(reading => reading.answers(window)) {
      :missing(answer.damage else "the gateway had no packet")
    } else if arrived <= window.deadline {
      :in_time
    } else {
      :late
    }
  )

  // The request may be dropped from here on, but what it brought mustn't be.
  tasks.uncanceled(forever, () => pass_on_all(readings, deliver))
}
