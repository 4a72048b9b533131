// Asks for one station's reading until it comes, or the window's deadline passes.
import backoff
import tasks
import ./gateway { Gateway }
import ./log
import ./long_answers
import ./network { Station }
import ./quorum { Reading }
import ./replies { Arrival, take_in }
import ./steady_clock { SteadyClock }
import ./turns { Asker, Outcome, Turns }
import ./windows { Window }

const first_pause = 100ms
const longest_pause = 1s
const shortest_pause = 50ms

// Pauses grow, to spare a gateway that's struggling. They shrink again near the deadline, so that a
// packet that reaches the gateway at the last moment is still fetched.
fn pause_after(failures: Int, time_left: Duration, chance: Int) -> Duration {
  grown = backoff.with_jitter(backoff.delay_after(failures, first_pause, longest_pause), chance)
  max(min(grown, time_left / 2), shortest_pause)
}

// The asking of one station for one window, which its two askers share. `changed` is woken when
// the turn passes, and when the asking is over.
type Poll {
  gateway: read Gateway,
  station: read Station,
  window: Window,
  time: SteadyClock,
  changed: tasks.Notify,
}

// Passes every packet that comes to `deliver`. No request starts after the deadline, but the oldest
// that's under way has until a timeout after it, so that a late reading is seen and can be logged.
pub fn poll(
  gateway: Gateway,
  station: Station,
  window: Window,
  time: SteadyClock,
  deliver: concurrent fn(take Reading),
) -> Outcome {
  claim never uses Gateway.ask except [Poll.ask_once]
  claim never uses log.event except [deliver]

  asking = Poll { gateway, station, window, time, changed: tasks.Notify.new() }
  with Turns = turns.Rota.new(asking.changed) {
    _ = tasks.map(
      Asker.all,
      asker => while asking.wait_for_turn(asker) { asking.ask_and_take_in(asker, deliver) },
    )

    Turns.outcome()
  }
}

// Returns true when it's time for this asker's next request, or false if there are to be no more.
fn Poll.wait_for_turn(self, asker: Asker) -> Bool {
  if not @changed.wait_until(forever, () => Turns.is_up(asker) or Turns.is_over()) { return false }

  failures = Turns.take_turn()
  if failures > 0 {
    @pause(pause_after(failures, @window.deadline - @time.now(), Random.below(1 << 30)))
  }

  not Turns.is_over() and not tasks.is_canceled()
}

// Ends early if the asking is over.
fn Poll.pause(self, length: Duration) { _ = @changed.wait_until(length, () => Turns.is_over()) }

fn Poll.ask_and_take_in(self, asker: Asker, deliver: fn(take Reading)) {
  // A request may be dropped, but what it brought mustn't be.
  claim after Poll.ask_once(_) returned some(arrival) { take_in(arrival, @window, _, _) called }

  began = @time.now()
  outcome = tasks.cancel_when(() => @ask_once(), () => @wait_until_unwanted())
  Turns.stand_by(asker)

  arrival = outcome else return
  came_at = arrival.at
  delay = long_answers.delay_for(arrival.reply.size(), took: came_at - began)
  take_in(arrival, @window, delay, deliver)
  if delay?.away is some(away) { @pause(min(came_at + away, @window.deadline) - @time.now()) }
}

// Returns when the request that has just begun is to be dropped.
fn Poll.wait_until_unwanted(self) {
  if @changed.wait_until(@gateway.timeout, () => Turns.has_packet()) or tasks.is_canceled() {
    return
  }

  if Turns.hand_over() { _ = @changed.wait_until(forever, () => Turns.has_packet()) }
}

fn Poll.ask_once(self) -> Arrival? {
  // Every reply is returned. Its stamp is taken once it's in, so it's never too early.
  claim after Gateway.ask(_, _, _, _) returned reply {
    result is some(arrival) and arrival.reply == reply and SteadyClock.now called
  }

  claim if result is some(arrival) {
    arrival.asked == @station and last SteadyClock.now returned now and arrival.at == now
  }

  claim before Gateway.ask(_, _, _, _) {
    last SteadyClock.now returned now and now < @window.deadline
  }

  began = @time.now()
  if began >= @window.deadline {
    Turns.close()
    return none
  }

  reply = @gateway.ask(@station.id, @window, @window.deadline + @gateway.timeout - began) catch e {
    if not tasks.is_canceled() { Turns.note(:missing("{e}")) }
    return none
  }

  Arrival { asked: @station, reply, at: @time.now() }
}
