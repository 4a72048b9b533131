// Asks for one station's reading until it comes, or the window's deadline passes.
import backoff
import tasks
import ./gateway { Gateway, Reply }
import ./log
import ./long_answers { Delay, wait_in_line }
import ./network { Station }
import ./quorum { Packet, Reading }
import ./steady_clock { SteadyClock }
import ./turns { Asker, Outcome, Turns }
import ./windows { Window }

const first_pause = 100ms
const longest_pause = 1s
const shortest_pause = 50ms

// Pauses grow, to spare a gateway that's struggling. They shrink again near the deadline, so that a
// packet that reaches the gateway at the last moment is still fetched.
fn pause_after(failures: Int, time_left: Duration, chance: Int) -> Duration {
  grown = backoff.with_jitter(backoff.delay_after(failures, first_pause, longest_pause), chance)
  max(min(grown, time_left / 2), shortest_pause)
}

// A claim can't name the calls of a closure, so they're all made through this.
fn pass_on(reading: Reading, deliver: fn(take Reading)) { deliver(reading) }

fn pass_on_all(packets: [Packet], asked: Station, arrived: Moment, deliver: fn(take Reading)) {
  claim every packet in packets { pass_on(Reading { asked, packet, arrived }, _) called }
  claim before pass_on(reading, _) { reading.asked == asked and reading.arrived == arrived }

  for packet in packets { pass_on(Reading { asked, packet, arrived }, deliver) }
}

// Passes every packet that comes to `deliver`. No request starts after the deadline, but the oldest
// that's under way has until a timeout after it, so that a late reading is seen and can be logged.
pub fn poll(
  gateway: Gateway,
  station: Station,
  window: Window,
  time: SteadyClock,
  deliver: concurrent fn(take Reading),
) -> Outcome {
  claim never uses Gateway.ask except [ask_once]
  claim never uses log.event except [deliver]

  changed = tasks.Notify.new()
  with Turns = turns.Rota.new(changed) {
    _ = tasks.map(
      Asker.all,
      asker => while wait_for_turn(asker, changed, window, time) {
        ask_and_take_in(asker, changed, gateway, station, window, time, deliver)
      },
    )

    Turns.outcome()
  }
}

// Returns true when it's time for this asker's next request, or false if there are to be no more.
fn wait_for_turn(asker: Asker, changed: tasks.Notify, window: Window, time: SteadyClock) -> Bool {
  if not changed.wait_until(forever, () => Turns.is_up(asker) or Turns.is_over()) { return false }

  failures = Turns.take_turn()
  if failures > 0 {
    pause = pause_after(failures, window.deadline - time.now(), Random.below(1 << 30))
    _ = changed.wait_until(pause, () => Turns.is_over())
  }

  not Turns.is_over() and not tasks.is_canceled()
}

// Returns when the request that has just begun is to be dropped.
fn wait_until_unwanted(changed: tasks.Notify, timeout: Duration) {
  if changed.wait_until(timeout, () => Turns.has_packet()) or tasks.is_canceled() { return }
  if Turns.hand_over() { _ = changed.wait_until(forever, () => Turns.has_packet()) }
}

// A reply to a request for `asked`, and when it came.
data Arrival { asked: Station, reply: Reply, at: Moment }

fn ask_and_take_in(
  asker: Asker,
  changed: tasks.Notify,
  gateway: Gateway,
  station: Station,
  window: Window,
  time: SteadyClock,
  deliver: fn(take Reading),
) {
  // A request may be dropped, but what it brought mustn't be.
  claim after ask_once(_, _, _, _) returned some(arrival) { take_in(arrival, window, _, _) called }

  began = time.now()
  outcome = tasks.cancel_when(
    () => ask_once(gateway, station, window, time),
    () => wait_until_unwanted(changed, gateway.timeout),
  )
  Turns.stand_by(asker)
  arrival = outcome else return
  came_at = arrival.at
  delay = long_answers.delay_for(arrival.reply.size(), took: came_at - began)
  take_in(arrival, window, delay, deliver)
  if delay?.away is some(away) {
    back_at = min(came_at + away, window.deadline)
    _ = changed.wait_until(back_at - time.now(), () => Turns.is_over())
  }
}

fn ask_once(gateway: Gateway, station: Station, window: Window, time: SteadyClock) -> Arrival? {
  // Every reply is returned. Its stamp is taken once it's in, so it's never too early.
  claim after Gateway.ask(_, _, _, _) returned reply {
    result is some(arrival) and arrival.reply == reply and SteadyClock.now called
  }

  claim if result is some(arrival) {
    arrival.asked == station and last SteadyClock.now returned now and arrival.at == now
  }

  claim before Gateway.ask(_, _, _, _) {
    last SteadyClock.now returned now and now < window.deadline
  }

  began = time.now()
  if began >= window.deadline {
    Turns.close()
    return none
  }

  reply = gateway.ask(station.id, window, window.deadline + gateway.timeout - began) catch e {
    if not tasks.is_canceled() { Turns.note(:missing("{e}")) }
    return none
  }

  Arrival { asked: station, reply, at: time.now() }
}

// Passes on the station's own packet at once, and the others once the answer has waited in line.
fn take_in(take arrival: Arrival, window: Window, delay: Delay?, deliver: fn(take Reading)) {
  spec asked = (old arrival).asked
  spec arrived = (old arrival).at

  // No packet is lost, wherever it stands in an answer, and however long it waits it keeps its
  // stamp.
  claim read_reply(reply: (old arrival).reply) called
  claim after read_reply(_, _, _, _) returned packets {
    pass_on_all(packets.filter(packet => packet.answers(asked, window)), asked, arrived, _) called
      and pass_on_all(
        packets.filter(packet => not packet.answers(asked, window)),
        asked,
        arrived,
        _,
      ) called
  }

  claim before pass_on_all(_, station, at, _) { station == asked and at == arrived }

  // Damage is logged at most once for an answer.
  claim log.detail.calls.size <= 1 except [deliver]

  // Once an answer has been read, a packet that could count never waits in line.
  claim before wait_in_line(_) {
    after read_reply(_, _, _, _) returned packets {
      pass_on_all(packets.filter(packet => packet.answers(asked, window)), asked, arrived, _) called
    }
  }

  Arrival { asked: station, reply, at } = take arrival
  is_urgent = reply.may_be_for(window)
  if not is_urgent { wait_in_line(delay) }

  packets = read_reply(reply, station, window, at)
  pass_on_all(packets.filter(packet => packet.answers(station, window)), station, at, deliver)
  if is_urgent { wait_in_line(delay) }
  pass_on_all(packets.filter(packet => not packet.answers(station, window)), station, at, deliver)
}

// Returns the answer's packets, and notes how its request ended.
fn read_reply(take reply: Reply, asked: Station, window: Window, arrived: Moment) -> List<Packet> {
  claim Reply.read(old reply) called
  claim after Reply.read(_) returned answer { result == answer.packets }

  // An answer with damage is logged once, but not in the room that's kept for alerts and windows.
  claim after Reply.read(_) returned answer { answer.damage is none or log.detail called }
  claim log.detail.calls.size <= 1
  claim never uses log.event

  answer = reply.read() catch e {
    Turns.note(:missing("{e}"))
    return []
  }

  if answer.damage is some(why) {
    log.detail("damaged window={window.start} station={asked.id}: {why}")
  }

  Turns.note(
    if not answer.packets.any(packet => packet.answers(asked, window)) {
      :missing(answer.damage else "the gateway had no packet")
    } else if arrived <= window.deadline {
      :in_time
    } else {
      :late
    }
  )

  answer.packets
}
