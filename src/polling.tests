import json
import queue
import sim
import web { Http }
import ./gateway { at }
import ./log { Lines }
import ./long_answers { Delay, Line, LongAnswers }

with Lines = log.Pending.new(), LongAnswers = Line.new(station_count: 1)

const station = Station { id: "R1", site: "rim" }

fn window_ending_now() -> Window {
  end = Clock.now()
  Window { start: end - 10s, end, deadline: end + 5s }
}

data Entry is json.Json { station: Text, start: Moment, end: Moment, peak: Int }

fn answer(window: Window, id: Str) -> web.SendResult {
  packet = Entry { station: id, start: window.start, end: window.end, peak: 7 }
  web.reply(200, json.object().put("packets", [packet]).finish())
}

// Returns the outcome, and the station of each packet that was passed on.
fn poll_for(window: Window, delivery_time: Duration = 0s) -> (Outcome, List<Text>) {
  queue.Queue<Text>.new(100).with_handle(ids => {
    outcome = poll(
      at("http://gateway.example", 2s),
      station,
      window,
      SteadyClock.start(),
      reading => {
        if delivery_time > 0s { expect tasks.sleep(delivery_time) is :woke }
        expect queue.put(ids, reading.packet.station)
      },
    )
    (outcome, queue.drain(ids))
  })
}

test "it asks again until the station's own packet comes" {
  window = window_ending_now()
  empty = web.reply(200, `{"packets":[]}`)
  replies = [:timed_out, web.reply(500), empty, answer(window, "F1"), answer(window, "R1")]
  with Http = web.FakeHttp { replies } {
    (outcome, ids) = poll_for(window)
    expect outcome is :in_time and ids == ["F1", "R1"]
  }
}

test "it gives up at the deadline, and says what went wrong last" {
  window = window_ending_now()
  var http = web.FakeHttp { replies: List.filled(100, web.reply(503)) }
  with Http = edit http {
    expect poll_for(window).0 is :missing(why) and why.contains("503")
  }

  expect window.deadline <= Clock.now() < window.deadline + 100ms
  expect 8 <= http.sent.size <= 20
}

test "pauses double up to a second, less up to half, and shrink near the deadline" (chance: u32) {
  expect 50ms <= pause_after(1, 1m, chance) <= 100ms
  expect 200ms <= pause_after(3, 1m, chance) <= 400ms
  expect 500ms <= pause_after(1000, 1m, chance) <= 1s
  expect pause_after(1000, 300ms, chance) == 150ms
  expect pause_after(1000, each(10ms, -1s), chance) == 50ms
}

// ## Long answers

// Polls while other stations' answers keep the line busy for 3 s. Returns when each packet was
// stamped and when it was passed on, both from the window's end.
fn poll_behind_others(window: Window) -> List<(Duration, Duration)> {
  sim.set_max_delay(0ms)
  queue.Queue<(Duration, Duration)>.new(100).with_handle(times => {
    _ = tasks.all(
      () => long_answers.wait_in_line(Delay { rest: 3s, away: 0s }),
      () => {
        _ = tasks.sleep(1ms)
        poll(at("http://gateway.example", 2s), station, window, SteadyClock.start(), reading => {
          expect queue.put(times, (reading.arrived - window.end, Clock.now() - window.end))
        })
      },
    )
    queue.drain(times)
  })
}

// Returns an answer of `size` bytes, with R1's packet for each of these windows.
fn padded_answer(windows: [Window], size: Size) -> web.SendResult {
  entries =
    windows.map(window => Entry { station: "R1", start: window.start, end: window.end, peak: 7 })
  web.reply(200, json.object().put("packets", entries).finish().pad_end(size))
}

fn earlier(window: Window) -> Window {
  Window { ..window, start: window.start - 10s, end: window.start }
}

test "a station's own packet doesn't wait in line, and the old one before it keeps its stamp" {
  window = window_ending_now()
  with Http = web.FakeHttp { replies: [padded_answer([earlier(window), window], 60_000)] } {
    expect poll_behind_others(window) is [own, old_one]
      and own == (1ms, 1ms)
      and old_one.0 == 1ms
      and old_one.1 > 3s
  }
}

test "a station is only asked again once its answer is through the line, unless that was short" {
  (size, waits) = each((4096, false), (4097, true), (60_000, true))
  window = window_ending_now()
  with Http = web.FakeHttp {
    replies: [padded_answer([earlier(window)], size), answer(window, "R1")],
  } {
    [old_one, own] = poll_behind_others(window) else panic("there are two packets")
    expect old_one.0 == 1ms and (old_one.1 > 3s) == waits
    expect old_one.1 + 50ms <= own.0 <= old_one.1 + 100ms
  }
}

// ## A gateway that takes any time over each request

type Response = own_packet | no_packet | refusal | silence
type Tenths = Int where 0 <= it <= 75

data Handling { reply: Response, tenths: Tenths }

// A request as the gateway saw it. It `ended` when it was answered, or when the monitor hung up.
data Seen { began: Moment, ended: Moment, reply: Response, was_answered: Bool }

shared port Visits = VisitLog { next_handling, note, seen }

// Requests beyond the plan are never answered.
type VisitLog { plan: List<Handling>, requests: List<Seen> = [] }

fn VisitLog.next_handling(edit self) -> Handling {
  if @plan.is_empty() { Handling { reply: :silence, tenths: 0 } } else { @plan.remove(0) }
}

fn VisitLog.note(edit self, request: Seen) { @requests.push(request) }
fn VisitLog.seen(self) -> List<Seen> { @requests.sorted_by(request => request.began) }

type SlowGateway { window: Window, empty_size: Size = 0 }

SlowGateway is Http {
  fn send(self, _url: Url, _via: web.Route, request: web.Request) -> Http.send {
    Handling { reply, tenths } = Visits.next_handling()
    began = Clock.now()
    delay = if reply is :silence { 1h } else { 100ms * tenths }
    end = tasks.limit_waits(request.timeout else 10s, () => tasks.sleep(delay))
    Visits.note(Seen { began, ended: Clock.now(), reply, was_answered: end is :woke })
    if end is not :woke {
      return if tasks.is_canceled() { :canceled } else { :timed_out }
    }

    :ok(match reply {
      :own_packet => answer(@window, "R1")
      :no_packet => padded_answer([], @empty_size)
      :refusal | :silence => web.reply(503)
    })
  }

  forward send_listed,
    send_public,
    count_try,
    new_call,
    read,
    write,
    finish,
    close,
    socket_headers,
    accept_socket,
    run_socket,
    receive,
    send_message,
    unsent_bytes,
    wait_until_sent,
    close_socket,
    wait_to_retry
}

// The timeout is 2 s.
fn check_requests(plan: List<Handling>) {
  sim.set_max_delay(0ms)
  window = window_ending_now()
  with Visits = VisitLog { plan }, Http = web.FakeHttp {} {
    (outcome, ids) = with Http = SlowGateway { window } { poll_for(window) }
    seen = Visits.seen()

    // Every packet that came was passed on, and the first decides the outcome.
    arrivals = seen
      .filter(request => request.was_answered and request.reply is :own_packet)
      .map(request => request.ended)
    expect ids.size == arrivals.size
    match arrivals.min() {
      some(first) => expect outcome == if first <= window.deadline { :in_time } else { :late }
      none => expect outcome is :missing(why) and not why.contains("cancel")
    }

    over = arrivals.min() else window.deadline + 2s
    for index, request in seen {
      earlier = seen[..index]
      expect request.began < window.deadline and request.began <= over and request.ended <= over
      expect earlier.count(other => other.ended > request.began) <= 1

      // A request is given up at its timeout if an older one is open, and otherwise only at the
      // end.
      due = request.began + 2s
      if earlier.any(other => other.ended > due) { expect request.ended <= due }
      if not request.was_answered and request.ended < over {
        expect request.ended == due and earlier.any(other => other.ended >= due)
      }

      // The next follows this one's answer or its timeout, after a pause.
      free = min(request.ended, due)
      if seen.get(index + 1) is some(next) {
        expect free + 50ms <= next.began <= free + 1s
      } else {
        expect min(over, window.deadline) <= free + 1s
      }
    }
  }
}

test "however long answers take, the oldest request is heard out while the station is asked again" (
  plan: List<Handling>,
) {
  check_requests(plan)
}

test "a request that becomes the oldest is heard out too" {
  check_requests([
    Handling { reply: each(Response.no_packet, :refusal), tenths: 25 },
    Handling { reply: each(Response.own_packet, :no_packet, :silence), tenths: 26 },
  ])
}

test "a packet that's being passed on isn't lost when the other request is dropped" {
  window = window_ending_now()
  plan = [Handling { reply: :own_packet, tenths: 25 }, Handling { reply: :own_packet, tenths: 4 }]
  with Visits = VisitLog { plan }, Http = web.FakeHttp {} {
    (outcome, ids) = with Http = SlowGateway { window } {
      simulate(only: [], () => poll_for(window, delivery_time: 3s))
    }

    expect outcome is :in_time and ids.size == Visits.seen().count(request => request.was_answered)
  }
}

test "on a large network, a station stays away longer after a long answer that was slow to come" {
  (station_count, empty_size, tenths, next_at) = each(
    (4000, 60_000, 8, some(4s)),
    (1000, 60_000, 8, some(1600ms)),
    (1, 60_000, 8, some(800ms)),
    (4000, 4096, 8, some(800ms)),
    (4000, 60_000, 15, none),
  )
  sim.set_max_delay(0ms)
  window = window_ending_now()
  plan = [Handling { reply: :no_packet, tenths }, Handling { reply: :own_packet, tenths: 0 }]
  with Visits = VisitLog { plan }, Http = web.FakeHttp {} {
    _ = with Http = SlowGateway { window, empty_size }, LongAnswers = Line.new(station_count) {
      poll_for(window)
    }

    match next_at {
      some(elapsed) => expect 50ms <= Visits.seen()[1].began - (window.end + elapsed) < 110ms
      none => expect Visits.seen().size == 1 and Clock.now() < window.deadline + 100ms
    }
  }
}
