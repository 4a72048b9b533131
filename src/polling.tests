import json
import web
import ./gateway { at }
import ./quorum { Packet }

const station = Station { id: "R1", site: "rim" }

fn window_ending_now() -> Window {
  end = Clock.now()
  Window { start: end - 10s, end, deadline: end + 5s }
}

fn answer(window: Window, id: Str) -> web.SendResult {
  packet = Packet { station: id, start: window.start, end: window.end, peak: 7 }
  web.reply(200, json.object().put("packets", [packet]).finish())
}

fn poll_for(window: Window) -> (Outcome, List<Text>) {
  var ids = List<Text>()
  outcome = poll(
    at("http://gateway.example", 2s),
    station,
    window,
    SteadyClock.start(),
    reading => { ids.push(reading.packet.station) },
  )
  (outcome, ids)
}

test "it asks again until the station's own packet comes" {
  window = window_ending_now()
  empty = web.reply(200, `{"packets":[]}`)
  replies = [:timed_out, web.reply(500), empty, answer(window, "F1"), answer(window, "R1")]
  with Http = web.FakeHttp { replies } {
    (outcome, ids) = poll_for(window)
    expect outcome is :in_time and ids == ["F1", "R1"]
  }
}

test "it gives up at the deadline, and says what went wrong last" {
  window = window_ending_now()
  var http = web.FakeHttp { replies: List.filled(100, web.reply(503)) }
  with Http = edit http {
    expect poll_for(window).0 is :missing(why) and why.contains("503")
  }

  expect window.deadline <= Clock.now() < window.deadline + 100ms
  expect 8 <= http.sent.size <= 20
}

test "pauses double up to a second, less up to half, and shrink near the deadline" (chance: u32) {
  expect 50ms <= pause_after(1, 1m, chance) <= 100ms
  expect 200ms <= pause_after(3, 1m, chance) <= 400ms
  expect 500ms <= pause_after(1000, 1m, chance) <= 1s
  expect pause_after(1000, 300ms, chance) == 150ms
  expect pause_after(1000, each(10ms, -1s), chance) == 50ms
}
