import web { Http }
import ./event_ids { plain_ids }
import ./log { Lines }
import ./network { Station }
import ./quorum { Packet, Reading, Rule, Tally }
import ./windows { Window }

fn an_alert() -> Page {
  (start, end) = (Moment.from_seconds(100), Moment.from_seconds(110))
  var tally = Tally.new(Window { start, end, deadline: end + 5s }, Rule { threshold: 5, quorum: 1 })
  packet = Packet { station: "R1", start, end, peak: 9 }
  reading = Reading { asked: Station { id: "R1", site: "rim" }, packet, arrived: end }
  :completes_quorum(alert) = tally.record(reading) else panic("one site is the quorum")
  Page { news: :plain(alert) }
}

with Lines = log.Pending.new()

test "a resend waits for a permit, but a page's first attempt doesn't" {
  (permits, earlier, attempts) = each(
    (0, History.unsent, 1),
    (0, History.sent, 0),
    (0, History.timed_out, 0),
    (1, History.unsent, 2),
    (1, History.sent, 2),
  )
  pager = Pager { api: web.Client { site: web.site("http://pager.example") } }
  var http = web.FakeHttp { replies: [web.reply(500), web.reply(202)] }, history = copy earlier
  with Http = edit http, Resends = semaphore.Semaphore.new(permits) {
    expect tasks.limit_waits(
      1m,
      () => pager.send_until_confirmed(plain_ids("etna"), an_alert(), edit history),
    ) == (permits > 0)
  }

  expect history is not :unsent and http.sent.size == attempts
}

test "a connection or a handshake that runs out of time is a timeout too" {
  expect History.unsent.after(:not_sent(:timed_out)).next_timeout == 10s
  expect History.unsent.after(:not_sent(:refused(:not_listening))).next_timeout == 3s
  expect History.unsent.after(:canceled(none)).next_timeout == 3s
}
