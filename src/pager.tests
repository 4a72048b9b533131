import web { Http }
import ./log { Lines }
import ./network { Station }
import ./quorum { Packet, Reading, Rule, Tally }
import ./windows { Window }

fn an_alert() -> Alert {
  (start, end) = (Moment.from_seconds(100), Moment.from_seconds(110))
  var tally = Tally.new(Window { start, end, deadline: end + 5s }, Rule { threshold: 5, quorum: 1 })
  packet = Packet { station: "R1", start, end, peak: 9 }
  reading = Reading { asked: Station { id: "R1", site: "rim" }, packet, arrived: end }
  :completes_quorum(alert) = tally.record(reading) else panic("one site is the quorum")
  alert
}

with Lines = log.Pending.new()

test "a resend waits for a turn, but an alert's first attempt doesn't" {
  (turns, was_sent_before, attempts) =
    each((0, false, 1), (0, true, 0), (1, false, 2), (1, true, 2))
  pager = Pager { api: web.Client { site: web.site("http://pager.example") } }
  var http = web.FakeHttp { replies: [web.reply(500), web.reply(202)] }, was_sent = was_sent_before
  with Http = edit http, Resends = semaphore.Semaphore.new(turns) {
    expect tasks.limit_waits(
      1m,
      () => pager.send_until_confirmed("etna", an_alert(), edit was_sent),
    ) == (turns > 0)
  }

  expect was_sent and http.sent.size == attempts
}
