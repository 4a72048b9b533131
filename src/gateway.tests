import error

const window = Window {
  start: Moment.from_seconds(100),
  end: Moment.from_seconds(110),
  deadline: Moment.from_seconds(115),
}

const packet =
  `{"station":"R 1&x","start":"1970-01-01T00:01:40Z","end":"1970-01-01T01:01:50+01:00","peak":7}`

fn answer_with(packet_json: Str) -> Text { "\{\"packets\":[{packet_json}]\}" }

test "the request names the station and the window, and the packets are read" {
  var http = web.FakeHttp { replies: [web.reply(200, answer_with(packet))] }
  with Http = edit http {
    expect at("http://gateway.example", 2s).ask("R 1&x", window, 7s)
      == [Packet { station: "R 1&x", start: window.start, end: window.end, peak: 7 }]
  }

  expect http.sent[0].url.contains("/packets?station=R%201%26x&start=1970-01-01T00%3A01%3A40")
}

test "an error or a damaged answer gives no packets" {
  reply = each(
    web.reply(503, answer_with(packet)),
    web.reply(200, "<html>"),
    web.reply(200, answer_with(packet.replace(":7", ":-7"))),
    web.reply(200, answer_with(packet.replace(":7", ":1e99"))),
    web.reply(200, answer_with(packet + "," + packet.replace(":7", ":null"))),
  )
  with Http = web.FakeHttp { replies: [reply] } {
    expect at("http://gateway.example", 2s).ask("R 1&x", window, 7s) fails error.Error { .. }
  }
}
