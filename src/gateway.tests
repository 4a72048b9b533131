import error

const window = Window {
  start: Moment.from_seconds(100),
  end: Moment.from_seconds(110),
  deadline: Moment.from_seconds(115),
}

const packet =
  `{"station":"R 1&x","start":"1970-01-01T00:01:40Z","end":"1970-01-01T01:01:50+01:00","peak":7}`

const read_packet = Packet { station: "R 1&x", start: window.start, end: window.end, peak: 7 }

fn answer_with(packet_json: Str) -> Text { "\{\"packets\":[{packet_json}]\}" }

test "the request names the station and the window, and the packets are read" {
  var http = web.FakeHttp { replies: [web.reply(200, answer_with(packet))] }
  with Http = edit http {
    expect at("http://gateway.example", 2s).ask("R 1&x", window, 7s)
      == Answer { packets: [read_packet], damage: none }
  }

  expect http.sent[0].url.contains("/packets?station=R%201%26x&start=1970-01-01T00%3A01%3A40")
}

test "an error, or an answer that isn't whole JSON with a list, gives no packets" {
  reply = each(
    web.reply(503, answer_with(packet)),
    web.reply(200, "<html>"),
    web.reply(200, answer_with(packet).trim_suffix("\}")),
    web.reply(200, answer_with(packet + ",NaN")),
    web.reply(200, "[{packet}]"),
    web.reply(200, "\{\"packets\":{packet}\}"),
    web.reply(200, `{"packets":null}`),
    web.reply(200, `{}`),
  )
  with Http = web.FakeHttp { replies: [reply] } {
    expect at("http://gateway.example", 2s).ask("R 1&x", window, 7s) fails error.Error { .. }
  }
}

test "damaged entries are left out, and the first is described" {
  peak = each(":-7", ":1e99", ":null")
  entries = [packet, packet.replace(":7", peak), "7", packet].join(",")
  with Http = web.FakeHttp { replies: [web.reply(200, answer_with(entries))] } {
    answer = at("http://gateway.example", 2s).ask("R 1&x", window, 7s)
    expect answer.packets == [read_packet, read_packet]
    expect answer.damage is some(why) and why.starts_with(`packets[1]: "peak": `)
  }
}
