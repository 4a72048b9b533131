const window = Window {
  start: Moment.from_seconds(100),
  end: Moment.from_seconds(110),
  deadline: Moment.from_seconds(115),
}

const packet =
  `{"station":"R 1&x","start":"1970-01-01T00:01:40Z","end":"1970-01-01T01:01:50+01:00","peak":7}`

const read_packet = Packet { station: "R 1&x", start: window.start, end: window.end, peak: 7 }

fn answer_with(packet_json: Str) -> Text { "\{\"packets\":[{packet_json}]\}" }

fn ask_and_read() -> Answer {
  at("http://gateway.example", 2s).ask("R 1&x", window, 7s).read()
}

test "the request names the station and the window, and the packets are read" {
  var http = web.FakeHttp { replies: [web.reply(200, answer_with(packet))] }
  with Http = edit http {
    expect ask_and_read() == Answer { packets: [read_packet], damage: none }
  }

  expect http.sent[0].url.contains("/packets?station=R%201%26x&start=1970-01-01T00%3A01%3A40")
}

test "an error, or an answer that isn't whole JSON with a list, gives no packets" {
  reply = each(
    web.reply(503, answer_with(packet)),
    web.reply(200, "<html>"),
    web.reply(200, answer_with(packet).trim_suffix("\}")),
    web.reply(200, answer_with(packet + ",nan")),
    web.reply(200, "[{packet}]"),
    web.reply(200, "\{\"packets\":{packet}\}"),
    web.reply(200, `{"packets":null}`),
    web.reply(200, `{}`),
  )
  with Http = web.FakeHttp { replies: [reply] } { expect ask_and_read() fails error.Error { .. } }
}

test "damaged entries are left out, and the first is described" {
  peak = each(":-7", ":1e99", ":null", ":NaN", ":Infinity", ":-Infinity")
  entries = [packet, packet.replace(":7", peak), "7", packet].join(",")
  with Http = web.FakeHttp { replies: [web.reply(200, answer_with(entries))] } {
    answer = ask_and_read()
    expect answer.packets == [read_packet, read_packet]
    expect answer.damage is some(why) and why.starts_with(`packets[1]: "peak": `)
  }
}

fn read(body: [u8]) -> Answer {
  with Http = web.FakeHttp { replies: [:response(web.Response { status: 200, body })] } {
    ask_and_read()
  }
}

test "a NaN, a comment or a trailing comma costs no packet, unless the answer is cut short" {
  body = "\{\"age\":NaN,/* x */\"packets\":[{packet},-Infinity,// y\n{packet},],\}"
  expect read(body).packets == [read_packet, read_packet]
  for size in 0..body.size { expect read(body[..size]) fails error.Error { .. } }
}

test "an answer that isn't UTF-8 is dropped whole, wherever the bad byte is" {
  (before, after) = each((`"a":"`, `",`), ("/*", "*/"), ("//", "\n"))
  var body = concat(["\{{before}?{after}\"packets\":[{packet}]\}"])
  expect read(body).packets == [read_packet]
  body[1 + before.size] = 0xff
  expect read(body) fails error.Error { .. }
}

test "a glance at an answer finds the window's packet, however its times are spelled" {
  end = each(
    "1970-01-01T00:01:50Z",
    "1970-01-01t00:01:50.000000000z",
    "1970-01-01 00:01:50.0000001Z",
    "1969-12-31T23:31:50-00:30",
    `1970-01-01T01:01:50\u002b01:00`,
  )
  own = packet.replace("1970-01-01T01:01:50+01:00", end)
  earlier = packet.replace("01:50+", "01:40+")
  for (entries, has_own) in [(earlier, false), ("{earlier},\"\\\"\",{own}", true)] {
    with Http = web.FakeHttp { replies: [web.reply(200, answer_with(entries))] } {
      reply = at("http://gateway.example", 2s).ask("R 1&x", window, 7s)
      expect reply.may_be_for(window) == has_own
        and reply.read().packets.has(read_packet) == has_own
    }
  }
}

// Returns the peak that's read, or none if the entry is damaged.
fn read_peak(written: Str) -> Int? {
  answer = read(answer_with(packet.replace(":7", ":{written}")))
  expect answer.packets.is_empty() == (answer.damage is not none)
  answer.packets.first()?.peak
}

type Places = Int where 0 <= it <= 25
type Shift = Int where -25 <= it <= 25

// The point is moved `shift` places to the left, and the exponent makes up for that.
data Spelling { shift: Shift, trailing_zeros: Places, is_capital: Bool, has_plus: Bool }

fn Spelling.write(self, whole: u64, fraction: Str) -> Text {
  digits = "0".repeat(25) + "{whole}{fraction}" + "0".repeat(25)
  point = 25 + "{whole}".size - @shift
  after = ("1" + digits[point..]).trim_chars("0")[1..] + "0".repeat(@trailing_zeros)

  var written = copy digits[min(digits.skip(0, "0"), point - 1)..point]
  if not after.is_empty() { written.add(".{after}") }
  written.add(if @is_capital { "E" } else { "e" })
  if @has_plus and @shift >= 0 { written.add("+") }
  "{written}{@shift}"
}

test "however a peak is spelled, it's sound exactly if it's whole, 0 or more, and less than 2^63" (
  drawn: u64,
  spelling: Spelling,
  zeros: Places,
) {
  whole: u64 = each(drawn, drawn % 1000 * 1000, 0, (1 << 63) - 1, 1 << 63)
  written = spelling.write(whole, "")
  expect read_peak(written) == Int.of(whole)
  expect read_peak("-{written}") == if whole == 0 { some(0) } else { none }
  expect read_peak(spelling.write(whole, "0".repeat(zeros) + "1")) is none
}

test "no number of digits, and no size of exponent, changes a peak's value" {
  (zeros, nines) = ("0".repeat(60_000), "9".repeat(60_000))
  expect read_peak("9{zeros}e-59998") == 900 and read_peak("0.{zeros}9e60003") == 900
  expect read_peak("9e{zeros}2") == 900 and read_peak("0e{nines}") == 0
  expect read_peak("9e{nines}") is none and read_peak("9e-{nines}") is none
  expect read_peak("9e18446744073709551618") is none  // That's 2^64 + 2.
}

test "a peak in quotes is read only if it has 16 or more significant digits, and no exponent" {
  expect read_peak(`"1000000000000000"`) == 1_000_000_000_000_000
  expect read_peak(`"900.0000000000000"`) == 900
  for written in [`"100000000000000"`, `"0000000000000900"`, `"1.234567890123456e15"`] {
    expect read_peak(written) is none
  }
}
