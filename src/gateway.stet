// The service that holds the stations' packets. README.md describes its API.
import error
import json { Json }
import time
import web
import ./quorum { Packet }
import ./windows { Window }

// Room for hundreds of packets. It bounds the memory that one answer takes, and the work of reading
// it.
const max_answer_bytes = 64 << 10

const emptiest_packet = `{"station":"","start":"","end":"","peak":0}`
const shortest_time = "1970-01-01T00:00:00Z"

// `timeout` is how long an answer has before the station is asked again.
pub type Gateway { api: web.Client, pub readonly timeout: Duration }

// The client doesn't retry by itself, since only the caller knows the deadline.
pub fn at(url: Url, timeout: Duration) -> Gateway {
  network = web.Network { connect_timeout: timeout }
  Gateway { api: web.Client { site: web.site(url), network }, timeout }
}

// The entries are left unread here, so that nothing inside one can spoil the others.
data Body is Json { packets: List<json.RawJson> }

// The peak is left unread too, since the decoder refuses a whole number that has an exponent.
data Entry is Json { station: Text, start: Moment, end: Moment, peak: json.RawJson }

// `damage` says what's wrong with the first entry that isn't a packet.
pub data Answer { packets: List<Packet>, damage: LogLine? }

// An answer that has come, but hasn't been read.
pub type Reply { response: web.Response }

// Asks once for a station's packet. The answer may lack it, repeat it or have others too.
pub fn Gateway.ask(self, station: Str, window: Window, time_limit: Duration) -> Reply {
  // An answer that's too long is a reply too, so that its size is seen. It's dropped as it's read.
  call = web.Request { timeout: time_limit, max_body: max_answer_bytes, truncate_body: true }
  response = @api.request("/packets?station={station}&start={window.start}&end={window.end}", call)
  Reply { response }
}

pub fn Reply.size(self) -> Size { @response.body.size }

// Returns false only if there's no packet for this window, since no string is the time of its end.
// That takes a fraction of the time that reading does.
pub fn Reply.may_be_for(self, window: Window) -> Bool {
  @response.body.split('"').any(piece => {
    piece.size >= shortest_time.size and (piece.has('\\') or time.parse(piece) == window.end)
  })
}

pub fn Reply.read(take self) -> Answer {
  if @response.truncated {
    fail error.other("the response was too large, because it's over 64 KiB")
  }

  // `text` fails unless it's all UTF-8, even in a comment, which `make_strict` would drop unseen.
  @response.body = json.make_strict(@response.text(), :null)
  read_entries(@response.parse_json<Body>().packets)
}

fn read_entries(entries: [json.RawJson]) -> Answer {
  var answer = Answer { packets: [], damage: none }
  for index, entry in entries {
    // An answer can have 32,000 scraps, and finding the fault in each would hold up other stations.
    if answer.damage is not none and entry.text().size < emptiest_packet.size { continue }

    answer.packets.push(to_packet(entry.decode<Entry>()) catch e {
      if answer.damage is none { answer.damage = "packets[{index}]: {e}" }
      continue
    })
  }

  answer
}

fn to_packet(take entry: Entry) -> Packet {
  peak = json.parse(entry.peak.text()).root().decimal(0, Int.max_value(), places: 0) catch _ {
    fail error.other(`"peak": must be a whole number, 0 or more and less than 2^63`)
  }

  Packet { station: entry.station, start: entry.start, end: entry.end, peak }
}
