// The service that holds the stations' packets. README.md describes its API.
import json { Json }
import web
import ./quorum { Packet }
import ./windows { Window }

// Room for hundreds of packets. It keeps one babbling station from taking the others' time.
const max_answer_bytes = 64 << 10

const emptiest_packet = `{"station":"","start":"","end":"","peak":0}`

// `timeout` is how long an answer has before the station is asked again.
pub type Gateway { api: web.Client, pub readonly timeout: Duration }

// The client doesn't retry by itself, since only the caller knows the deadline.
pub fn at(url: Url, timeout: Duration) -> Gateway {
  network = web.Network { connect_timeout: timeout }
  Gateway { api: web.Client { site: web.site(url), network }, timeout }
}

// The entries are left unread here, so that nothing inside one can spoil the others.
data Body is Json { packets: List<json.RawJson> }

// `damage` says what's wrong with the first entry that isn't a packet.
pub data Answer { packets: List<Packet>, damage: LogLine? }

// Asks once for a station's packet. The answer may lack it, repeat it or have others too.
pub fn Gateway.ask(self, station: Str, window: Window, time_limit: Duration) -> Answer {
  call = web.Request { timeout: time_limit, max_body: max_answer_bytes }
  response = @api.request("/packets?station={station}&start={window.start}&end={window.end}", call)
  read_entries(response.parse_json<Body>().packets)
}

fn read_entries(entries: [json.RawJson]) -> Answer {
  var answer = Answer { packets: [], damage: none }
  for index, entry in entries {
    // An answer can have 32,000 scraps, and finding the fault in each would hold up other stations.
    if answer.damage is not none and entry.text().size < emptiest_packet.size { continue }

    answer.packets.push(entry.decode<Packet>() catch e {
      if answer.damage is none { answer.damage = "packets[{index}]: {e}" }
      continue
    })
  }

  answer
}
