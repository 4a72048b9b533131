// The service that holds the stations' packets. README.md describes its API.
import json { Json }
import web
import ./quorum { Packet }
import ./windows { Window }

// Room for hundreds of packets. It keeps one babbling station from taking the others' time.
const max_answer_bytes = 64 << 10

// `timeout` is how long an answer has before the station is asked again.
pub type Gateway { api: web.Client, pub readonly timeout: Duration }

// The client doesn't retry by itself, since only the caller knows the deadline.
pub fn at(url: Url, timeout: Duration) -> Gateway {
  network = web.Network { connect_timeout: timeout }
  Gateway { api: web.Client { site: web.site(url), network }, timeout }
}

data Answer is Json { packets: List<Packet> }

// Asks once for a station's packet. The answer may lack it, repeat it or have others too.
pub fn Gateway.ask(self, station: Str, window: Window, time_limit: Duration) -> List<Packet> {
  @api.request("/packets?station={station}&start={window.start}&end={window.end}", web.Request {
    timeout: time_limit,
    max_body: max_answer_bytes,
  }).parse_json<Answer>().packets
}
