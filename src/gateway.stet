// The service that holds the stations' packets. README.md describes its API.
import json { Json }
import web
import ./quorum { Packet }
import ./windows { Window }

// Room for hundreds of packets. It keeps one babbling station from taking the others' time.
const max_answer_bytes = 64 << 10

pub type Gateway { api: web.Client }

// The client doesn't retry by itself, since only the caller knows the deadline.
pub fn at(url: Url, timeout: Duration) -> Gateway {
  Gateway { api: web.Client { site: web.site(url), timeout } }
}

data Answer is Json { packets: List<Packet> }

// Asks once for a station's packet. The answer may lack it, repeat it or have others too.
pub fn Gateway.ask(self, station: Str, window: Window) -> List<Packet> {
  @api.request("/packets?station={station}&start={window.start}&end={window.end}", web.Request {
    max_body: max_answer_bytes,
  }).parse_json<Answer>().packets
}
