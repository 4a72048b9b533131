// The fake gateway and the fake pager.
import json
import time
import server/scenarios { FakeResponse, PeerRequest, Peers }

with scenarios
with Peers = Services {}

// Every scene begins at this moment, so its first window ends 10 s in, with a deadline at 15 s.
pub const began = time.parse("2027-03-01T09:00:00Z") else panic("that's a time")

// A packet that the gateway sends both before and after a station's own.
pub type Decoy = last_window | next_window | other_station | disagreeing

// How a station behaves in a window.
pub data Habit {
  peak: Int = 900,
  first_peak: Int? = none,     // the peak in the first answer alone
  ready_after: Duration = 0s,  // from the window's end until the gateway has the packet
  delay: Duration = 0s,        // how long each answer takes
  copies: Size = 1,
  windows_behind: Int = 0,
  decoy: Decoy? = none,
  prefix: Text = "",    // what comes before an answer's JSON
  padded_to: Size = 0,  // the least size of an answer, in bytes

  // JSON that comes before the packets in every answer. In it, $own stands for the station and the
  // times of its own packet, and $old for those of the one before.
  first_entries: List<Text> = [],
}

// Each is a station's name and its habit.
pub type Habits = List<(Text, Habit)>

pub const shaking = Habit {}
pub const quiet = Habit { peak: 500 }
pub const still = Habit { peak: 10 }
pub const stalled = Habit { delay: 1h }

// The habit of answering with these entries alone.
pub fn sending(entries: List<Text>) -> Habit { Habit { first_entries: entries, copies: 0 } }

// Gives these stations other habits for one window.
pub fn in_window(number: Int, habits: Habits) {
  for (station, habit) in habits { Peers.script[(number, station)] = habit }
}

// Window 1 begins with the scene.
pub fn number_of(start: Moment, end: Moment) -> Int { (end - began) / (end - start) }

pub shared data Services {
  habits: Map<Text, Habit> = Map(),  // A station with no habit is quiet.
  script: Map<(Int, Text), Habit> = Map(),  // a station's habit in the window with this number
  refused: List<Text> = [],  // The pager answers 500 to a key that has one of these in it.
  asked: List<PeerRequest> = [],  // the calls to the gateway
  posted: List<PeerRequest> = [],  // the calls to the pager
  replies: List<FakeResponse> = [],  // the pager's next ones, after which it confirms at once
  pages: Map<Text, PeerRequest> = Map(),  // the first call with each key, which wakes someone
}

pub Services is Peers {
  fn respond(edit self, request: PeerRequest) -> FakeResponse {
    if request.peer == "pager" { return @page(request) }

    expect request.route == ["GET", "packets"] and request.header("authorization") is none
    @asked.push(request)
    station = request.query["station"]
    window = number_of(moment(request.query["start"]), moment(request.query["end"]))
    habit = @script.get((window, station)) else @habits.get(station) else quiet
    if habit.first_peak is some(peak) and @asked_for(station).size == 1 {
      return packets_for(request, station, Habit { ..habit, peak })
    }

    packets_for(request, station, habit)
  }
}

pub fn Services.asked_for(self, station: Str) -> List<PeerRequest> {
  @asked.filter(request => request.query["station"] == station)
}

fn Services.page(edit self, request: PeerRequest) -> FakeResponse {
  expect request.route == ["POST", "alerts"]
  expect request.header("authorization") == "Bearer placeholder-token"
  @posted.push(request)

  key = request.header("idempotency-key") else panic("an alert has no key")
  if not @pages.has(key) {
    // Nobody is paged twice for one window, except by its escalation.
    expect @pages.all(
      (earlier_key, earlier) => earlier.text_at("start") != request.text_at("start")
        or earlier_key.contains("/escalation/") != key.contains("/escalation/")
    )
    @pages[key] = request
  }

  if @refused.any(part => key.contains(part)) { return FakeResponse { status: 500 } }
  if @replies.is_empty() { FakeResponse { status: 202 } } else { @replies.remove(0) }
}

pub fn moment(text: Str) -> Moment { time.parse(text) else panic("the monitor sent a bad time") }

// Unlike a Packet, this can have any peak.
pub data Entry is json.Json { station: Text, start: Moment, end: Moment, peak: Int }

fn packets_for(request: PeerRequest, station: Str, habit: Habit) -> FakeResponse {
  start = moment(request.query["start"])
  end = moment(request.query["end"])
  lag = (end - start) * habit.windows_behind
  packet = Entry { station, start: start - lag, end: end - lag, peak: habit.peak }
  copies = if request.at - end >= habit.ready_after or habit.ready_after == 0s {
    habit.copies
  } else {
    0
  }

  decoys: List<Entry> = match habit.decoy {
    none => []
    some(:last_window) => [Entry { ..packet, start: start - (end - start), end: start }]
    some(:next_window) => [Entry { ..packet, start: end, end: end + (end - start) }]
    some(:other_station) => [Entry { ..packet, station: "T1" }]
    some(:disagreeing) => [Entry { ..packet, peak: 0 }]
  }

  packets = (decoys + List.filled(copies, packet) + decoys).map(entry => json.encode(entry))
  own = fields_for(station, start, end)
  earlier = fields_for(station, start - (end - start), start)
  list = (habit.first_entries + packets).join(",").replace("$own", own).replace("$old", earlier)
  body = "{habit.prefix}\{\"packets\":[{list}]\}"
  FakeResponse { body: body.pad_end(habit.padded_to), delay_ms: habit.delay.ms() }
}

fn fields_for(station: Str, start: Moment, end: Moment) -> Text {
  "\"station\":{json.quote(station)},\"start\":\"{start}\",\"end\":\"{end}\""
}
