// What the tests in this folder share. They run the real main against the fake services, on a
// simulated network and clock. `with_stations`, in main.tests, begins each one's scene.
import json
import sim
import server/scenarios { HostProcess, PeerRequest, Peers, peer_address, start_command, wait }
import ../main { with_stations }
import ./services {
  Habit, Habits, Services, began, in_window, moment, number_of, shaking, stalled, still,
}

with scenarios
with Peers = Services {}

// ## The networks

pub const etna = `{"name": "etna", "sites": {"rim": ["R1", "R2"], "flank": ["F1"], "town": ["T1"]}}`

pub const four_sites = `{"name": "etna", "sites": {"rim": ["R1", "R2"], "flank": ["F1"], "ridge": ["D1"], "town": ["T1"]}}`
pub const five_stations: List<Text> = ["R1", "R2", "F1", "D1", "T1"]

pub fn with_thresholds(network: Str, thresholds: Str) -> Text {
  "{network.trim_suffix("\}")}, \"thresholds\": {thresholds}\}"
}

// These make a quorum 300 ms after each window's end.
pub const two_sites: Habits = [("R1", shaking), ("F1", Habit { peak: 501, delay: 300ms })]
pub const first_event = "etna/2027-03-01T09:00:00.000Z/2027-03-01T09:00:10.000Z/2/500"

// ## Running the monitor

pub fn with_program(program: concurrent fn() -> u8, habits: Habits, scene: fn()) {
  sim.set_max_delay(0ms)
  Peers.habits = Map.of_pairs(habits)
  variables: [Str] = [
    "GATEWAY_URL={peer_address("gateway")}",
    "PAGER_URL={peer_address("pager")}",
    "PAGER_TOKEN=placeholder-token",
  ]
  scenarios.run(program, autostart: false, settings: variables, files: [("etna.json", etna)], scene)
}

// Watches four sites. `story` has a word for each window, and is short for a call of `in_window`
// for each. The first letter of a station's name makes it shake, or in lower case stall. The others
// are still.
pub fn with_story(story: Str, scene: fn()) {
  with_stations([], () => {
    scenarios.write_file("etna.json", four_sites)
    for index, word in story.words().list() {
      in_window(index + 1, five_stations.map(station => (copy station, habit_in(word, station))))
    }

    scene()
  })
}

fn habit_in(word: Str, station: Str) -> Habit {
  letter = station.first_bytes(1)
  if word.contains(letter) {
    shaking
  } else if word.contains(letter.lower_ascii()) {
    stalled
  } else {
    still
  }
}

// It starts 6 s in, when the deadline of the window before has passed.
pub fn start_monitor(options: Str = "") -> HostProcess {
  wait_until(6s)
  start_command("etna.json --threshold 500 --quorum 2 {options}")
}

pub fn wait_until(elapsed: Duration) { wait(max(began + elapsed - Clock.now(), 0s)) }

// ## Reading the log

// Leaves out the date and the hour.
pub fn shorten_times(text: Str) -> Text { text.replace("2027-03-01T09:", "").replace(".000Z", "") }

// Returns the log's lines of one kind, with their times shortened.
pub fn logged(process: HostProcess, kind: Str) -> List<Text> {
  log = shorten_times(process.stderr())
  log.lines().filter(line => line.starts_with("{kind} ")).map(line => copy line)
}

// Returns the start of each line of one kind, up to its colon.
pub fn headings(process: HostProcess, kind: Str) -> List<Text> {
  logged(process, kind).map(line => copy line.cut_text(": ").0)
}

// Returns the word at `index` in each line of one kind.
pub fn column(process: HostProcess, kind: Str, index: Int) -> List<Text> {
  logged(process, kind).map(line => copy line.words().list()[index])
}

// Returns the kind of each line.
pub fn first_words(process: HostProcess) -> List<Text> {
  process.stderr().lines().map(line => copy line.cut(' ').0)
}

// ## Reading the pages

pub fn window_number(post: PeerRequest) -> Int {
  number_of(moment(post.text_at("start")), moment(post.text_at("end")))
}

// Returns the pages so far, as in "onset 1, clear 4".
pub fn pages_so_far() -> Text {
  Peers.pages.values().map(post => "{post.text_at("kind")} {window_number(post)}").join(", ")
}

pub fn page_at(index: Int) -> PeerRequest { Peers.pages.values()[index] }

// Whether it came this long into the scene, or just after.
pub fn was_posted_at(post: PeerRequest, elapsed: Duration) -> Bool {
  0s <= post.at - (began + elapsed) < 50ms
}

pub fn posted_clears() -> List<PeerRequest> {
  Peers.posted.filter(post => post.text_at("kind") == "clear")
}

// Returns the JSON of each entry in a page's `sites`, in the order of their names.
pub fn entries(post: PeerRequest) -> List<Text> {
  json.parse(post.body).at("sites").items().map(entry => "{entry.json()}").sorted()
}

// ## Drawn values

pub type FewSites = Int where 1 <= it <= 3

pub type Tenths = Int where 0 <= it <= 400

// These are few, so that peaks and thresholds often tie.
pub type Level = Int where 0 <= it <= 3
