// Which pages share an event's id, from one run or monitor to another.
import json
import server/scenarios { PeerRequest, Peers, move_clock, start_command }
import ../main { with_stations }
import ./scene {
  Level, etna, first_event, logged, five_stations, four_sites, start_monitor, two_sites, wait_until,
  with_story, with_thresholds,
}
import ./services { Habit, Services, in_window, shaking }

with scenarios
with Peers = Services {}

test "a restart, or a second monitor, pages nobody twice" {
  with_stations(two_sites, () => {
    first = start_monitor()
    _ = start_monitor()
    wait_until(12s)
    first.signal(:kill)
    Peers.habits = Map.of_pairs([("R2", shaking), ("T1", shaking)])
    _ = start_monitor()
    wait_until(19s)
    expect Peers.posted.size == 3 and Peers.pages.keys() == [first_event]
  })
}

test "a restart pages nobody twice if the new thresholds judge every site as before" {
  with_stations(two_sites, () => {
    first = start_monitor()
    wait_until(12s)
    first.signal(:kill)
    scenarios.write_file("etna.json", with_thresholds(etna, `{"rim": 500}`))
    _ = start_monitor()
    wait_until(19s)
    expect Peers.posted.size == 2 and Peers.pages.keys() == [first_event]
  })
}

test "the network's name is encoded in the event's id, so that any name can go in a header" {
  with_stations(two_sites, () => {
    scenarios.write_file("etna.json", etna.replace("etna", `Etna/süd 100%\n`))
    _ = start_monitor()
    wait_until(19s)
    [post] = Peers.posted else panic("there should be one alert")
    event = first_event.replace("etna", "Etna%2Fs%C3%BCd%20100%25%0A")
    expect post.header("idempotency-key") == event and post.text_at("event") == event
    expect post.text_at("network") == "Etna/süd 100%\n"
  })
}

test "the log puts an encoded id in quotes, except with episodes" {
  id = "s%C3%BCd/00:00/00:10/2/500"
  (options, shown) = each(("", "\"{id}\""), ("--clear-after 1", copy id))
  with_stations(two_sites, () => {
    scenarios.write_file("etna.json", etna.replace("etna", "süd"))
    process = start_monitor(options)
    wait_until(19s)
    expect logged(process, "paged") == ["paged event={shown}"]
  })
}

// Runs a monitor through windows 1 and 2, and returns its pages. The scene then begins again.
fn pages_of_run(network: Str, options: Str) -> List<PeerRequest> {
  scenarios.write_file("etna.json", network)
  wait_until(6s)
  process = start_command("etna.json --quorum 2 {options}")
  wait_until(21s)
  process.signal(:kill)
  move_clock(-20s)
  replace(edit Peers.pages, Map()).values()
}

fn episode_ids(network: Str) -> List<Text> {
  pages = pages_of_run(network, "--threshold 500 --clear-after 1 --escalate 3")
  ids = pages.map(post => post.text_at("event")).sorted()
  [onset, escalation, clear] = ids else panic("there should be three pages")
  expect escalation == "{onset}/escalation/3" and clear.ends_with("/clear")
  expect pages.all(post => post.text_at("episode") == onset)
  expect pages.all(post => post.header("idempotency-key") == post.text_at("event"))
  ids
}

test "monitors share an episode's ids only if they judge every site by the same threshold" {
  set_time_limit(120s)
  with_story("", () => {
    in_window(1, five_stations.map(station => (copy station, Habit { peak: 9000 })))
    plain = episode_ids(four_sites)
    expect plain[0] == first_event
    for thresholds in [`{}`, `{"town": 500}`] {
      expect episode_ids(with_thresholds(four_sites, thresholds)) == plain
    }

    listed = episode_ids(with_thresholds(four_sites, `{"town": 2000, "ridge": 100}`))
    expect episode_ids(with_thresholds(four_sites, `{"ridge": 100, "rim": 500, "town": 2000.0}`))
      == listed

    var seen = Set.of(plain + listed)
    for thresholds in [
      `{"town": 100, "ridge": 2000}`,
      `{"town": 2000}`,
      `{"town": 2001}`,
      `{"rim": 2000}`,
    ] {
      seen.extend(episode_ids(with_thresholds(four_sites, thresholds)))
    }

    expect seen.size == 3 * 6
  })
}

// A monitor's --threshold, its sites' own, and whether its file lists everything backward.
data Judge { common: Level, own: [Level?; 3], is_reversed: Bool }

fn Judge.event(self) -> Text {
  var sites = Map<Text, List<Text>>(), thresholds = Map<Text, Int>()
  for index in if @is_reversed { [2, 1, 0] } else { [0, 1, 2] } {
    // These would run together in a careless list of names and numbers.
    site = ["a", "a1", `a",1],["a1`][index]
    sites[site] = ["S{index}"]
    if @own[index] is some(threshold) { thresholds[site] = threshold }
  }

  file = json.object().put("name", "etna").put("sites", sites).put("thresholds", thresholds)
  pages_of_run(file.finish(), "--threshold {@common}")[0].text_at("event")
}

fn Judge.levels(self) -> List<Int> { @own.map(own => own else @common) }

test "for any thresholds, two monitors share an event exactly if they judge alike" (
  judge: Judge,
  other: Judge,
) {
  set_time_limit(120s)
  with_stations([], () => {
    event = judge.event()
    plain = first_event.replace("/500", "/{judge.common}")
    expect (event == plain) == judge.levels().all(level => level == judge.common)
    expect event.size <= plain.size + 70

    // Drawn ones seldom agree, so it's also compared with its nearest neighbors.
    var spelled_out = Judge { ..judge, is_reversed: not judge.is_reversed }
    for index, level in judge.levels() { spelled_out.own[index] = level }
    var changed = copy judge
    changed.own[other.common % 3] = (judge.levels()[other.common % 3] + 1) % 4
    for second in [other, spelled_out, changed] {
      expect (second.event() == event)
        == (second.common == judge.common and second.levels() == judge.levels())
    }
  })
}
