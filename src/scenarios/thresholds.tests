// Sites that have thresholds of their own.
import json
import server/scenarios { Peers, start_command }
import ../main { with_stations }
import ./scene {
  FewSites, Level, column, entries, first_event, five_stations, four_sites, logged, page_at,
  pages_so_far, shorten_times, start_monitor, wait_until, window_number, with_thresholds,
}
import ./services { Habit, Services, in_window, shaking, stalled, still }

with scenarios
with Peers = Services {}

// The town's threshold is high and the ridge's is low. Every station is still.
fn with_noisy_town(scene: fn()) {
  with_stations(five_stations.map(station => (copy station, copy still)), () => {
    scenarios.write_file("etna.json", with_thresholds(four_sites, `{"town": 2000, "ridge": 100}`))
    scene()
  })
}

test "a listed site shakes only above its own threshold, be that higher or lower" {
  with_noisy_town(() => {
    in_window(1, [("R1", shaking), ("T1", Habit { peak: 2000 })])
    in_window(2, [("R1", shaking), ("T1", Habit { peak: 2001 })])
    in_window(3, [("F1", Habit { peak: 501 }), ("D1", Habit { peak: 100 })])
    in_window(4, [("F1", Habit { peak: 501 }), ("D1", Habit { peak: 101 })])
    process = start_monitor()
    wait_until(49s)
    expect column(process, "closed", 3) == ["shaking=1", "shaking=2", "shaking=1", "shaking=2"]
    expect Peers.posted.map(post => window_number(post)) == [2, 4]
    expect Peers.posted.all(post => post.int_at("threshold") == 500)

    // That's the SHA-256 of [["ridge",100],["town",2000]].
    digest = "c0aebc13845d0c6a63619e10957a11932fc2dcb0d8bde30f3c004ba179b6e795"
    expect Peers.posted.all(post => post.text_at("event").ends_with("Z/2/500/{digest}"))
    expect logged(process, "paged")[0].contains(digest)
    expect entries(page_at(0)) == [
      `{"site":"rim","station":"R1","peak":900}`,
      `{"site":"town","station":"T1","peak":2001,"threshold":2000}`,
    ]
    expect entries(page_at(1)) == [
      `{"site":"flank","station":"F1","peak":501}`,
      `{"site":"ridge","station":"D1","peak":101,"threshold":100}`,
    ]
  })
}

test "a noisy town neither escalates an episode nor keeps it open, and a still ridge counts" {
  with_noisy_town(() => {
    in_window(1, [("F1", shaking), ("R2", shaking)])
    in_window(2, [("F1", shaking), ("R2", shaking), ("D1", Habit { peak: 150 })])
    for number in 3..=4 { in_window(number, [("F1", shaking)]) }
    Peers.habits["T1"] = Habit { peak: 1500 }
    _ = start_monitor("--clear-after 2 --escalate 3")
    wait_until(69s)
    expect pages_so_far() == "onset 1, escalation 2, clear 4"
    expect entries(page_at(1)) == [
      `{"site":"flank","station":"F1","peak":900}`,
      `{"site":"ridge","station":"D1","peak":150,"threshold":100}`,
      `{"site":"rim","station":"R2","peak":900}`,
    ]
    expect Peers.posted.all(post => not post.body.contains("town"))
  })
}

test "a silent site counts against calm only if it had shaken by its own threshold" {
  (station, peak, expected) =
    each(("D1", 101, "onset 1, clear 3"), ("T1", 2000, "onset 1, clear 2"))
  with_noisy_town(() => {
    in_window(1, [("R1", shaking), ("F1", shaking), (station, Habit { peak })])
    in_window(2, [("F1", shaking), (station, stalled)])
    _ = start_monitor("--clear-after 1")
    wait_until(39s)
    expect pages_so_far() == expected
  })
}

test "with no thresholds, or empty ones, a page and the log have no trace of them" {
  with_stations([("R1", shaking), ("T1", Habit { peak: 1500, delay: 300ms })], () => {
    scenarios.write_file("etna.json", each(copy four_sites, with_thresholds(four_sites, "\{\}")))
    process = start_monitor()
    wait_until(19s)
    [post] = Peers.posted else panic("there should be one alert")
    expect post.body
      == "\{\"event\":\"{first_event}\","
        + `"network":"etna","start":"2027-03-01T09:00:00.000Z","end":"2027-03-01T09:00:10.000Z",`
        + `"threshold":500,"quorum":2,"sites":[{"site":"rim","station":"R1","peak":900},`
        + `{"site":"town","station":"T1","peak":1500}]}`
    expect shorten_times(process.stderr()).lines()[1..] == [
      "started window=00:00 sites=4 stations=5",
      "closed window=00:00 reporting=4/4 shaking=2",
      `alert window=00:00 sites="rim,town"`,
      "paged event=etna/00:00/00:10/2/500",
    ]
  })
}

// A site's own threshold, and the peaks of its two stations.
data Ground { threshold: Level?, first: Level, second: Level }

test "for any thresholds and peaks, the sites that shook are counted, and a page shows why" (
  grounds: [Ground; 3],
  common: Level,
  needed: FewSites,
) {
  set_time_limit(120s)
  var sites = Map<Text, List<Text>>(), thresholds = Map<Text, Int>(), habits = List<(Text, Habit)>()
  var shaken = Set<Text>(), fair_entries = Set<Text>()
  for index, ground in grounds {
    site = "s{index}"
    var own = ""
    if ground.threshold is some(threshold) {
      thresholds[site] = threshold
      own = ",\"threshold\":{threshold}"
    }

    for (station, peak) in [("A{index}", ground.first), ("B{index}", ground.second)] {
      sites.get_or_insert(site, []).push(station)
      habits.push((station, Habit { peak }))
      if peak > (ground.threshold else common) {
        shaken.add(site)
        fair_entries.add("\{\"site\":\"{site}\",\"station\":\"{station}\",\"peak\":{peak}{own}\}")
      }
    }
  }

  file =
    json.object().put("name", "etna").put("sites", sites).put("thresholds", thresholds).finish()
  with_stations(habits, () => {
    scenarios.write_file("etna.json", file)
    wait_until(6s)
    process = start_command("etna.json --threshold {common} --quorum {needed}")
    wait_until(19s)
    expect logged(process, "closed") == ["closed window=00:00 reporting=3/3 shaking={shaken.size}"]
    expect Peers.posted.size == Int(shaken.size >= needed)
    for post in Peers.posted {
      expect post.int_at("threshold") == common and entries(post).size == needed
      expect entries(post).all(entry => fair_entries.has(entry))
    }
  })
}
