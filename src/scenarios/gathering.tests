// Asking the stations, and which readings count.
import server/scenarios { Peers, set_peer, start_command }
import ../main { with_stations }
import ./scene { FewSites, column, first_event, logged, start_monitor, wait_until, was_posted_at }
import ./services { Decoy, Habit, Habits, Services, quiet, shaking, stalled }

with scenarios
with Peers = Services {}

test "each station is asked once for each window, and quiet ground raises no alert" {
  with_stations([], () => {
    process = start_monitor()
    wait_until(29s)
    expect logged(process, "closed") == [
      "closed window=00:00 reporting=3/3 shaking=0",
      "closed window=00:10 reporting=3/3 shaking=0",
    ]
    expect Peers.asked.size == 8 and Peers.posted.is_empty()
  })
}

test "one site is no quorum, with two stations and repeated packets" {
  with_stations([("R1", Habit { copies: 5 }), ("R2", shaking)], () => {
    process = start_monitor()
    wait_until(19s)
    expect logged(process, "closed") == ["closed window=00:00 reporting=3/3 shaking=1"]
    expect Peers.posted.is_empty()
  })
}

test "a window is blind only if fewer sites than the quorum reported, however many stations did" {
  is_town_stalled = each(false, true)
  with_stations([("F1", stalled), ("T1", if is_town_stalled { stalled } else { quiet })], () => {
    process = start_monitor()
    wait_until(19s)
    expect logged(process, "blind").size == Int(is_town_stalled)
  })
}

test "a window with no gateway is logged as blind, and the next one is watched" {
  with_stations([], () => {
    set_peer("gateway", each(:down, :drop, :stall, :status(500)))
    process = start_monitor()
    wait_until(19s)
    set_peer("gateway", :ok)
    wait_until(29s)
    expect logged(process, "blind").size == 1 and logged(process, "missing").size == 4
    expect logged(process, "closed")[1] == "closed window=00:10 reporting=3/3 shaking=0"
  })
}

// ## Deadlines

test "a packet that reaches the gateway just before the deadline counts" {
  with_stations([("R1", shaking), ("F1", Habit { ready_after: 4900ms })], () => {
    process = start_monitor()
    wait_until(19s)
    expect logged(process, "alert") == [`alert window=00:00 sites="rim,flank"`]
  })
}

test "a reading that arrives after its deadline is logged, and counts in no window" {
  with_stations([("R1", shaking), ("F1", Habit { delay: 12s })], () => {
    process = start_monitor("--timeout 20s")
    wait_until(33s)
    expect logged(process, "late").size == 2
    expect logged(process, "late")[0]
      .starts_with("late window=00:00 station=F1 peak=900 arrived=00:22")
    expect logged(process, "closed") == [
      "closed window=00:00 reporting=2/3 shaking=1",
      "closed window=00:10 reporting=2/3 shaking=1",
    ]
    expect Peers.posted.is_empty()
  })
}

test "a packet left over from the last window is late, and doesn't count in this one" {
  with_stations([("R1", shaking), ("F1", Habit { windows_behind: 1 })], () => {
    process = start_monitor()
    wait_until(29s)
    expect logged(process, "late").any(line => line.starts_with("late window=00:00 station=F1"))
    expect Peers.posted.is_empty()
  })
}

test "a stalled station is retried until the deadline, and then logged as missing" {
  with_stations([("T1", stalled)], () => {
    process = start_monitor()
    wait_until(19s)
    expect Peers.asked_for("T1").size == 3
    expect logged(process, "missing") is [line]
      and line.contains("station=T1: ")
      and line.contains("no response arrived in time")
    expect logged(process, "blind").is_empty()
  })
}

fn all_stations(habit: Habit) -> Habits {
  [("R1", habit), ("R2", habit), ("F1", habit), ("T1", habit)]
}

test "a gateway that's slower than the timeout is heard, if it meets the deadline" {
  delay = each(2200ms, 4s)
  with_stations(all_stations(Habit { delay }), () => {
    process = start_monitor()
    wait_until(19s)
    expect Peers.posted is [post] and was_posted_at(post, 10s + delay)
    expect logged(process, "closed") == ["closed window=00:00 reporting=3/3 shaking=3"]
  })
}

test "a gateway that's slower than the grace has its readings logged as late" {
  with_stations(all_stations(Habit { delay: 5500ms }), () => {
    process = start_monitor()
    wait_until(19s)
    expect column(process, "late", 2).sorted()
      == ["station=F1", "station=R1", "station=R2", "station=T1"]
    expect logged(process, "blind").size == 1 and Peers.posted.is_empty()
  })
}

// ## Packets that weren't asked for

test "a station's own packet counts among old ones, strays, or quiet ones that disagree" {
  crowded = Habit { decoy: each(Decoy.all) }
  with_stations([("R1", shaking), ("F1", crowded)], () => {
    process = start_monitor()
    wait_until(19s)
    expect logged(process, "closed") == ["closed window=00:00 reporting=3/3 shaking=2"]
    expect Peers.pages.keys() == [first_event] and Peers.asked.size == 4
  })
}

test "a stuck station is still heard just before the deadline, and its old packets are logged" {
  set_time_limit(120s)
  stuck = Habit { first_entries: List.filled(600, `{$old,"peak":10}`), ready_after: 4900ms }
  with_stations([("R1", shaking), ("F1", stuck)], () => {
    process = start_monitor()
    wait_until(19s)
    expect Peers.pages.keys() == [first_event]
    expect logged(process, "late").size == 600 * Peers.asked_for("F1").size
  })
}

test "a packet for another window or station is logged as stray, and doesn't count" {
  (decoy, expected) = each(
    (Decoy.next_window, "stray window=00:10 station=F1 peak=900 arrived=00:10"),
    (Decoy.other_station, "stray window=00:00 station=T1 peak=900 arrived=00:10"),
  )
  with_stations([("R1", shaking), ("F1", Habit { decoy, copies: 0 })], () => {
    process = start_monitor()
    wait_until(19s)
    strays = logged(process, "stray")
    expect strays.size == 2 * Peers.asked_for("F1").size
    expect strays[0].starts_with(expected) and strays[0].ends_with(" asked=F1")
    expect logged(process, "missing")
      == ["missing window=00:00 station=F1: the gateway had no packet"]
    expect logged(process, "closed") == ["closed window=00:00 reporting=2/3 shaking=1"]
    expect logged(process, "late").is_empty() and Peers.posted.is_empty()
  })
}

// ## Any mix of stations

// `answers_at` is when a station's packet first arrives, counted from the window's end.
table Character | habit: Habit                   | answers_at: Duration? {
  calm          | quiet                          | none
  prompt        | Habit {}                       | 0s
  repetitive    | Habit { copies: 3, delay: 1s } | 1s
  slow          | Habit { delay: 4900ms }        | 4900ms
  too_slow      | Habit { delay: 5100ms }        | 5100ms
  behind        | Habit { windows_behind: 1 }    | none
  stuck         | stalled                        | none
}

test "the page is sent when the quorum's last site answers in time, and otherwise never" (
  r1: Character,
  r2: Character,
  f1: Character,
  t1: Character,
  needed: FewSites,
) {
  set_time_limit(120s)
  site_times = [[r1, r2][..], [f1][..], [t1][..]]
    .filter_map(site => site.filter_map(station => station.answers_at).min())
    .filter(elapsed => elapsed <= 5s)
    .sorted()

  with_stations([("R1", r1.habit), ("R2", r2.habit), ("F1", f1.habit), ("T1", t1.habit)], () => {
    wait_until(6s)
    _ = start_command("etna.json --threshold 500 --quorum {needed} --timeout 6s")
    wait_until(19s)
    if site_times.get(needed - 1) is some(due) {
      expect Peers.posted is [post] and was_posted_at(post, 10s + due)
    } else {
      expect Peers.posted.is_empty()
    }
  })
}
