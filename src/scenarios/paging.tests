// Sending an alert until the pager confirms it.
import server/scenarios { Behavior, FakeResponse, Peers, set_peer, set_peer_behavior, wait }
import ../main { with_stations }
import ./scene {
  first_event, first_words, logged, start_monitor, two_sites, wait_until, was_posted_at,
}
import ./services { Habit, Services, in_window, moment, shaking, stalled }

with scenarios
with Peers = Services {}

test "the alert goes out as the quorum completes, while other stations are stalled" {
  with_stations(two_sites + [("R2", stalled), ("T1", stalled)], () => {
    process = start_monitor()
    wait_until(19s)
    [post] = Peers.posted else panic("there should be one alert")
    expect was_posted_at(post, 10300ms)
    expect post.header("idempotency-key") == first_event
    expect post.body
      == "\{\"event\":\"{first_event}\","
        + `"network":"etna","start":"2027-03-01T09:00:00.000Z","end":"2027-03-01T09:00:10.000Z",`
        + `"threshold":500,"quorum":2,"sites":[{"site":"rim","station":"R1","peak":900},`
        + `{"site":"flank","station":"F1","peak":501}]}`
    expect logged(process, "paged").size == 1
  })
}

test "a station that's stalled in earlier windows doesn't delay the alerts of later ones" {
  with_stations(two_sites + [("T1", stalled)], () => {
    _ = start_monitor("--timeout 5m")
    wait_until(59s)
    expect Peers.posted.size == 5
    expect Peers.posted.all(post => post.at - moment(post.text_at("end")) < 350ms)
  })
}

// ## Resending

test "an alert whose reply is lost is sent again as the same event" {
  with_stations(two_sites + [("T1", Habit { delay: 1s })], () => {
    set_peer_behavior("pager", Behavior { delay: 1m })
    _ = start_monitor()
    wait_until(19s)
    Peers.habits = Map()
    wait_until(29s)
    expect Peers.posted.size == 3 and Peers.pages.keys() == [first_event]
    expect Peers.posted.all(post => post.body == Peers.posted[0].body)
  })
}

test "alerts outlast a pager that's out of order, and the watch goes on meanwhile" {
  with_stations(two_sites, () => {
    set_peer("pager", each(:down, :stall, :status(401), :status(500)))
    process = start_monitor()
    wait_until(39s)
    expect logged(process, "closed").size == 3 and logged(process, "paged").is_empty()

    Peers.habits = Map()
    set_peer("pager", :ok)
    wait(20s)
    expect Peers.pages.size == 3 and logged(process, "paged").size == 3
    expect not process.stderr().contains("placeholder-token")
  })
}

test "resends go from 250 ms to 15 s apart for an hour, whatever the pager's refusal says" {
  set_time_limit(120s)
  (status, header) = each((429, ("retry-after", "600")), (302, ("location", "/alerts")))
  with_stations([("R1", shaking)], () => {
    in_window(1, [("F1", shaking)])
    set_peer_behavior("pager", Behavior { response: :status(status), headers: [header] })
    calls = scenarios.checkpoint()
    process = start_monitor("--window 10m")

    // The alert is raised at 10 m. A wait of over ten minutes would move the clock in jumps.
    for step in 1..=7 { wait_until(10m * step - 1s) }
    expect logged(process, "unconfirmed").is_empty()
    wait(2s)
    expect logged(process, "unconfirmed").size == 1

    times = calls.outgoing_calls("POST /alerts").map(call => call.at)
    expect times.size > 240 and logged(process, "retrying").size == times.size
    var pause_ms = 250
    for at in 1..times.size {
      expect pause_ms / 2 <= times[at] - times[at - 1] <= pause_ms + 10
      pause_ms = min(pause_ms * 2, 15_000)
    }
  })
}

test "however many alerts are waiting for the pager, new windows are watched" {
  set_time_limit(120s)
  with_stations(two_sites, () => {
    set_peer("pager", :down)
    process = start_monitor("--window 1s --grace 1s")
    wait_until(105500ms)
    expect logged(process, "alert").size == 100 and logged(process, "skipped").is_empty()
  })
}

test "an alert that's never confirmed is given up in the log" {
  with_stations(two_sites, () => {
    set_peer("pager", :status(500))
    process = start_monitor("--keep-paging 5s")
    wait_until(15s)
    expect logged(process, "unconfirmed").is_empty()
    wait_until(16s)
    expect logged(process, "unconfirmed").size == 1
  })
}

// ## How long an attempt gets

test "a short --keep-paging doesn't cut off an alert's first attempt" {
  with_stations(two_sites, () => {
    set_peer_behavior("pager", Behavior { delay: 2s })
    process = start_monitor("--keep-paging 1ms")
    wait_until(19s)
    expect logged(process, "paged").size == 1 and Peers.posted.size == 1
  })
}

test "a pager that takes 3.3 s confirms the second attempt" {
  with_stations([("R1", shaking)], () => {
    in_window(1, [("F1", shaking)])
    set_peer_behavior("pager", Behavior { delay: 3300ms })
    process = start_monitor()
    wait_until(39s)
    expect Peers.posted.size == 2 and Peers.pages.keys() == [first_event]

    expect first_words(process).filter(word => word is "retrying" | "paged")
      == ["retrying", "paged"]
    process.signal(:term)
    expect process.wait_for_exit(100ms) == 0
  })
}

type Millis = Int where 1 <= it <= 5000
type PagerMillis = Int where 0 <= it <= 2900

test "a pager that answers within 3 s confirms the alert, whatever the limit on resends or the stop" (
  keep_paging: Millis,
  answers_in: PagerMillis,
  stop_after: Millis,
) {
  set_time_limit(120s)
  with_stations(two_sites, () => {
    set_peer_behavior("pager", Behavior { delay: 1ms * answers_in })
    process = start_monitor("--keep-paging {keep_paging}ms")
    wait_until(10050ms + 1ms * stop_after)
    process.signal(:term)
    expect process.wait_for_exit(20s) == 0
    expect Peers.pages.keys() == [first_event] and logged(process, "paged").size == 1
  })
}

table Speed | ms: Int {
  instant   | 0
  under_3s  | 2900
  over_3s   | 3100
  under_10s | 9900
  over_10s  | 10_100
}

data Handling { speed: Speed, confirms: Bool }

type FewHandlings = List<Handling> where it.size <= 5

fn check_attempts(plan: [Handling]) {
  var posts = 1, limit_ms = 3000
  for handling in plan {
    if handling.speed.ms > limit_ms { limit_ms = 10_000 } else if handling.confirms { break }
    posts += 1
  }

  with_stations([("R1", shaking)], () => {
    in_window(1, [("F1", shaking)])
    Peers.replies = plan.map(handling => FakeResponse {
      status: if handling.confirms { 202 } else { 500 },
      delay_ms: handling.speed.ms,
    })

    process = start_monitor()
    wait_until(70s)
    expect Peers.posted.size == posts and Peers.pages.keys() == [first_event]
    expect logged(process, "retrying").size == posts - 1 and logged(process, "paged").size == 1
  })
}

test "an attempt has 3 s until one has timed out, and 10 s from then on" (plan: FewHandlings) {
  set_time_limit(120s)
  check_attempts(plan)
}

test "a refusal neither lengthens nor shortens the attempts after it" {
  refusal = Handling { speed: :instant, confirms: false }
  slow = Handling { speed: :under_10s, confirms: true }
  check_attempts([refusal, slow, refusal, Handling { ..slow, speed: :over_10s }, slow])
}

// ## Any failure

test "whatever fails, a window that a quorum reported is paged once, and no other is" {
  set_time_limit(120s)
  slow = Habit { peak: 0, delay: 300ms }
  with_stations([("R1", Habit { copies: 2 }), ("R2", shaking), ("F1", slow)], () => {
    in_window(1, [("F1", Habit { ..slow, peak: 900 })])
    process = start_monitor()
    wait_until(9s)
    simulate(() => wait_until(19s))
    wait(1m)
    expect Peers.pages.keys().all(key => key == first_event)

    // A fault may keep the readings away, or end the process, but can't lose an alert otherwise.
    was_quorate = logged(process, "closed").any(line => line.ends_with("shaking=2"))
    if was_quorate and process.exit_code() is none { expect Peers.pages.size == 1 }
  })
}

test "with flaky services, each alert that's raised is paged once" {
  set_time_limit(120s)
  with_stations(two_sites, () => {
    set_peer("gateway", :flaky(30))
    set_peer("pager", :flaky(50))
    process = start_monitor()
    wait_until(5m - 1s)
    set_peer("gateway", :ok)
    set_peer("pager", :ok)
    Peers.habits = Map()
    wait(1m)
    process.signal(:term)
    expect process.wait_for_exit(20s) == 0

    quorate = logged(process, "closed").count(line => line.ends_with("shaking=2"))
    expect quorate >= 25 and Peers.pages.size == quorate and Peers.posted.size > quorate
  })
}
