// These tests run the real main against fake services, on a simulated network and clock. So do
// those in scenarios/, which has a file for each other subject.
import system
import server/scenarios {
  Behavior, Peers, move_clock, run_command, set_peer, set_peer_behavior, wait,
}
import ./scenarios/scene {
  Tenths, column, etna, first_event, first_words, four_sites, headings, logged, page_at,
  pages_so_far, posted_clears, shorten_times, start_monitor, two_sites, wait_until, was_posted_at,
  window_number, with_program, with_story, with_thresholds,
}
import ./scenarios/services {
  Habit, Habits, Services, began, in_window, moment, quiet, shaking, stalled,
}

with scenarios
with Peers = Services {}

// The stations have these habits in every window, unless `in_window` gives them others.
pub fn with_stations(habits: Habits, scene: fn()) { with_program(main, habits, scene) }

// ## The clock and the settings

test "windows that the clock jumps over are logged as skipped" {
  with_stations([], () => {
    process = start_monitor()
    wait(1s)
    move_clock(10m)
    wait(5s)
    expect logged(process, "skipped")
      == ["skipped from=00:00 to=10:00: those deadlines have passed"]
    expect logged(process, "closed") == ["closed window=10:00 reporting=3/3 shaking=0"]
  })
}

test "a jump ahead in the middle of a window brings its deadline nearer" {
  // F1's answer takes until 12 s, plus the jump, and the deadline is at 15 s.
  (jump, is_late) = each((2900ms, false), (3100ms, true), (1h, true))
  with_stations([("R1", shaking), ("F1", Habit { delay: 2s })], () => {
    process = start_monitor("--timeout 20s")
    wait_until(11s)
    move_clock(jump)
    wait(1500ms)
    expect logged(process, "late").count(line => line.starts_with("late window=00:00 station=F1"))
      == Int(is_late)
    expect Peers.pages.has(first_event) == not is_late
    expect logged(process, "closed")[0]
      .contains(if is_late { "reporting=2/3" } else { "reporting=3/3" })
  })
}

test "setting the clock back neither puts off a deadline nor stops the watch" {
  with_stations([("F1", Habit { delay: 6s })], () => {
    process = start_monitor("--timeout 20s")
    wait_until(11s)
    move_clock(-1h)
    wait(20s)
    expect logged(process, "rewound").size == 1
    expect logged(process, "closed") == [
      "closed window=00:00 reporting=2/3 shaking=0",
      "closed window=2027-03-01T08:00:00 reporting=2/3 shaking=0",
      "closed window=2027-03-01T08:00:10 reporting=2/3 shaking=0",
    ]
  })
}

test "a clock that's put right is followed to a window that can still be gathered" {
  (corrected_at, was_ahead, start) = each((11s, 1h, "08:00:00"), (19s, 11s, "09:00:00"))
  with_stations([], () => {
    _ = start_monitor()
    wait_until(corrected_at)
    move_clock(0s - was_ahead)
    Peers.habits = Map.of_pairs(two_sites)
    wait(4s)
    expect Peers.posted is [post] and post.text_at("start") == "2027-03-01T{start}.000Z"
  })
}

// The simulated standard error never fills. So this begins with 8 MiB waiting, and writes none of
// the log until the monitor has stopped.
fn main_with_log_behind() -> u8 {
  with Lines = log.Pending.new(), Lines = log.HeldBack {} {
    noise = system.unquoted_line("x".repeat(511))
    for _ in 0..8192 { log.detail("{noise} {noise}") }
    run_until_stopped()
  }
}

test "with 8 MiB of the log waiting, a reader who catches up is told of every window" {
  set_time_limit(120s)
  with_program(main_with_log_behind, [], () => {
    set_peer("gateway", :down)
    process = start_monitor("--handshakes 1")
    wait_until(17s)
    move_clock(10m)
    wait(1s)
    move_clock(-10m)
    wait(1s)
    process.signal(:term)
    expect process.wait_for_exit(1s) == 3

    // Only the four `missing` lines were dropped.
    expect first_words(process).filter(word => not word.starts_with("x")).join(" ")
      == "blocking started rationed closed blind skipped rewound stopping stopped dropped"
    expect headings(process, "dropped") == ["dropped lines=4"]
  })
}

test "the files that are needed grow with the windows that can be open at once" {
  schedule = Schedule { length: 10s, grace: 5s }
  expect files_needed(100, schedule, 5s) == 530 and files_needed(100, schedule, 6s) == 930
  expect files_needed(100, Schedule { length: 1s, grace: 1s }, 1s) == 936
}

test "the handshakes that are needed grow with the stations and the windows that can be open at once" {
  (stations, length, timeout) = each((500, 10s, 2s), (250, 10s, 1s), (750, 10s, 3s), (125, 2s, 2s))
  schedule = Schedule { length, grace: 5s }
  expect handshakes_needed(stations, schedule, timeout) == 250
  expect handshakes_needed(stations + 1, schedule, timeout) > 250
}

// Expects the command to exit with 2 at once, and to say this. `network` is the text of etna.json.
fn check_refusal(arguments: Str, message: Str, network: Str = etna) {
  with_stations([], () => {
    scenarios.write_file("etna.json", network)
    run = run_command(arguments)
    expect run.exit_code == 2 and run.stderr.contains(message) and run.stdout.is_empty()
    expect Clock.now() - began < 1s
  })
}

test "a setting that can't work is refused at the start" {
  (arguments, message) = each(
    ("etna.json --threshold 5 --quorum 4", "the number of sites, which is 3"),
    ("etna.json --threshold 5 --quorum 0", "must be at least 1"),
    ("etna.json --threshold -5 --quorum 2", "can't be negative"),
    ("etna.json --threshold 5 --quorum 2 --window 0s", "must be more than zero"),
    ("etna.json --threshold 500 --quorum 2 --grace 0s", "must be more than zero"),
    ("etna.json --threshold 5 --quorum 2 --window 1ms --grace 1000h", "open files"),
    ("etna.json --threshold 500 --quorum 2 --handshakes 0", "must be at least 1"),
    ("etna.json --threshold 500 --quorum 2 --clear-after 0", "must be at least 1"),
    ("etna.json --threshold 500 --quorum 2 --remind 15m", "--remind needs --clear-after"),
    ("etna.json --threshold 500 --quorum 2 --escalate 3", "--escalate needs --clear-after"),
    ("etna.json --threshold 500 --quorum 2 --clear-after 3 --escalate 2", "more than --quorum"),
    ("etna.json --threshold 500 --quorum 2 --clear-after 3 --escalate 4", "sites, which is 3"),
    ("etna.json --threshold 500 --quorum 2 --blind-after 3", "--blind-after needs --clear-after"),
    ("etna.json --threshold 500 --quorum 2 --clear-after 3 --blind-after 0", "must be at least 1"),
    ("fuji.json --threshold 5 --quorum 2", "fuji.json"),
  )
  check_refusal(arguments, message)
}

fn with_sites(sites: Str) -> Text { "\{\"name\": \"etna\", \"sites\": {sites}\}" }

test "a network's file that can't work is refused at the start" {
  (network, message) = each(
    (etna.replace("etna", " "), "blank"),
    (with_sites(`{"rim": ["R1", "R2"], "flank": ["F1", "R2"]}`), "twice"),
    (with_sites(`{"rim": ["R1"], "flank": ["F1"], "summit": []}`), "summit"),
    (
      with_sites(`{"rim": ["R1"], "rim ": ["R2"], "town": ["T1"]}`),
      `sites rim and "rim " are alike`,
    ),
    (
      with_sites(`{" North Rim": ["R1"], "town": ["T1"], "north rIM": ["R2"]}`),
      `sites " North Rim" and "north rIM" are alike`,
    ),
    (with_thresholds(etna, `{"town": 2000, "summit": 100}`), "summit"),
    (with_thresholds(etna, `{"Town": 2000}`), "Town"),
    (with_thresholds(etna, `{"town": -1}`), "negative"),
    (with_thresholds(etna, `{"town": 2e3}`), "exponent"),
    (with_thresholds(etna, `{"town": NaN}`), "NaN"),
  )
  check_refusal("etna.json --threshold 500 --quorum 2", message, network)
}

// The quorum is checked once the file has been read, so its refusal shows that the file was sound.
test "a network's file that's only close to one of those is accepted" {
  network = each(
    with_sites(`{"rim": ["R1"], "rim 2": ["r1"], "rim2": ["R1 "]}`),
    with_thresholds(etna, `{"rim": 0, "town": 2000}`),
    with_thresholds(etna, `{"rim": 500, "town": 2000.0}`),
  )
  check_refusal("etna.json --threshold 500 --quorum 4", "--quorum", network)
}

test "the check on open files allows for each kind of page" {
  (options, needed) = each(
    ("", 18_038_128),
    ("--clear-after 1", 18_038_130),
    ("--clear-after 1 --escalate 3", 18_038_132),
    ("--clear-after 1 --blind-after 5", 18_440_130),
  )
  check_refusal(
    "etna.json --threshold 5 --quorum 2 --window 1ms --grace 1000s {options}",
    "up to {needed} open files",
  )
}

test "it doesn't start without both addresses and the token, or with a distant pager on plain http" {
  (gateway_url, pager_url) = ("GATEWAY_URL=http://127.0.0.1:1", "PAGER_URL=http://127.0.0.1:2")
  token = "PAGER_TOKEN=placeholder-token"
  (variables, message) = each(
    ("{pager_url} {token}", "GATEWAY_URL"),
    ("{gateway_url} {token}", "PAGER_URL"),
    ("{gateway_url} {pager_url}", "PAGER_TOKEN"),
    ("{gateway_url} PAGER_URL=http://pager.example {token}", "https"),
  )
  scenarios.run(main, autostart: false, files: [("etna.json", four_sites)], () => {
    run = run_command("{variables} etna.json --threshold 500 --quorum 2")
    expect run.exit_code == 2 and run.stderr.contains(message)
    expect not run.stderr.contains("started")
  })
}

// ## Any mix of stations, and any failure

type Seconds = Int where 1 <= it <= 20
type Micros = Int where 1 <= it <= 5_000_000

test "a run logs that it's rationed exactly when --handshakes is less than it needs" (
  window: Seconds,
  grace: Seconds,
  timeout: Micros,
) {
  set_time_limit(120s)

  // Each of the four stations may connect once in each timeout, for each window that's open.
  open_windows = (grace * 1_000_000 + timeout).ceil_div(window * 1_000_000)
  needs = (4 * open_windows * 1_000_000).ceil_div(timeout)
  options = "--window {window}s --grace {grace}s --timeout {timeout}us"
  with_stations([], () => {
    enough = start_monitor("{options} --handshakes {needs}")
    too_few = start_monitor("{options} --handshakes {max(needs - 1, 1)}")
    wait(1ms)
    expect logged(enough, "started").size == 1 and logged(enough, "rationed").is_empty()
    if needs > 1 {
      expect too_few.stderr().contains("stations=4\nrationed needs={needs}\n")
    }
  })
}

// The clock is read once a second, so a step has to be longer than that, and takes as long to
// notice.
test "after any jump of the clock, each window that's open or still to come is paged" (
  jump_after: Tenths,
  jump_size: Tenths,
  is_back: Bool,
  has_long_grace: Bool,
) {
  set_time_limit(120s)
  grace = if has_long_grace { 25s } else { 5s }
  with_stations([], () => {
    _ = start_monitor("--grace {grace}")
    wait(50ms + 100ms * jump_after)
    jump = 1100ms + 100ms * jump_size
    move_clock(if is_back { 0s - jump } else { jump })
    jumped_to = Clock.now()
    Peers.habits = Map.of_pairs(two_sites)
    wait(20s)

    // A jump ahead leaves alone the windows that were gathered before it.
    earliest_end = if is_back { jumped_to + 1500ms - grace } else { jumped_to }
    paged = Peers.posted.map(post => moment(post.text_at("end")))
    for n in -10..12 {
      end = began + 10s * n
      if earliest_end < end < jumped_to + 19s { expect paged.has(end) }
    }
  })
}

// ## Episodes

const long_tremor = "RF RF RFD RF - - RF RFD - - - RF"

test "without --clear-after, every shaking window pages, with no kind or episode" {
  with_story(long_tremor, () => {
    process = start_monitor()
    wait_until(129s)
    expect Peers.posted.map(post => window_number(post)) == [1, 2, 3, 4, 7, 8, 12]
    for text in Peers.posted.map(post => post.body) + [process.stderr()] {
      expect not text.contains("kind") and not text.contains("episode")
    }
  })
}

test "an episode holds its shaking windows until a reminder is due, which is 15 m by default" {
  (option, expected) = each(
    ("", "onset 1, reminder 4"),
    ("--remind 901s", "onset 1, reminder 5"),
    ("--remind 0s", "onset 1, reminder 2, reminder 3, reminder 4, reminder 5"),
  )
  with_story("RF RF RF RF RF", () => {
    process = start_monitor("--clear-after 3 --window 5m {option}")
    for window in 1..=5 { wait_until(5m * window + 1s) }
    expect pages_so_far() == expected and logged(process, "held").size == 5 - Peers.pages.size
    expect Peers.posted.all(post => post.text_at("episode") == Peers.posted[0].text_at("event"))
  })
}

test "a window that shakes after a later one's onset is held" {
  with_story("RF RF", () => {
    in_window(1, [("F1", Habit { delay: 12s })])
    process = start_monitor("--clear-after 3 --remind 0s --grace 15s")
    wait_until(29s)
    expect pages_so_far() == "onset 2"
    expect logged(process, "held") == ["held window=00:00 episode=etna/00:10/00:20/2/500"]
  })
}

test "once an onset is given up, the next shaking window sends a reminder" {
  with_story("RF RF RF", () => {
    Peers.refused = [first_event]
    process = start_monitor("--clear-after 3 --keep-paging 3s")
    wait_until(35s)
    process.signal(:term)
    expect process.wait_for_exit(100ms) == 1 and pages_so_far() == "onset 1, reminder 2"
    expect logged(process, "unconfirmed") is [line] and line.contains("event=etna/00:00/00:10/")
    expect logged(process, "held") == ["held window=00:20 episode=etna/00:00/00:10/2/500"]
    expect logged(process, "unfinished") == ["unfinished episode=etna/00:00/00:10/2/500"]
  })
}

test "a rewind leaves its episode unfinished, and a window from before it puts off no reminder" {
  with_story("RF RF", () => {
    in_window(2, [("F1", Habit { delay: 4s })])
    process = start_monitor("--clear-after 3 --remind 20s")
    wait_until(20500ms)
    move_clock(5s - 1h)
    Peers.habits = Map.of_pairs(two_sites)
    wait(30s)
    expect logged(process, "unfinished") == ["unfinished episode=etna/00:00/00:10/2/500"]
    expect pages_so_far() == "onset 1, onset 2, reminder -355" and logged(process, "held").size == 2
  })
}

test "a window is judged once it has closed, and gives no clear if a later one has shaken" {
  // The monitor starts 6 s in, so the shaking begins in window 7.
  with_story("t t t t t t RFt t t t t RFt t t t t t t t t t t t t t", () => {
    process = start_monitor("--clear-after 3 --window 1s")
    wait_until(30s)
    expect pages_so_far() == "onset 7, clear 15"
    expect was_posted_at(page_at(0), 7s) and was_posted_at(page_at(1), 22s)
    expect logged(process, "held") == ["held window=00:11 episode=etna/00:06/00:07/2/500"]
    expect shorten_times(page_at(1).body)
      == `{"event":"etna/00:14/00:15/2/500/clear","network":"etna","start":"00:14","end":"00:15",`
        + `"threshold":500,"quorum":2,"sites":[],"kind":"clear","episode":"etna/00:06/00:07/2/500",`
        + `"silent":["town"]}`
    expect logged(process, "alert")[1] == `alert window=00:14 sites="" kind=clear`
    expect logged(process, "paged")[1] == "paged event=etna/00:14/00:15/2/500/clear"
  })
}

test "a silent site only counts against calm if it shook in one of this episode's shaking windows" {
  (story, expected) = each(
    ("RF rf rf rf - -", "onset 1, clear 6"),
    ("RF rT - -", "onset 1, clear 4"),
    ("RF DT dt - -", "onset 1, clear 5"),
    ("RFDT rf dt - -", "onset 1, clear 5"),
    ("RF D rd", "onset 1, clear 3"),
    ("RF - - DT rf rf", "onset 1, clear 3, onset 4, clear 6"),
    ("RF - fdt - -", "onset 1, clear 5"),
  )
  with_story(story, () => {
    _ = start_monitor("--clear-after 2")
    wait_until(79s)
    expect pages_so_far() == expected
  })
}

test "an episode stays open while a quorum of the sites that shook are silent, until a restart" {
  with_story("RF", () => {
    Peers.habits = Map.of_pairs([("R1", stalled), ("R2", stalled), ("F1", stalled)])
    first = start_monitor("--clear-after 1 --remind 20s")
    wait_until(98s)
    first.signal(:term)
    expect first.wait_for_exit(1s) == 0 and pages_so_far() == "onset 1"
    expect logged(first, "unfinished") == ["unfinished episode=etna/00:00/00:10/2/500"]

    // The new run sends no clear, and takes the next shaking for an onset.
    in_window(13, [("D1", shaking), ("T1", shaking)])
    _ = start_monitor("--clear-after 1 --remind 20s")
    wait_until(149s)
    expect pages_so_far() == "onset 1, onset 13, clear 14"
  })
}

test "an episode doesn't end while its onset is still being sent" {
  with_story("RF", () => {
    Peers.refused = [first_event]
    _ = start_monitor("--clear-after 1 --keep-paging 25s")
    wait_until(59s)
    expect pages_so_far() == "onset 1, clear 4"
  })
}

test "skipped windows break a calm row" {
  with_story("RF", () => {
    process = start_monitor("--clear-after 3")
    wait_until(36s)
    move_clock(10s)
    wait_until(79s)
    expect logged(process, "skipped").size == 1 and pages_so_far() == "onset 1, clear 7"
  })
}

test "a window that finishes during a stop can't end the episode" {
  with_story("RF t", () => {
    process = start_monitor("--clear-after 1")
    wait_until(21s)
    process.signal(:term)
    expect process.wait_for_exit(7s) == 0 and pages_so_far() == "onset 1"
    expect logged(process, "unfinished") == ["unfinished episode=etna/00:00/00:10/2/500"]
  })
}

test "a window that finishes during a stop can send a blind page" {
  with_story("RF fdt", () => {
    process = start_monitor("--clear-after 1 --blind-after 1")
    wait_until(21s)
    process.signal(:term)
    expect process.wait_for_exit(7s) == 0 and pages_so_far() == "onset 1, blind 2"
  })
}

test "an onset withdraws a clear that's unconfirmed, and a stop leaves its episode unfinished" {
  with_story("RF - - - RF", () => {
    Peers.refused = ["/clear"]
    process = start_monitor("--clear-after 3")
    wait_until(50050ms)
    expect logged(process, "withdrawn") == ["withdrawn event=etna/00:30/00:40/2/500/clear"]
    wait_until(65s)
    process.signal(:term)
    expect process.wait_for_exit(100ms) == 0 and logged(process, "unconfirmed").is_empty()
    expect pages_so_far() == "onset 1, clear 4, onset 5" and was_posted_at(page_at(2), 50s)
    expect posted_clears().size > 3 and posted_clears().all(post => post.at < page_at(2).at)
    expect logged(process, "unfinished") == ["unfinished episode=etna/00:40/00:50/2/500"]
  })
}

test "a stop withdraws a clear even in mid-attempt, and an episode that opens later is unfinished" {
  with_story("RF - RF", () => {
    in_window(3, [("F1", Habit { delay: 2s })])
    Peers.refused = ["/clear"]
    set_peer_behavior("pager", Behavior { delay: each(0s, 2500ms) })
    process = start_monitor("--clear-after 1")
    wait_until(31s)
    process.signal(:term)
    wait_until(31050ms)
    expect logged(process, "withdrawn").size == 1
    expect process.wait_for_exit(4s) == 0 and pages_so_far() == "onset 1, clear 2, onset 3"
    expect logged(process, "unfinished") == ["unfinished episode=etna/00:20/00:30/2/500"]
  })
}

test "a clear that falls due just as a quorum shakes is never resent after it, in any order of tasks" {
  set_time_limit(120s)
  with_story("RF - RF", () => {
    // Window 2 closes at 32 s, and window 3 reaches the quorum within a millisecond of that.
    in_window(2, [("T1", Habit { peak: 10, delay: 12s })])
    in_window(3, [("F1", Habit { delay: 2s + 1ms * each(-1..2) })])
    Peers.refused = ["/clear"]
    process = start_monitor("--clear-after 1 --grace 15s --timeout 20s")
    wait_until(31990ms)
    simulate(only: [], () => wait(100ms))
    sent = posted_clears().size
    wait_until(39s)
    expect posted_clears().size == sent

    clears = logged(process, "alert").count(line => line.ends_with("kind=clear"))
    expect logged(process, "withdrawn").size == clears
      and logged(process, "held").size == 1 - clears
    expect logged(process, "paged").size == 1 + clears
  })
}

test "a long tremor pages its onset, its first spread, reminders and its end" {
  with_story(long_tremor, () => {
    process = start_monitor("--clear-after 3 --remind 30s --escalate 3")
    wait_until(121s)
    expect pages_so_far() == "onset 1, escalation 3, reminder 4, reminder 7, clear 11, onset 12"
    expect Peers.posted.all(post => was_posted_at(post, 10s * window_number(post)))
    expect Peers.posted.map(post => post.text_at("episode"))
      == List.filled(5, copy first_event) + [page_at(5).text_at("event")]
    expect page_at(1).body.count(`"site":`) == 3 and page_at(1).int_at("quorum") == 2
    expect page_at(1).text_at("event").ends_with("/2/500/escalation/3")
    expect Peers.posted.count(post => post.body.contains("silent")) == 1
    expect column(process, "held", 1) == ["window=00:10", "window=00:20", "window=01:10"]
    expect logged(process, "alert").map(line => copy (line.cut_text(" kind=").1 else ""))
      == Peers.posted.map(post => post.text_at("kind"))
  })
}

test "an escalation waits for neither its window's onset nor a stalled station, and lists M sites" {
  with_story(each("RFt", "RFT"), () => {
    in_window(1, [("D1", shaking)])
    set_peer_behavior("pager", Behavior { delay: 2s })
    _ = start_monitor("--clear-after 3 --escalate 3")
    wait_until(19s)
    expect Peers.posted.size == 2 and Peers.posted.all(post => was_posted_at(post, 10s))
    expect Peers.pages["{first_event}/escalation/3"].body.count(`"site":`) == 3
  })
}

test "an escalation that's being sent keeps its episode open, and giving it up sends no reminder" {
  (story, expected) = each(
    ("RF RFDT", "onset 1, escalation 2, clear 5"),
    ("RF RFDT - - RFDT", "onset 1, escalation 2, clear 6"),
  )
  with_story(story, () => {
    Peers.refused = ["/escalation/4"]
    _ = start_monitor("--clear-after 1 --escalate 4 --keep-paging 25s")
    wait_until(69s)
    expect pages_so_far() == expected
  })
}

test "each blind row pages once, in an episode or outside one" {
  with_story("RF rf rf rf - - - r r r", () => {
    _ = start_monitor("--clear-after 3 --blind-after 2")
    for (from, until) in [(49s, 79s), (109s, 129s)] {
      wait_until(from)
      set_peer("gateway", :down)
      wait_until(until)
      set_peer("gateway", :ok)
    }

    expect pages_so_far() == "onset 1, blind 6, clear 10, blind 12"
    expect page_at(1).text_at("event").ends_with("/2/500/blind")
    expect page_at(1).text_at("episode") == first_event
    expect page_at(1).body.ends_with(`"silent":["rim","flank","ridge","town"]}`)
    expect page_at(2).body.ends_with(`"silent":["rim"]}`)
    expect page_at(3).body.contains(`"sites":[],"kind":"blind","episode":null,`)
  })
}

test "a skip or a rewind breaks a blind row, even while a window is open" {
  (at, jump, expected) = each(
    (18s, 10s, "blind 4"),
    (11s, 17s, "blind 4"),
    (18s, -60s, "blind -3"),
    (21s, -63s, "blind -3"),
    (28s, 10s, "blind 2, blind 5"),
  )
  with_story("", () => {
    set_peer("gateway", :down)
    _ = start_monitor("--clear-after 3 --blind-after 2")
    wait_until(at)
    move_clock(jump)
    wait(40s)
    expect pages_so_far() == expected
  })
}

test "whatever fails, each onset is followed by one clear for a later window, or the log says why" {
  set_time_limit(120s)
  with_story("RF - RF", () => {
    process = start_monitor("--clear-after 1")
    wait_until(9s)
    simulate(() => wait_until(39s))
    wait(1m)

    (pages, log) = (Peers.pages.values(), process.stderr())
    for index, post in pages {
      if post.text_at("kind") == "clear" {
        onset = pages[index - 1]
        expect post.text_at("episode") == onset.text_at("event")
        expect window_number(post) > window_number(onset)
        continue
      }

      event = post.text_at("event")
      expect post.text_at("kind") == "onset" and post.text_at("episode") == event

      // A fault may also cost the log that line, or end the process.
      next = pages.get(index + 1)?.text_at("kind")
      expect next == "clear"
        or (next == "onset" and log.contains("\nwithdrawn "))
        or log.contains("\nunfinished episode={event}\n")
        or log.contains("\ndropped ")
        or process.exit_code() is not none
    }
  })
}

test "a window that spreads just after a rewind still escalates" {
  with_story("RF", () => {
    in_window(1, [("D1", Habit { delay: 3s })])
    process = start_monitor("--clear-after 1 --escalate 3")
    wait_until(10500ms)
    move_clock(-1h)
    wait(30s)
    expect pages_so_far() == "onset 1, escalation 1" and logged(process, "unfinished").size == 1
    expect page_at(1).text_at("episode") == first_event
  })
}

test "with 8 MiB of the log waiting, an episode's lines are kept" {
  set_time_limit(120s)
  with_program(main_with_log_behind, two_sites, () => {
    in_window(3, [("F1", quiet)])
    Peers.refused = ["/clear"]
    process = start_monitor("--clear-after 1")
    wait_until(41s)
    process.signal(:term)
    expect process.wait_for_exit(1s) == 3

    log = process.stderr()
    expect ["held", "withdrawn", "unfinished"].all(word => log.contains("\n{word} "))
    expect not log.contains("\nretrying ")
  })
}

// ## A restart during an episode

test "a run that's stopping sends no clear after the next run's onset" {
  with_story("RFt t RFt RFt RFt RFt", () => {
    first = start_monitor("--clear-after 1 --grace 10s")
    wait_until(25s)
    first.signal(:term)
    _ = start_monitor("--clear-after 1 --grace 10s")
    wait_until(69s)
    expect pages_so_far() == "onset 1, onset 3" and first.exit_code() == 0
    expect logged(first, "unfinished") == ["unfinished episode=etna/00:00/00:10/2/500"]
  })
}

test "a clear that's being resent is withdrawn at the signal" {
  with_story("RF - RF RF RF", () => {
    first = start_monitor("--clear-after 1")
    wait_until(19s)
    Peers.refused = ["etna"]
    wait_until(29s)
    first.signal(:term)
    _ = start_monitor("--clear-after 1")
    wait_until(29900ms)
    Peers.refused = []
    wait_until(59s)
    expect posted_clears().size > 3 and posted_clears().all(post => post.at <= began + 29s)
    expect logged(first, "withdrawn") == ["withdrawn event=etna/00:10/00:20/2/500/clear"]
    expect first.exit_code() == 0 and logged(first, "unfinished").is_empty()
    expect pages_so_far() == "onset 1, clear 2, onset 3" and was_posted_at(page_at(2), 30s)
  })
}

test "a signal that comes just as a clear falls due withdraws it or forestalls it, in any order of tasks" {
  set_time_limit(120s)
  with_story("RF -", () => {
    in_window(2, [("T1", Habit { peak: 10, delay: 1s })])
    Peers.refused = ["/clear"]
    process = start_monitor("--clear-after 1")
    wait_until(21s + 1ms * each(-1..3))
    simulate(only: [], () => {
      process.signal(:term)
      wait(100ms)
    })

    expect process.exit_code() == 0 and posted_clears().size <= 1
    expect logged(process, "withdrawn").size + logged(process, "unfinished").size == 1
  })
}

// With the longest grace, the new run watches all three windows again.
test "whenever a restart comes, no clear follows a page of later shaking, or is the last word on it" {
  set_time_limit(120s)
  with_story("RF - RF RF", () => {
    in_window(1, [("F1", Habit { delay: 500ms })])
    in_window(2, [("T1", Habit { peak: 10, delay: each(0s, 1s, 11900ms) })])
    in_window(3, [("F1", Habit { delay: 1500ms })])
    Peers.refused = ["/clear"]
    set_peer_behavior("pager", Behavior { delay: 100ms })
    options = "--clear-after 1 --grace {each(5s, 12s, 30s)}"
    first = start_monitor(options)
    wait_until(each(20500ms, 29s, 33s))
    first.signal(:term)
    _ = start_monitor(options)
    wait_until(45s)

    var latest_shaking = 0
    for post in Peers.posted {
      if post.text_at("kind") == "clear" {
        expect window_number(post) > latest_shaking
      } else {
        latest_shaking = max(latest_shaking, window_number(post))
      }
    }

    expect Peers.pages.values().last()?.text_at("kind") != "clear" and first.exit_code() == 0
  })
}

test "a run posts no clear for a window if a later one had ended before it began" {
  (start_at, expected) = each((29s, "onset 1, clear 2"), (31s, "onset 1"))
  with_story("RF -", () => {
    in_window(2, [("T1", Habit { peak: 10, delay: 500ms })])
    wait_until(start_at)
    process = start_monitor("--clear-after 1 --grace 25s")
    wait_until(49s)
    expect pages_so_far() == expected and logged(process, "withdrawn").size == 2 - Peers.pages.size
  })
}

test "a new run doesn't hold shaking that follows a calm row which the last run may have cleared" {
  (story, second_window, expected) = each(
    ("RF - RF RF", quiet, "onset 1, clear 2, reminder 3"),
    ("RF RF RF RF", Habit { delay: 700ms }, "onset 1"),
  )
  with_story(story, () => {
    // The new run's onset for window 1 is still being sent as it judges a calm window 2.
    in_window(1, [("F1", Habit { delay: 500ms })])
    in_window(2, [("F1", second_window)])
    set_peer_behavior("pager", Behavior { delay: 100ms })
    first = start_monitor("--clear-after 1 --grace 20s")
    wait_until(25s)
    first.signal(:term)
    _ = start_monitor("--clear-after 1 --grace 20s")
    wait_until(45s)
    expect pages_so_far() == expected
  })
}

test "an episode after a rewind gets its clear, though its windows are earlier than the run's start" {
  with_story("", () => {
    in_window(-358, [("R1", shaking), ("F1", shaking)])
    _ = start_monitor("--clear-after 1")
    wait(1s)
    move_clock(-1h)
    wait(30s)
    expect pages_so_far() == "onset -358, clear -357"
  })
}

test "from its signal a run posts no clear, and the log says how its episode ended" (
  stop_after: Tenths,
  is_pager_stalled: Bool,
) {
  set_time_limit(120s)
  with_story("RF -", () => {
    // The clear falls due at 21 s, and is never confirmed.
    in_window(2, [("T1", Habit { peak: 10, delay: 1s })])
    Peers.refused = ["/clear"]
    process = start_monitor("--clear-after 1")
    wait_until(19s)
    if is_pager_stalled { set_peer_behavior("pager", Behavior { delay: 1m }) }
    stop_at = each(20500ms, 20050ms + 100ms * stop_after)
    wait_until(stop_at)
    process.signal(:term)
    expect process.wait_for_exit(1s) == 0

    was_due = stop_at > 21s
    expect posted_clears().is_empty() != was_due
    expect posted_clears().all(post => post.at <= began + stop_at)
    expect logged(process, "withdrawn").size == Int(was_due)
    expect logged(process, "unfinished").size == Int(not was_due)
  })
}
