// These tests run the real main against fake services, on a simulated network and clock. So do
// those in scenarios/, which has a file for each other subject.
import system
import server/scenarios { Peers, move_clock, run_command, set_peer, wait }
import ./scenarios/scene {
  etna, first_words, four_sites, headings, logged, start_monitor, two_sites, wait_until,
  with_program, with_thresholds,
}
import ./scenarios/services { Habits, Services, began, in_window, quiet }

with scenarios
with Peers = Services {}

// The stations have these habits in every window, unless `in_window` gives them others.
pub fn with_stations(habits: Habits, scene: fn()) { with_program(main, habits, scene) }

// ## Starting

// Expects the command to exit with 2 at once, and to say this. `network` is the text of etna.json.
fn check_refusal(arguments: Str, message: Str, network: Str = etna) {
  with_stations([], () => {
    scenarios.write_file("etna.json", network)
    run = run_command(arguments)
    expect run.exit_code == 2 and run.stderr.contains(message) and run.stdout.is_empty()
    expect Clock.now() - began < 1s
  })
}

test "a setting that can't work is refused at the start" {
  (arguments, message) = each(
    ("etna.json --threshold 5 --quorum 4", "the number of sites, which is 3"),
    ("etna.json --threshold 5 --quorum 0", "must be at least 1"),
    ("etna.json --threshold -5 --quorum 2", "can't be negative"),
    ("etna.json --threshold 5 --quorum 2 --window 0s", "must be more than zero"),
    ("etna.json --threshold 500 --quorum 2 --grace 0s", "must be more than zero"),
    ("etna.json --threshold 5 --quorum 2 --window 1ms --grace 1000h", "open files"),
    ("etna.json --threshold 500 --quorum 2 --handshakes 0", "must be at least 1"),
    ("etna.json --threshold 500 --quorum 2 --clear-after 0", "must be at least 1"),
    ("etna.json --threshold 500 --quorum 2 --remind 15m", "--remind needs --clear-after"),
    ("etna.json --threshold 500 --quorum 2 --escalate 3", "--escalate needs --clear-after"),
    ("etna.json --threshold 500 --quorum 2 --clear-after 3 --escalate 2", "more than --quorum"),
    ("etna.json --threshold 500 --quorum 2 --clear-after 3 --escalate 4", "sites, which is 3"),
    ("etna.json --threshold 500 --quorum 2 --blind-after 3", "--blind-after needs --clear-after"),
    ("etna.json --threshold 500 --quorum 2 --clear-after 3 --blind-after 0", "must be at least 1"),
    ("fuji.json --threshold 5 --quorum 2", "fuji.json"),
  )
  check_refusal(arguments, message)
}

fn with_sites(sites: Str) -> Text { "\{\"name\": \"etna\", \"sites\": {sites}\}" }

test "a network's file that can't work is refused at the start" {
  (network, message) = each(
    (etna.replace("etna", " "), "blank"),
    (with_sites(`{"rim": ["R1", "R2"], "flank": ["F1", "R2"]}`), "twice"),
    (with_sites(`{"rim": ["R1"], "flank": ["F1"], "summit": []}`), "summit"),
    (
      with_sites(`{"rim": ["R1"], "rim ": ["R2"], "town": ["T1"]}`),
      `sites rim and "rim " are alike`,
    ),
    (
      with_sites(`{" North Rim": ["R1"], "town": ["T1"], "north rIM": ["R2"]}`),
      `sites " North Rim" and "north rIM" are alike`,
    ),
    (with_thresholds(etna, `{"town": 2000, "summit": 100}`), "summit"),
    (with_thresholds(etna, `{"Town": 2000}`), "Town"),
    (with_thresholds(etna, `{"town": -1}`), "negative"),
    (with_thresholds(etna, `{"town": 2e3}`), "exponent"),
    (with_thresholds(etna, `{"town": NaN}`), "NaN"),
  )
  check_refusal("etna.json --threshold 500 --quorum 2", message, network)
}

// The quorum is checked once the file has been read, so its refusal shows that the file was sound.
test "a network's file that's only close to one of those is accepted" {
  network = each(
    with_sites(`{"rim": ["R1"], "rim 2": ["r1"], "rim2": ["R1 "]}`),
    with_thresholds(etna, `{"rim": 0, "town": 2000}`),
    with_thresholds(etna, `{"rim": 500, "town": 2000.0}`),
  )
  check_refusal("etna.json --threshold 500 --quorum 4", "--quorum", network)
}

test "it doesn't start without both addresses and the token, or with a distant pager on plain http" {
  (gateway_url, pager_url) = ("GATEWAY_URL=http://127.0.0.1:1", "PAGER_URL=http://127.0.0.1:2")
  token = "PAGER_TOKEN=placeholder-token"
  (variables, message) = each(
    ("{pager_url} {token}", "GATEWAY_URL"),
    ("{gateway_url} {token}", "PAGER_URL"),
    ("{gateway_url} {pager_url}", "PAGER_TOKEN"),
    ("{gateway_url} PAGER_URL=http://pager.example {token}", "https"),
  )
  scenarios.run(main, autostart: false, files: [("etna.json", four_sites)], () => {
    run = run_command("{variables} etna.json --threshold 500 --quorum 2")
    expect run.exit_code == 2 and run.stderr.contains(message)
    expect not run.stderr.contains("started")
  })
}

// ## Open files and handshakes

test "the files that are needed grow with the windows that can be open at once" {
  schedule = Schedule { length: 10s, grace: 5s }
  expect files_needed(100, schedule, 5s) == 530 and files_needed(100, schedule, 6s) == 930
  expect files_needed(100, Schedule { length: 1s, grace: 1s }, 1s) == 936
}

test "the check on open files allows for each kind of page" {
  (options, needed) = each(
    ("", 18_038_128),
    ("--clear-after 1", 18_038_130),
    ("--clear-after 1 --escalate 3", 18_038_132),
    ("--clear-after 1 --blind-after 5", 18_440_130),
  )
  check_refusal(
    "etna.json --threshold 5 --quorum 2 --window 1ms --grace 1000s {options}",
    "up to {needed} open files",
  )
}

test "the handshakes that are needed grow with the stations and the windows that can be open at once" {
  (stations, length, timeout) = each((500, 10s, 2s), (250, 10s, 1s), (750, 10s, 3s), (125, 2s, 2s))
  schedule = Schedule { length, grace: 5s }
  expect handshakes_needed(stations, schedule, timeout) == 250
  expect handshakes_needed(stations + 1, schedule, timeout) > 250
}

type Seconds = Int where 1 <= it <= 20
type Micros = Int where 1 <= it <= 5_000_000

test "a run logs that it's rationed exactly when --handshakes is less than it needs" (
  window: Seconds,
  grace: Seconds,
  timeout: Micros,
) {
  set_time_limit(120s)

  // Each of the four stations may connect once in each timeout, for each window that's open.
  open_windows = (grace * 1_000_000 + timeout).ceil_div(window * 1_000_000)
  needs = (4 * open_windows * 1_000_000).ceil_div(timeout)
  options = "--window {window}s --grace {grace}s --timeout {timeout}us"
  with_stations([], () => {
    enough = start_monitor("{options} --handshakes {needs}")
    too_few = start_monitor("{options} --handshakes {max(needs - 1, 1)}")
    wait(1ms)
    expect logged(enough, "started").size == 1 and logged(enough, "rationed").is_empty()
    if needs > 1 {
      expect too_few.stderr().contains("stations=4\nrationed needs={needs}\n")
    }
  })
}

// ## A log that's behind

// The simulated standard error never fills. So this begins with 8 MiB waiting, and writes none of
// the log until the monitor has stopped.
fn main_with_log_behind() -> u8 {
  with Lines = log.Pending.new(), Lines = log.HeldBack {} {
    noise = system.unquoted_line("x".repeat(511))
    for _ in 0..8192 { log.detail("{noise} {noise}") }
    run_until_stopped()
  }
}

test "with 8 MiB of the log waiting, a reader who catches up is told of every window" {
  set_time_limit(120s)
  with_program(main_with_log_behind, [], () => {
    set_peer("gateway", :down)
    process = start_monitor("--handshakes 1")
    wait_until(17s)
    move_clock(10m)
    wait(1s)
    move_clock(-10m)
    wait(1s)
    process.signal(:term)
    expect process.wait_for_exit(1s) == 3

    // Only the four `missing` lines were dropped.
    expect first_words(process).filter(word => not word.starts_with("x")).join(" ")
      == "blocking started rationed closed blind skipped rewound stopping stopped dropped"
    expect headings(process, "dropped") == ["dropped lines=4"]
  })
}

test "with 8 MiB of the log waiting, an episode's lines are kept" {
  set_time_limit(120s)
  with_program(main_with_log_behind, two_sites, () => {
    in_window(3, [("F1", quiet)])
    Peers.refused = ["/clear"]
    process = start_monitor("--clear-after 1")
    wait_until(41s)
    process.signal(:term)
    expect process.wait_for_exit(1s) == 3

    log = process.stderr()
    expect ["held", "withdrawn", "unfinished"].all(word => log.contains("\n{word} "))
    expect not log.contains("\nretrying ")
  })
}
