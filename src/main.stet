import cli
import client { Pools }
import error
import io
import settings
import sockets
import unix { Process }
import web { Http }
import ./episodes { Count, Policy }
import ./event_ids { EventIds }
import ./gateway
import ./log { Lines }
import ./monitor { Monitor }
import ./network
import ./pager
import ./quorum { Peak, Quorum, Rule }
import ./turns { Asker }
import ./windows { Schedule, Span }

type Rate = Int where it >= 1, "must be at least 1"

// Watches tremor stations, and pages when enough separate sites shake in the same window.
data Options {
  network: cli.File,       // a JSON file of the sites, their stations and any thresholds
  threshold: Peak,         // a peak above this many nm/s shakes a site with no threshold of its own
  quorum: Quorum,          // how many sites have to shake
  window: Span = 10s,      // the length of a window
  grace: Span = 5s,        // how long after a window's end its deadline is
  timeout: Span = 2s,      // how long to wait for the gateway's answer before asking again
  keep_paging: Span = 1h,  // how long to resend an alert that the pager hasn't confirmed
  handshakes: Rate = 250,  // how many TLS handshakes the gateway manages in a second
  clear_after: Count?,     // page by episode, and end one after this many calm windows in a row
  remind: Duration?,       // how often to page again while an episode shakes (15m by default)
  escalate: Int?,          // page again, once in an episode, when this many sites shake
  blind_after: Count?,     // page when this many windows in a row are blind
}

Options is cli.Cli { network as "NETWORK" }

const default_remind = 15m

// Room for the runtime's own files, and for `least_resends` calls to the pager.
const spare_files = 128
const least_resends = 32
const files_per_connection = 2

// Every station may stall in every window that's open.
fn most_polls(stations: Size, schedule: Schedule, timeout: Span) -> i128 {
  open_windows = (schedule.grace + timeout).micros().ceil_div(schedule.length.micros())
  i128(stations) * open_windows
}

// How many escalations, clears and blind pages may be in their first attempts at once. An episode
// outlasts its escalation, and the next one withdraws its clear, so there's only one of each.
fn most_extra_pages(schedule: Schedule, timeout: Span, policy: Policy) -> Int {
  // A window may be judged as late as a timeout after its deadline.
  judged =
    (schedule.grace + timeout + pager.attempt_timeout).micros().ceil_div(schedule.length.micros())
  blind_pages = if policy.blind_after is some(row) { judged.ceil_div(row) } else { 0 }
  1 + Int(policy.escalate is not none) + blind_pages
}

// The first attempt at each page may stall too.
fn files_needed(stations: Size, schedule: Schedule, timeout: Span, policy: Policy? = none) -> i128 {
  new_alerts = (schedule.grace + pager.attempt_timeout).micros().ceil_div(schedule.length.micros())
  gateway_calls = most_polls(stations, schedule, timeout) * Asker.all.size
  extra_pages = if policy is some(chosen) { most_extra_pages(schedule, timeout, chosen) } else { 0 }
  (gateway_calls + new_alerts + extra_pages) * files_per_connection + spare_files
}

// The pool can ration new connections once TLS handshakes have timed out. Stalled stations then
// use up the ration of the ones that shook, so that's only worth it if the gateway manages fewer
// handshakes a second than this. A station that's stalled makes one new connection in each timeout.
fn handshakes_needed(stations: Size, schedule: Schedule, timeout: Span) -> i128 {
  polls = most_polls(stations, schedule, timeout)
  (polls * 1_000_000 + timeout.micros() - 1) / timeout.micros()
}

// Returns how many files are left over. Without enough, stalled stations would take the connections
// that the others need.
fn check_file_limit(needed: i128) -> Int {
  :ok(limit, _) =
    Process.resource_limit(:files) else fail error.other("can't read the limit on open files")
  if needed > limit {
    fail error.other("this needs up to {needed} open files, but the limit (ulimit -n) is {limit}")
  }

  Int(limit - needed)
}

fn read_policy(options: Options, site_count: Int) -> Policy? {
  clear_after = options.clear_after else {
    if options.remind is not none { fail error.other("--remind needs --clear-after") }
    if options.escalate is not none { fail error.other("--escalate needs --clear-after") }
    if options.blind_after is not none { fail error.other("--blind-after needs --clear-after") }
    return none
  }

  if options.escalate is some(sites) {
    if sites <= options.quorum { fail error.other("--escalate must be more than --quorum") }
    if sites > site_count {
      fail error.other("--escalate is more than the number of sites, which is {site_count}")
    }
  }

  Policy {
    clear_after,
    remind: options.remind else default_remind,
    escalate: options.escalate,
    blind_after: options.blind_after,
  }
}

fn configure(options: Options) -> Monitor {
  watched = network.read(options.network.path())
  if options.quorum > watched.site_count {
    fail error.other("--quorum is more than the number of sites, which is {watched.site_count}")
  }

  policy = read_policy(options, watched.site_count)
  schedule = Schedule { length: options.window, grace: options.grace }
  files_left =
    check_file_limit(files_needed(watched.stations.size, schedule, options.timeout, policy))
  needs = handshakes_needed(watched.stations.size, schedule, options.timeout)

  gateway_url = settings.url("GATEWAY_URL") else fail error.other("GATEWAY_URL isn't set")
  pager_url = settings.url("PAGER_URL") else fail error.other("PAGER_URL isn't set")
  Monitor {
    network: watched,
    schedule,
    rule: Rule { threshold: options.threshold, quorum: options.quorum },
    ids: EventIds.new(watched, options.threshold),
    gateway: gateway.at(gateway_url, options.timeout),
    rationing: if options.handshakes < needs { :on(needs) } else { :off },
    pager: pager.at(pager_url),
    keep_paging: options.keep_paging,
    max_resends: min(least_resends + files_left / files_per_connection, Size.max_items()),
    policy,
  }
}

fn main() -> u8 {
  with Lines = log.Pending.new() { run_until_stopped() }
}

// Returns the exit code. It's apart from `main` so that a test can give it a log that's behind.
fn run_until_stopped() -> u8 {
  options = cli.read<Options>("tremor") catch e { return cli.report(e) }
  watcher = configure(options) catch e { return io.report(2, "tremor: {e}") }

  // A stop ends by itself before this, so the limit only matters if something has hung.
  longest_stop = options.grace + options.timeout + monitor.last_chance + log.longest_flush + 5s

  // The pool is quiet because a station's trouble is logged once a window, and not at each retry.
  var connections = client.new_pool(handshake_limit: watcher.rationing is :on(_), quiet: true)
  with Pools = edit connections.pool, Http = client.Sender {} {
    ((unconfirmed, is_log_whole), _) = sockets.until_signal(
      [:int, :term, :hup],
      longest_stop,
      () => { log.write_during(() => watcher.run()) },
    )

    if unconfirmed != 0 { 1 } else if not is_log_whole { 3 } else { 0 }
  }
}
