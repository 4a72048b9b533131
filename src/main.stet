import cli
import client
import error
import io
import settings
import sockets
import web { Http }
import ./gateway
import ./monitor { Monitor }
import ./network
import ./pager
import ./quorum { Peak, Quorum, Rule }
import ./windows { Schedule, Span }

// Watches tremor stations, and pages when enough separate sites shake in the same window.
data Options {
  network: cli.File,       // a JSON file of the sites and their stations
  threshold: Peak,         // a site shook if a station's peak was above this many nm/s
  quorum: Quorum,          // how many sites have to shake
  window: Span = 10s,      // the length of a window
  grace: Span = 5s,        // how long after a window's end its deadline is
  timeout: Span = 2s,      // how long to wait for each of the gateway's answers
  keep_paging: Span = 1h,  // how long to resend an alert that the pager hasn't confirmed
}

Options is cli.Cli { network as "NETWORK" }

fn configure(options: Options) -> Monitor {
  watched = network.read(options.network.path())
  if options.quorum > watched.site_count {
    fail error.other("--quorum is more than the number of sites, which is {watched.site_count}")
  }

  gateway_url = settings.url("GATEWAY_URL") else fail error.other("GATEWAY_URL isn't set")
  pager_url = settings.url("PAGER_URL") else fail error.other("PAGER_URL isn't set")
  Monitor {
    network: watched,
    schedule: Schedule { length: options.window, grace: options.grace },
    rule: Rule { threshold: options.threshold, quorum: options.quorum },
    gateway: gateway.at(gateway_url, options.timeout),
    pager: pager.at(pager_url),
    keep_paging: options.keep_paging,
  }
}

fn main() -> u8 {
  options = cli.read<Options>("tremor") catch e { return cli.report(e) }
  watcher = configure(options) catch e { return io.report(2, "tremor: {e}") }

  // A stop ends by itself before this, so the limit only matters if something has hung.
  longest_stop = options.grace + options.timeout + monitor.last_chance + 5s

  // The pool is quiet because a station's trouble is logged once a window, and not at each retry.
  with Http = client.new_pool(quiet: true) {
    (unconfirmed, _) = sockets.until_signal([:int, :term, :hup], longest_stop, () => watcher.run())
    if unconfirmed == 0 { 0 } else { 1 }
  }
}
