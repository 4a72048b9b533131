// Gathers one window's readings from all the stations, and logs what came of it.
import queue
import tasks
import ./gateway { Gateway }
import ./log
import ./long_answers { LongAnswers }
import ./network { Network }
import ./polling
import ./quorum { Alert, Reading, Rule, Summary, Tally }
import ./steady_clock { SteadyClock }
import ./turns { Outcome }
import ./windows { Window }

pub type Milestone = quorum | escalation

// Calls `raise` the moment that a quorum has shaken, and again once `escalate` sites have. It
// mustn't wait, or the count is held up.
// The caller has to shield this from cancels, or the window would be judged on part of its
// readings.
pub fn gather(
  gateway: Gateway,
  network: Network,
  rule: Rule,
  escalate: Int?,
  window: Window,
  raise: fn(Milestone, take Alert),
) -> Summary {
  time = SteadyClock.start()
  var tally = Tally.new(window, rule, escalate)
  (_, outcomes) = queue.Queue<Reading>.new(network.stations.size).with_handle(
    inbox => tasks.all(
      () => while queue.pop(inbox) is :ok(reading) { count(edit tally, reading, raise) },
      () => {
        // There's no `max_tasks`, since stalled stations would fill the slots and hold up the rest.
        polled = with LongAnswers = long_answers.Line.new(network.stations.size) {
          tasks.map(network.stations, station => {
            polling.poll(gateway, station, window, time, reading => {
              if not queue.put(inbox, reading) { panic("gathering is never canceled") }
            })
          })
        }

        queue.close(inbox)
        polled
      },
    )
  )

  summary = summarize(network, tally, outcomes)
  log_closing(network, summary, outcomes)
  summary
}

fn count(edit tally: Tally, reading: Reading, raise: fn(Milestone, take Alert)) {
  // A late or stray reading is logged, but not in the room that's kept for pages and windows.
  claim after Tally.record(_, _) returned :late | :stray { log.detail called }
  claim never uses log.event except [raise]

  match tally.record(reading) {
    :completes_quorum(alert) => raise(:quorum, alert)
    :escalates(alert) => raise(:escalation, alert)
    :late => log.detail("late {describe(reading)}")
    :stray => log.detail("stray {describe(reading)} asked={reading.asked.id}")
    :quiet | :already_counted | :counted => {}
  }
}

fn describe(reading: Reading) -> LogLine {
  packet = reading.packet
  "window={packet.start} station={packet.station} peak={packet.peak} arrived={reading.arrived}"
}

// `outcomes` has one for each of the network's stations, in order.
fn summarize(network: Network, tally: Tally, outcomes: [Outcome]) -> Summary {
  var reporting = Set<Text>()
  for index, station in network.stations {
    if outcomes[index] is :in_time { reporting.add(station.site) }
  }

  var silent = network.stations.map(station => station.site).filter(site => not reporting.has(site))
  silent.dedup()  // A site's stations are next to each other.
  shaking = tally.shaking.map(reading => reading.asked.site)
  Summary { window: tally.window, rule: tally.rule, reporting: reporting.size, shaking, silent }
}

// A late station isn't among the lines, since its reading was logged as it came.
fn log_closing(network: Network, summary: Summary, outcomes: [Outcome]) {
  // However many stations are missing, only `closed` and `blind` are events.
  claim 1 <= log.event.calls.size <= 2

  // The only lines that a flood can crowd out are the missing stations'.
  claim log.detail.calls.size <= outcomes.count(outcome => outcome is :missing(_))

  start = summary.window.start
  for index, station in network.stations {
    if outcomes[index] is :missing(why) {
      log.detail("missing window={start} station={station.id}: {why}")
    }
  }

  log.event(
    "closed window={start} reporting={summary.reporting}/{network.site_count} shaking={summary.shaking.size}"
  )
  if summary.is_blind() {
    log.event("blind window={start}: too few sites reported for a quorum to be possible")
  }
}
