// Stopping with windows or pages still open. restarts.tests has what a stop does to an episode.
import server/scenarios { Behavior, Peers, set_peer, set_peer_behavior, wait }
import ../main { with_stations }
import ./scene { first_event, first_words, logged, start_monitor, two_sites, wait_until }
import ./services { Habit, Services, shaking, stalled }

with scenarios
with Peers = Services {}

test "a stop between windows is immediate, and says where the watch ends" {
  with_stations([], () => {
    process = start_monitor()
    wait_until(17s)
    process.signal(each(:term, :int, :hup))
    expect process.wait_for_exit(100ms) == 0
    expect logged(process, "stopped") == ["stopped unwatched_from=00:10 unconfirmed=0"]
  })
}

test "a stop lets an open window reach its quorum, and opens no other" {
  with_stations([("R1", shaking), ("F1", Habit { ready_after: 20s }), ("T1", stalled)], () => {
    process = start_monitor("--grace 25s")
    wait_until(11s)
    process.signal(:term)
    expect process.wait_for_exit(30s) == 0

    // With this grace, the two windows before the start were still open too.
    expect Peers.pages.size == 3 and Peers.pages.has(first_event)
    expect logged(process, "closed").size == 3
    expect logged(process, "stopped") == ["stopped unwatched_from=00:10 unconfirmed=0"]
  })
}

test "a stop just as a window ends either pages for it or says that it wasn't watched" {
  with_stations(two_sites, () => {
    process = start_monitor()
    wait_until(10s + 1ms * each(-2..3))
    simulate(only: [], () => process.signal(:term))
    expect process.wait_for_exit(20s) == 0

    unwatched = if Peers.pages.has(first_event) { "00:10" } else { "00:00" }
    expect logged(process, "stopped") == ["stopped unwatched_from={unwatched} unconfirmed=0"]
  })
}

test "a stop waits for a request that's under way, however long its timeout is" {
  with_stations([("T1", Habit { delay: 50s })], () => {
    process = start_monitor("--timeout 1m")
    wait_until(11s)
    process.signal(:term)
    expect process.wait_for_exit(50s) == 0 and logged(process, "late").size == 1
  })
}

test "a run that starts after a stop watches the window that was left, for what's left of its grace" {
  with_stations(two_sites, () => {
    first = start_monitor()
    wait_until(9900ms)
    first.signal(:term)
    wait(4500ms)
    expect first.exit_code() == 0 and Peers.posted.is_empty()
    _ = start_monitor()
    wait_until(19s)
    expect Peers.pages.keys() == [first_event]
  })
}

test "a second Ctrl-C ends it at once" {
  with_stations([("T1", stalled)], () => {
    process = start_monitor()
    wait_until(11s)
    process.signal(:int)
    wait(1s)
    process.signal(:int)
    expect process.wait_for_exit(100ms) == 130
  })
}

// ## Alerts that are unconfirmed

test "a stop gives an unconfirmed alert a last chance" {
  with_stations(two_sites, () => {
    set_peer("pager", :down)
    process = start_monitor()
    wait_until(12s)
    process.signal(:term)
    wait(3s)
    set_peer("pager", :ok)
    expect process.wait_for_exit(7s) == 0 and Peers.pages.keys() == [first_event]
  })
}

test "a stop that leaves an alert unconfirmed names it, and exits with 1" {
  with_stations(two_sites, () => {
    set_peer("pager", each(:down, :stall))
    process = start_monitor()
    wait_until(each(10100ms, 12s))  // before the quorum, and after it
    process.signal(:term)
    expect process.wait_for_exit(11s) == 1
    expect logged(process, "unconfirmed") is [line] and line.contains("event=etna/00:00/00:10/")
  })
}

test "an alert's last chance lasts 10 s, and the log tells all that happened" {
  with_stations(two_sites + [("T1", stalled)], () => {
    set_peer("pager", :down)
    process = start_monitor()
    wait_until(18s)
    process.signal(:term)
    expect process.wait_for_exit(9900ms) is none and process.wait_for_exit(200ms) == 1

    // The simulated machine can't open standard error again, so its log begins with `blocking`.
    expect first_words(process).filter(word => word != "retrying").join(" ")
      == "blocking started alert missing closed stopping unconfirmed stopped"
  })
}

test "an alert that was given up makes a later stop exit with 1, even if others were paged" {
  with_stations(two_sites, () => {
    set_peer("pager", :status(500))
    process = start_monitor("--keep-paging 5s")
    wait_until(19s)
    set_peer("pager", :ok)
    wait_until(29s)
    process.signal(:term)
    expect process.wait_for_exit(100ms) == 1
    expect logged(process, "unconfirmed") is [lost] and lost.contains("event=etna/00:00/00:10/")
    expect logged(process, "paged") is [paged] and paged.contains("event=etna/00:10/00:20/")
    expect logged(process, "stopped") == ["stopped unwatched_from=00:20 unconfirmed=1"]
  })
}

test "a slow pager confirms during a stop, whenever that comes" {
  (answers_in, stop_at) = each((3300ms, 11s), (3300ms, 13400ms), (9s, 13400ms), (9s, 19s))
  with_stations(two_sites, () => {
    set_peer_behavior("pager", Behavior { delay: answers_in })
    process = start_monitor()
    wait_until(stop_at)
    process.signal(:term)
    expect process.wait_for_exit(10s) == 0 and logged(process, "paged").size == 1
  })
}
