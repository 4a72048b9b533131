// Stops and restarts during an episode.
import server/scenarios { Behavior, Peers, set_peer_behavior, wait }
import ./scene {
  Tenths, logged, page_at, pages_so_far, posted_clears, start_monitor, wait_until, was_posted_at,
  window_number, with_story,
}
import ./services { Habit, Services, began, in_window, quiet, shaking, stalled }

with scenarios
with Peers = Services {}

// ## Stopping

test "a window that finishes during a stop can't end the episode" {
  with_story("RF t", () => {
    process = start_monitor("--clear-after 1")
    wait_until(21s)
    process.signal(:term)
    expect process.wait_for_exit(7s) == 0 and pages_so_far() == "onset 1"
    expect logged(process, "unfinished") == ["unfinished episode=etna/00:00/00:10/2/500"]
  })
}

test "a window that finishes during a stop can send a blind page" {
  with_story("RF fdt", () => {
    process = start_monitor("--clear-after 1 --blind-after 1")
    wait_until(21s)
    process.signal(:term)
    expect process.wait_for_exit(7s) == 0 and pages_so_far() == "onset 1, blind 2"
  })
}

test "a stop withdraws a clear even in mid-attempt, and an episode that opens later is unfinished" {
  with_story("RF - RF", () => {
    in_window(3, [("F1", Habit { delay: 2s })])
    Peers.refused = ["/clear"]
    set_peer_behavior("pager", Behavior { delay: each(0s, 2500ms) })
    process = start_monitor("--clear-after 1")
    wait_until(31s)
    process.signal(:term)
    wait_until(31050ms)
    expect logged(process, "withdrawn").size == 1
    expect process.wait_for_exit(4s) == 0 and pages_so_far() == "onset 1, clear 2, onset 3"
    expect logged(process, "unfinished") == ["unfinished episode=etna/00:20/00:30/2/500"]
  })
}

test "a signal that comes just as a clear falls due withdraws it or forestalls it, in any order of tasks" {
  set_time_limit(120s)
  with_story("RF -", () => {
    in_window(2, [("T1", Habit { peak: 10, delay: 1s })])
    Peers.refused = ["/clear"]
    process = start_monitor("--clear-after 1")
    wait_until(21s + 1ms * each(-1..3))
    simulate(only: [], () => {
      process.signal(:term)
      wait(100ms)
    })

    expect process.exit_code() == 0 and posted_clears().size <= 1
    expect logged(process, "withdrawn").size + logged(process, "unfinished").size == 1
  })
}

test "from its signal a run posts no clear, and the log says how its episode ended" (
  stop_after: Tenths,
  is_pager_stalled: Bool,
) {
  set_time_limit(120s)
  with_story("RF -", () => {
    // The clear falls due at 21 s, and is never confirmed.
    in_window(2, [("T1", Habit { peak: 10, delay: 1s })])
    Peers.refused = ["/clear"]
    process = start_monitor("--clear-after 1")
    wait_until(19s)
    if is_pager_stalled { set_peer_behavior("pager", Behavior { delay: 1m }) }
    stop_at = each(20500ms, 20050ms + 100ms * stop_after)
    wait_until(stop_at)
    process.signal(:term)
    expect process.wait_for_exit(1s) == 0

    was_due = stop_at > 21s
    expect posted_clears().is_empty() != was_due
    expect posted_clears().all(post => post.at <= began + stop_at)
    expect logged(process, "withdrawn").size == Int(was_due)
    expect logged(process, "unfinished").size == Int(not was_due)
  })
}

// ## The next run

test "an episode stays open while a quorum of the sites that shook are silent, until a restart" {
  with_story("RF", () => {
    Peers.habits = Map.of_pairs([("R1", stalled), ("R2", stalled), ("F1", stalled)])
    first = start_monitor("--clear-after 1 --remind 20s")
    wait_until(98s)
    first.signal(:term)
    expect first.wait_for_exit(1s) == 0 and pages_so_far() == "onset 1"
    expect logged(first, "unfinished") == ["unfinished episode=etna/00:00/00:10/2/500"]

    // The new run sends no clear, and takes the next shaking for an onset.
    in_window(13, [("D1", shaking), ("T1", shaking)])
    _ = start_monitor("--clear-after 1 --remind 20s")
    wait_until(149s)
    expect pages_so_far() == "onset 1, onset 13, clear 14"
  })
}

test "a run that's stopping sends no clear after the next run's onset" {
  with_story("RFt t RFt RFt RFt RFt", () => {
    first = start_monitor("--clear-after 1 --grace 10s")
    wait_until(25s)
    first.signal(:term)
    _ = start_monitor("--clear-after 1 --grace 10s")
    wait_until(69s)
    expect pages_so_far() == "onset 1, onset 3" and first.exit_code() == 0
    expect logged(first, "unfinished") == ["unfinished episode=etna/00:00/00:10/2/500"]
  })
}

test "a clear that's being resent is withdrawn at the signal" {
  with_story("RF - RF RF RF", () => {
    first = start_monitor("--clear-after 1")
    wait_until(19s)
    Peers.refused = ["etna"]
    wait_until(29s)
    first.signal(:term)
    _ = start_monitor("--clear-after 1")
    wait_until(29900ms)
    Peers.refused = []
    wait_until(59s)
    expect posted_clears().size > 3 and posted_clears().all(post => post.at <= began + 29s)
    expect logged(first, "withdrawn") == ["withdrawn event=etna/00:10/00:20/2/500/clear"]
    expect first.exit_code() == 0 and logged(first, "unfinished").is_empty()
    expect pages_so_far() == "onset 1, clear 2, onset 3" and was_posted_at(page_at(2), 30s)
  })
}

// With the longest grace, the new run watches all three windows again.
test "whenever a restart comes, no clear follows a page of later shaking, or is the last word on it" {
  set_time_limit(120s)
  with_story("RF - RF RF", () => {
    in_window(1, [("F1", Habit { delay: 500ms })])
    in_window(2, [("T1", Habit { peak: 10, delay: each(0s, 1s, 11900ms) })])
    in_window(3, [("F1", Habit { delay: 1500ms })])
    Peers.refused = ["/clear"]
    set_peer_behavior("pager", Behavior { delay: 100ms })
    options = "--clear-after 1 --grace {each(5s, 12s, 30s)}"
    first = start_monitor(options)
    wait_until(each(20500ms, 29s, 33s))
    first.signal(:term)
    _ = start_monitor(options)
    wait_until(45s)

    var latest_shaking = 0
    for post in Peers.posted {
      if post.text_at("kind") == "clear" {
        expect window_number(post) > latest_shaking
      } else {
        latest_shaking = max(latest_shaking, window_number(post))
      }
    }

    expect Peers.pages.values().last()?.text_at("kind") != "clear" and first.exit_code() == 0
  })
}

test "a run posts no clear for a window if a later one had ended before it began" {
  (start_at, expected) = each((29s, "onset 1, clear 2"), (31s, "onset 1"))
  with_story("RF -", () => {
    in_window(2, [("T1", Habit { peak: 10, delay: 500ms })])
    wait_until(start_at)
    process = start_monitor("--clear-after 1 --grace 25s")
    wait_until(49s)
    expect pages_so_far() == expected and logged(process, "withdrawn").size == 2 - Peers.pages.size
  })
}

test "a new run doesn't hold shaking that follows a calm row which the last run may have cleared" {
  (story, second_window, expected) = each(
    ("RF - RF RF", quiet, "onset 1, clear 2, reminder 3"),
    ("RF RF RF RF", Habit { delay: 700ms }, "onset 1"),
  )
  with_story(story, () => {
    // The new run's onset for window 1 is still being sent as it judges a calm window 2.
    in_window(1, [("F1", Habit { delay: 500ms })])
    in_window(2, [("F1", second_window)])
    set_peer_behavior("pager", Behavior { delay: 100ms })
    first = start_monitor("--clear-after 1 --grace 20s")
    wait_until(25s)
    first.signal(:term)
    _ = start_monitor("--clear-after 1 --grace 20s")
    wait_until(45s)
    expect pages_so_far() == expected
  })
}
