// Jumps of the clock.
import server/scenarios { Peers, move_clock, set_peer, wait }
import ../main { with_stations }
import ./scene {
  Tenths, first_event, logged, page_at, pages_so_far, start_monitor, two_sites, wait_until,
  with_story,
}
import ./services { Habit, Services, began, in_window, moment, shaking }

with scenarios
with Peers = Services {}

test "windows that the clock jumps over are logged as skipped" {
  with_stations([], () => {
    process = start_monitor()
    wait(1s)
    move_clock(10m)
    wait(5s)
    expect logged(process, "skipped")
      == ["skipped from=00:00 to=10:00: those deadlines have passed"]
    expect logged(process, "closed") == ["closed window=10:00 reporting=3/3 shaking=0"]
  })
}

test "a jump ahead in the middle of a window brings its deadline nearer" {
  // F1's answer takes until 12 s, plus the jump, and the deadline is at 15 s.
  (jump, is_late) = each((2900ms, false), (3100ms, true), (1h, true))
  with_stations([("R1", shaking), ("F1", Habit { delay: 2s })], () => {
    process = start_monitor("--timeout 20s")
    wait_until(11s)
    move_clock(jump)
    wait(1500ms)
    expect logged(process, "late").count(line => line.starts_with("late window=00:00 station=F1"))
      == Int(is_late)
    expect Peers.pages.has(first_event) == not is_late
    expect logged(process, "closed")[0]
      .contains(if is_late { "reporting=2/3" } else { "reporting=3/3" })
  })
}

test "setting the clock back neither puts off a deadline nor stops the watch" {
  with_stations([("F1", Habit { delay: 6s })], () => {
    process = start_monitor("--timeout 20s")
    wait_until(11s)
    move_clock(-1h)
    wait(20s)
    expect logged(process, "rewound").size == 1
    expect logged(process, "closed") == [
      "closed window=00:00 reporting=2/3 shaking=0",
      "closed window=2027-03-01T08:00:00 reporting=2/3 shaking=0",
      "closed window=2027-03-01T08:00:10 reporting=2/3 shaking=0",
    ]
  })
}

test "a clock that's put right is followed to a window that can still be gathered" {
  (corrected_at, was_ahead, start) = each((11s, 1h, "08:00:00"), (19s, 11s, "09:00:00"))
  with_stations([], () => {
    _ = start_monitor()
    wait_until(corrected_at)
    move_clock(0s - was_ahead)
    Peers.habits = Map.of_pairs(two_sites)
    wait(4s)
    expect Peers.posted is [post] and post.text_at("start") == "2027-03-01T{start}.000Z"
  })
}

// The clock is read once a second, so a step has to be longer than that, and takes as long to
// notice.
test "after any jump of the clock, each window that's open or still to come is paged" (
  jump_after: Tenths,
  jump_size: Tenths,
  is_back: Bool,
  has_long_grace: Bool,
) {
  set_time_limit(120s)
  grace = if has_long_grace { 25s } else { 5s }
  with_stations([], () => {
    _ = start_monitor("--grace {grace}")
    wait(50ms + 100ms * jump_after)
    jump = 1100ms + 100ms * jump_size
    move_clock(if is_back { 0s - jump } else { jump })
    jumped_to = Clock.now()
    Peers.habits = Map.of_pairs(two_sites)
    wait(20s)

    // A jump ahead leaves alone the windows that were gathered before it.
    earliest_end = if is_back { jumped_to + 1500ms - grace } else { jumped_to }
    paged = Peers.posted.map(post => moment(post.text_at("end")))
    for n in -10..12 {
      end = began + 10s * n
      if earliest_end < end < jumped_to + 19s { expect paged.has(end) }
    }
  })
}

// ## During an episode

test "skipped windows break a calm row" {
  with_story("RF", () => {
    process = start_monitor("--clear-after 3")
    wait_until(36s)
    move_clock(10s)
    wait_until(79s)
    expect logged(process, "skipped").size == 1 and pages_so_far() == "onset 1, clear 7"
  })
}

test "a skip or a rewind breaks a blind row, even while a window is open" {
  (at, jump, expected) = each(
    (18s, 10s, "blind 4"),
    (11s, 17s, "blind 4"),
    (18s, -60s, "blind -3"),
    (21s, -63s, "blind -3"),
    (28s, 10s, "blind 2, blind 5"),
  )
  with_story("", () => {
    set_peer("gateway", :down)
    _ = start_monitor("--clear-after 3 --blind-after 2")
    wait_until(at)
    move_clock(jump)
    wait(40s)
    expect pages_so_far() == expected
  })
}

test "a rewind leaves its episode unfinished, and a window from before it puts off no reminder" {
  with_story("RF RF", () => {
    in_window(2, [("F1", Habit { delay: 4s })])
    process = start_monitor("--clear-after 3 --remind 20s")
    wait_until(20500ms)
    move_clock(5s - 1h)
    Peers.habits = Map.of_pairs(two_sites)
    wait(30s)
    expect logged(process, "unfinished") == ["unfinished episode=etna/00:00/00:10/2/500"]
    expect pages_so_far() == "onset 1, onset 2, reminder -355" and logged(process, "held").size == 2
  })
}

test "a window that spreads just after a rewind still escalates" {
  with_story("RF", () => {
    in_window(1, [("D1", Habit { delay: 3s })])
    process = start_monitor("--clear-after 1 --escalate 3")
    wait_until(10500ms)
    move_clock(-1h)
    wait(30s)
    expect pages_so_far() == "onset 1, escalation 1" and logged(process, "unfinished").size == 1
    expect page_at(1).text_at("episode") == first_event
  })
}

test "an episode after a rewind gets its clear, though its windows are earlier than the run's start" {
  with_story("", () => {
    in_window(-358, [("R1", shaking), ("F1", shaking)])
    _ = start_monitor("--clear-after 1")
    wait(1s)
    move_clock(-1h)
    wait(30s)
    expect pages_so_far() == "onset -358, clear -357"
  })
}
