// Paging by episode, within one run.
import server/scenarios { Behavior, Peers, set_peer, set_peer_behavior, wait }
import ./scene {
  column, first_event, logged, page_at, pages_so_far, posted_clears, shorten_times, start_monitor,
  wait_until, was_posted_at, window_number, with_story,
}
import ./services { Habit, Services, in_window, shaking }

with scenarios
with Peers = Services {}

const long_tremor = "RF RF RFD RF - - RF RFD - - - RF"

test "without --clear-after, every shaking window pages, with no kind or episode" {
  with_story(long_tremor, () => {
    process = start_monitor()
    wait_until(129s)
    expect Peers.posted.map(post => window_number(post)) == [1, 2, 3, 4, 7, 8, 12]
    for text in Peers.posted.map(post => post.body) + [process.stderr()] {
      expect not text.contains("kind") and not text.contains("episode")
    }
  })
}

test "a long tremor pages its onset, its first spread, reminders and its end" {
  with_story(long_tremor, () => {
    process = start_monitor("--clear-after 3 --remind 30s --escalate 3")
    wait_until(121s)
    expect pages_so_far() == "onset 1, escalation 3, reminder 4, reminder 7, clear 11, onset 12"
    expect Peers.posted.all(post => was_posted_at(post, 10s * window_number(post)))
    expect Peers.posted.map(post => post.text_at("episode"))
      == List.filled(5, copy first_event) + [page_at(5).text_at("event")]
    expect page_at(1).body.count(`"site":`) == 3 and page_at(1).int_at("quorum") == 2
    expect page_at(1).text_at("event").ends_with("/2/500/escalation/3")
    expect Peers.posted.count(post => post.body.contains("silent")) == 1
    expect column(process, "held", 1) == ["window=00:10", "window=00:20", "window=01:10"]
    expect logged(process, "alert").map(line => copy (line.cut_text(" kind=").1 else ""))
      == Peers.posted.map(post => post.text_at("kind"))
  })
}

test "whatever fails, each onset is followed by one clear for a later window, or the log says why" {
  set_time_limit(120s)
  with_story("RF - RF", () => {
    process = start_monitor("--clear-after 1")
    wait_until(9s)
    simulate(() => wait_until(39s))
    wait(1m)

    (pages, log) = (Peers.pages.values(), process.stderr())
    for index, post in pages {
      if post.text_at("kind") == "clear" {
        onset = pages[index - 1]
        expect post.text_at("episode") == onset.text_at("event")
        expect window_number(post) > window_number(onset)
        continue
      }

      event = post.text_at("event")
      expect post.text_at("kind") == "onset" and post.text_at("episode") == event

      // A fault may also cost the log that line, or end the process.
      next = pages.get(index + 1)?.text_at("kind")
      expect next == "clear"
        or (next == "onset" and log.contains("\nwithdrawn "))
        or log.contains("\nunfinished episode={event}\n")
        or log.contains("\ndropped ")
        or process.exit_code() is not none
    }
  })
}

// ## Reminders

test "an episode holds its shaking windows until a reminder is due, which is 15 m by default" {
  (option, expected) = each(
    ("", "onset 1, reminder 4"),
    ("--remind 901s", "onset 1, reminder 5"),
    ("--remind 0s", "onset 1, reminder 2, reminder 3, reminder 4, reminder 5"),
  )
  with_story("RF RF RF RF RF", () => {
    process = start_monitor("--clear-after 3 --window 5m {option}")
    for window in 1..=5 { wait_until(5m * window + 1s) }
    expect pages_so_far() == expected and logged(process, "held").size == 5 - Peers.pages.size
    expect Peers.posted.all(post => post.text_at("episode") == Peers.posted[0].text_at("event"))
  })
}

test "a window that shakes after a later one's onset is held" {
  with_story("RF RF", () => {
    in_window(1, [("F1", Habit { delay: 12s })])
    process = start_monitor("--clear-after 3 --remind 0s --grace 15s")
    wait_until(29s)
    expect pages_so_far() == "onset 2"
    expect logged(process, "held") == ["held window=00:00 episode=etna/00:10/00:20/2/500"]
  })
}

test "once an onset is given up, the next shaking window sends a reminder" {
  with_story("RF RF RF", () => {
    Peers.refused = [first_event]
    process = start_monitor("--clear-after 3 --keep-paging 3s")
    wait_until(35s)
    process.signal(:term)
    expect process.wait_for_exit(100ms) == 1 and pages_so_far() == "onset 1, reminder 2"
    expect logged(process, "unconfirmed") is [line] and line.contains("event=etna/00:00/00:10/")
    expect logged(process, "held") == ["held window=00:20 episode=etna/00:00/00:10/2/500"]
    expect logged(process, "unfinished") == ["unfinished episode=etna/00:00/00:10/2/500"]
  })
}

// ## Escalations

test "an escalation waits for neither its window's onset nor a stalled station, and lists M sites" {
  with_story(each("RFt", "RFT"), () => {
    in_window(1, [("D1", shaking)])
    set_peer_behavior("pager", Behavior { delay: 2s })
    _ = start_monitor("--clear-after 3 --escalate 3")
    wait_until(19s)
    expect Peers.posted.size == 2 and Peers.posted.all(post => was_posted_at(post, 10s))
    expect Peers.pages["{first_event}/escalation/3"].body.count(`"site":`) == 3
  })
}

test "an escalation that's being sent keeps its episode open, and giving it up sends no reminder" {
  (story, expected) = each(
    ("RF RFDT", "onset 1, escalation 2, clear 5"),
    ("RF RFDT - - RFDT", "onset 1, escalation 2, clear 6"),
  )
  with_story(story, () => {
    Peers.refused = ["/escalation/4"]
    _ = start_monitor("--clear-after 1 --escalate 4 --keep-paging 25s")
    wait_until(69s)
    expect pages_so_far() == expected
  })
}

// ## Clears

test "a window is judged once it has closed, and gives no clear if a later one has shaken" {
  // The monitor starts 6 s in, so the shaking begins in window 7.
  with_story("t t t t t t RFt t t t t RFt t t t t t t t t t t t t t", () => {
    process = start_monitor("--clear-after 3 --window 1s")
    wait_until(30s)
    expect pages_so_far() == "onset 7, clear 15"
    expect was_posted_at(page_at(0), 7s) and was_posted_at(page_at(1), 22s)
    expect logged(process, "held") == ["held window=00:11 episode=etna/00:06/00:07/2/500"]
    expect shorten_times(page_at(1).body)
      == `{"event":"etna/00:14/00:15/2/500/clear","network":"etna","start":"00:14","end":"00:15",`
        + `"threshold":500,"quorum":2,"sites":[],"kind":"clear","episode":"etna/00:06/00:07/2/500",`
        + `"silent":["town"]}`
    expect logged(process, "alert")[1] == `alert window=00:14 sites="" kind=clear`
    expect logged(process, "paged")[1] == "paged event=etna/00:14/00:15/2/500/clear"
  })
}

test "a silent site only counts against calm if it shook in one of this episode's shaking windows" {
  (story, expected) = each(
    ("RF rf rf rf - -", "onset 1, clear 6"),
    ("RF rT - -", "onset 1, clear 4"),
    ("RF DT dt - -", "onset 1, clear 5"),
    ("RFDT rf dt - -", "onset 1, clear 5"),
    ("RF D rd", "onset 1, clear 3"),
    ("RF - - DT rf rf", "onset 1, clear 3, onset 4, clear 6"),
    ("RF - fdt - -", "onset 1, clear 5"),
  )
  with_story(story, () => {
    _ = start_monitor("--clear-after 2")
    wait_until(79s)
    expect pages_so_far() == expected
  })
}

test "an episode doesn't end while its onset is still being sent" {
  with_story("RF", () => {
    Peers.refused = [first_event]
    _ = start_monitor("--clear-after 1 --keep-paging 25s")
    wait_until(59s)
    expect pages_so_far() == "onset 1, clear 4"
  })
}

test "an onset withdraws a clear that's unconfirmed, and a stop leaves its episode unfinished" {
  with_story("RF - - - RF", () => {
    Peers.refused = ["/clear"]
    process = start_monitor("--clear-after 3")
    wait_until(50050ms)
    expect logged(process, "withdrawn") == ["withdrawn event=etna/00:30/00:40/2/500/clear"]
    wait_until(65s)
    process.signal(:term)
    expect process.wait_for_exit(100ms) == 0 and logged(process, "unconfirmed").is_empty()
    expect pages_so_far() == "onset 1, clear 4, onset 5" and was_posted_at(page_at(2), 50s)
    expect posted_clears().size > 3 and posted_clears().all(post => post.at < page_at(2).at)
    expect logged(process, "unfinished") == ["unfinished episode=etna/00:40/00:50/2/500"]
  })
}

test "a clear that falls due just as a quorum shakes is never resent after it, in any order of tasks" {
  set_time_limit(120s)
  with_story("RF - RF", () => {
    // Window 2 closes at 32 s, and window 3 reaches the quorum within a millisecond of that.
    in_window(2, [("T1", Habit { peak: 10, delay: 12s })])
    in_window(3, [("F1", Habit { delay: 2s + 1ms * each(-1..2) })])
    Peers.refused = ["/clear"]
    process = start_monitor("--clear-after 1 --grace 15s --timeout 20s")
    wait_until(31990ms)
    simulate(only: [], () => wait(100ms))
    sent = posted_clears().size
    wait_until(39s)
    expect posted_clears().size == sent

    clears = logged(process, "alert").count(line => line.ends_with("kind=clear"))
    expect logged(process, "withdrawn").size == clears
      and logged(process, "held").size == 1 - clears
    expect logged(process, "paged").size == 1 + clears
  })
}

// ## Blind pages

test "each blind row pages once, in an episode or outside one" {
  with_story("RF rf rf rf - - - r r r", () => {
    _ = start_monitor("--clear-after 3 --blind-after 2")
    for (from, until) in [(49s, 79s), (109s, 129s)] {
      wait_until(from)
      set_peer("gateway", :down)
      wait_until(until)
      set_peer("gateway", :ok)
    }

    expect pages_so_far() == "onset 1, blind 6, clear 10, blind 12"
    expect page_at(1).text_at("event").ends_with("/2/500/blind")
    expect page_at(1).text_at("episode") == first_event
    expect page_at(1).body.ends_with(`"silent":["rim","flank","ridge","town"]}`)
    expect page_at(2).body.ends_with(`"silent":["rim"]}`)
    expect page_at(3).body.contains(`"sites":[],"kind":"blind","episode":null,`)
  })
}
