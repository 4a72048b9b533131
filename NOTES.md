# Notes

## Open questions about the spec
- **Should a peak in quotes ever count?** The ticket's "however JSON spells it" is taken to mean a number. As
  before, `"900"` is damaged, but a peak in quotes with 16 or more significant digits is read.

## Rules that must always hold
1. Nobody is paged unless a quorum of separate sites shook, each above its threshold, in the same window,
   except by a clear or a blind page.
2. A site counts once in a window, however many stations it has and however often a packet repeats.
3. A reading that arrives after its deadline never counts toward any window. It's logged as late, or
   if the log is too far behind, that line is dropped and counted.
4. When a quorum has shaken, the alert goes out at once, unless an episode holds that window. No page
   waits for the log or for another page. Unless the run logged `rationed`, no stalled station delays an
   alert, an onset, a reminder or an escalation.
5. A page that's sent again is marked as the same event. So nobody is paged twice for one window,
   except by its escalation, or by a run with other thresholds or another quorum.
6. No page, window or episode is dropped silently, not even when the monitor is stopped.
7. A sound reading that arrives by its deadline counts, however its peak is written and whatever is
   beside it in the answer. A late or damaged one never does.
8. Alerts come before the log. If nobody reads it, lines are dropped as README.md says, the log gives
   their number, and the exit code isn't 0.
9. Nothing is saved across a kill. An alert that was unconfirmed then is raised again only if a new
   run starts before that window's deadline.
10. No request for a window starts after its deadline. So a packet that only reaches the gateway after
    that is logged as `missing`, unless a request that was already open brings it.
11. A stop opens no new window. It can take 10 s or more if the pager is down, so a restart that waits
    for it leaves windows unwatched. The `stopped` and `started` lines show which.
12. No all-clear goes out without `--clear-after` calm windows in a row, or is posted once a quorum has
    shaken again, even across a restart.
13. A shaking window is held only while its episode has an onset or reminder that's less than `--remind`
    older and hasn't been given up.
14. A sound reading that arrives in time makes its site shake exactly when its peak is above that site's
    threshold. That's the site's number in `thresholds`, or else `--threshold`.
15. With no `thresholds`, or an empty one, every site goes by `--threshold`, and neither a page nor the
    log shows any trace of them.
16. Monitors that judge any site by different thresholds don't share an `event`.

## Other rules that a user would notice
- A peak that equals its site's threshold is quiet. A reading that arrives exactly at its deadline counts.
- A reading arrives when the monitor has the gateway's whole answer, by the monitor's own clock.
- An entry is damaged unless it has a station, two times and a sound peak, each just once. Other
  fields are ignored.
- If one answer has packets that disagree about a station's peak, any above its site's threshold counts.
- What a request brings after the deadline is logged as late. So a window with a stalled station is
  closed `--timeout` after its deadline, and a stop waits for that.
- A request becomes the oldest, and stays open, if the one before it ends before its own timeout.
- Connecting to the gateway gets `--timeout`, and so does the TLS handshake, even for the oldest request.
- Retries to the gateway are 100 ms apart at first, double up to 1 s, and close up to 50 ms as the
  deadline nears. Those to the pager go from 250 ms to 15 s. Pauses are cut by up to half at random,
  and Retry-After is ignored.
- After an answer of over 4 KiB without its packet, a station also stays away for as long as that answer
  took, times the network's stations in thousands. On a large network it may not be asked again in that window.
- An attempt at the pager that runs out of time while it connects has timed out too. One that's refused,
  or that a stop interrupts, hasn't. `--keep-paging` and a stop can cut a 10 s attempt short.
- `rationed` is logged whatever the gateway's address is, though over plain http nothing is held back.
  The pager's connections are never rationed.
- Resends wait their turn if they'd otherwise take open files that the stations or a new alert need.
- Any answer from the pager but a 2xx is retried, even a refusal.
- With episodes, the log never puts an event's id in quotes. Without them it quotes a long or encoded one.
- `--remind 0s` is allowed. It holds only a window that's earlier than the last onset's or reminder's.
- Giving up an onset or reminder sends nothing by itself. The next shaking window sends the reminder.
  An escalation, clear or blind page that's given up isn't raised again.
- An onset or a stop hangs up on a clear that's under way, even one from before a rewind. The pager may
  have received it already. Its episode has ended, so it isn't logged as `unfinished` too.
- A blind page's `episode` is the one that's open as its window is judged, even if that began later.
- A `skipped` line breaks a row where the skipped windows would have been. A window from before them
  that closes afterward still adds to the earlier row.
- A window that's still being gathered at a `rewound` line counts toward no row. If it then reaches the
  quorum, it opens or joins the new episode, where it comes before the windows that are watched after the
  rewind. For those, `--remind` runs from the rewind's `to` at the latest. If it reaches `--escalate`,
  that's for the latest episode, even one that the rewind left unfinished.
- An episode stays open for as long as a quorum of the sites that shook are silent, with no time limit.
  Nobody is told so, unless the windows are blind too. A restart ends it, with no clear.
- An alert, onset or reminder lists only the sites that completed the quorum. The `closed` line counts them all.
- Windows are counted from the start of 1970, in UTC. A run begins with the earliest whose deadline
  is still ahead, and has only what's left of that one's grace. A window that hasn't ended at the signal
  that stops a run is left to the next.
- If the clock is set back by over a second, the monitor begins again as a new run would, and may
  watch a window again as the same event. The deadline of one that's being gathered is never put off.
- The monitor refuses to start if a name is blank, a site or station is listed twice, a site has no
  stations, or there are fewer sites than the quorum.
- A value in `thresholds` may be written as 2000.0, but not as 2e3. Like `--threshold`, it has to be less
  than 2^63. A `thresholds` of null is refused.
- The monitor refuses to start if the limit on open files is too low for every station, with two
  requests each, and the pager to stall at once. That doesn't allow for the extra windows that a jump
  of the clock opens.
- A log that's closed, or whose disk is full, doesn't stop the monitor. Its lines count as dropped,
  and one may be cut short. The log resumes on a new line, which can leave a blank one.
- Lines that are still waiting to be written are lost at a kill or a second Ctrl-C.
