# Notes

## Rules that must always hold
1. Nobody is paged, except by a clear or a blind page, unless a quorum of separate sites shook in the same
   window. A site shakes exactly when one of its readings counts and has a peak above the site's threshold.
   That's its number in `thresholds`, or else `--threshold`. A site counts once in a window, however many
   stations it has and however often a packet repeats.
2. A sound reading that arrives by its deadline counts, whichever entries are beside it, unless its answer is
   dropped whole. README.md says which peaks are sound and which answers are dropped. A damaged reading never
   counts. Nor does one that arrives after its deadline, toward any window, and that one is logged as late.
3. No request for a window starts after its deadline. So a packet that only reaches the gateway after
   that is logged as `missing`, unless a request that was already open brings it.
4. When a quorum has shaken, the alert goes out at once, unless an episode holds that window. No page
   waits for the log or for another page. Unless the run logged `rationed`, no stalled station delays an
   alert, an onset, a reminder or an escalation.
5. A page that's sent again is marked as the same event, so nobody is paged twice for one window, except by
   its escalation. But runs with different quorums, or that judge any site by different thresholds, never
   share an `event`, so each of them pages.
6. A shaking window is held only while its episode has an onset or reminder that's less than `--remind`
   older and hasn't been given up.
7. No all-clear goes out without `--clear-after` calm windows in a row, or is posted once a quorum has
   shaken again, even across a restart.
8. No page, window or episode is dropped silently, not even when the monitor is stopped. Only a kill can do
   that, since nothing is saved. An alert that was unconfirmed then is raised again only if a new run starts
   before that window's deadline.
9. A stop opens no new window. It can take 10 s or more if the pager is down, so a restart that waits
   for it leaves windows unwatched. The `stopped` and `started` lines show which.
10. Pages come before the log. If nobody reads it, lines are dropped as README.md says, the log gives
    their number, and the exit code isn't 0.

## Other rules that a user would notice
- A reading arrives when the monitor has the gateway's whole answer, by the monitor's own clock. One that
  arrives exactly at its deadline counts.
- An entry is damaged unless it has a station, two times and a sound peak, each just once. Other
  fields are ignored.
- If one answer has packets that disagree about a station's peak, the first that's above its site's threshold
  counts, and a page gives that one.
- Pages and the log give a peak in plain digits, however the gateway wrote it.
- A station's oldest unanswered request stays open until `--timeout` after the deadline. Once its packet has
  come, its other request is dropped.
- What a request brings after the deadline is logged as late. So a window with a stalled station is
  closed `--timeout` after its deadline, and a stop waits for that.
- A request becomes the oldest, and stays open, if the one before it ends before its own timeout.
- Connecting to the gateway gets `--timeout`, and so does the TLS handshake, even for the oldest request.
- Retries to the gateway are 100 ms apart at first, double up to 1 s, and close up to 50 ms as the
  deadline nears. Those to the pager go from 250 ms to 15 s. Pauses are cut by up to half at random,
  and Retry-After is ignored.
- A long answer's other packets are logged once it's through the line, and only then is its station asked
  again, or the window closed.
- After an answer of over 4 KiB without its packet, a station also stays away for as long as that answer
  took, times the network's stations in thousands. On a large network it may not be asked again in that window.
- An attempt at the pager that runs out of time while it connects has timed out too. One that's refused,
  or that a stop interrupts, hasn't. `--keep-paging` and a stop can cut a 10 s attempt short.
- `rationed` is logged whatever the gateway's address is, though over plain http nothing is held back.
  The pager's connections are never rationed.
- Resends wait if they'd otherwise take open files that the stations or a new alert need.
- Any answer from the pager but a 2xx is retried, even a refusal.
- The SHA-256 in an `event` is 64 hex digits. What's hashed is the sites whose thresholds differ from
  `--threshold`, sorted by name, as in `[["ridge",100],["town",2000]]`.
- With episodes, the log never puts an event's id in quotes. Without them it quotes a long or encoded one.
- `--remind 0s` is allowed. It holds only a window that's earlier than the last onset's or reminder's.
- Giving up an onset or reminder sends nothing by itself. The next shaking window sends the reminder.
  An escalation, clear or blind page that's given up isn't raised again.
- Withdrawing a clear hangs up on an attempt that's under way, even for a clear from before a rewind. The pager
  may have received it already. Its episode has ended, so it isn't logged as `unfinished` too.
- With a `--grace` that's longer than a window, a new run may watch several that had ended before it began, and
  that the last run paged for. So it withdraws a clear unsent if one of those is later than the clear's window.
  And if `--clear-after` of them lie between a shaking window and the latest that's known to have shaken, the
  last run may have sent a clear, so that window sends a reminder and isn't held.
- A blind page's `episode` is the one that's open as its window is judged, even if that began later.
- A `skipped` line breaks a calm or blind row where the skipped windows would have been. A window from
  before them that closes afterward still adds to the earlier row.
- A window that's still being gathered at a `rewound` line counts toward no row. If it then reaches the
  quorum, it opens or joins the new episode, where it comes before the windows that are watched after the
  rewind. For those, `--remind` runs from the rewind's `to` at the latest. If it reaches `--escalate`,
  that's for the latest episode, even one that the rewind left unfinished.
- An alert, onset or reminder lists only the sites that completed the quorum. The `closed` line counts them all.
- Windows are counted from the start of 1970, in UTC. A run begins with the earliest whose deadline
  is still ahead. A window that hasn't ended at the signal that stops a run is left to the next.
- If the clock is set back by over a second, the monitor begins again as a new run would, and may
  watch a window again as the same event. The deadline of one that's being gathered is never put off.
- The monitor refuses to start if a name is blank, a site or station is listed twice, a site has no
  stations, or there are fewer sites than the quorum.
- A value in `thresholds` may be written as 2000.0, but not as 2e3. Like `--threshold`, it has to be less
  than 2^63. A `thresholds` of null is refused.
- The monitor refuses to start if the limit on open files is too low for every station, with two
  requests each, and the pager to stall at once. That doesn't allow for the extra windows that a jump
  of the clock opens.
- A log that's closed, or whose disk is full, doesn't stop the monitor. Its lines count as dropped,
  and one may be cut short. The log resumes on a new line, which can leave a blank one.
- Lines that are still waiting to be written are lost at a kill or a second Ctrl-C.
