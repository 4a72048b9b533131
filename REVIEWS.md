# Reviews

## 2027-01-07, at 85075f2
I ran the built program against fake services. I found one bug, and none in the thresholds or the episodes.

**Tried**
- Forty random runs of 24 windows, with random thresholds, peaks at and just above them, and stalled, late,
  failing and repeating stations. All 439 pages were the ones that a model of README.md's rules gave.
- Twenty odd `thresholds`, odd names, extreme options, and bad addresses and tokens.
- Answers at and over 64 KiB, deeply nested, with other time zones or far dates, or that never end.
- A pager that redirects, stalls or refuses. A stop just before an onset, a clear and a blind page. A
  suspend, a kill, a restart and two monitors. A log that's appended to, closed, full or unread.
- 221 stations under a limit of 1,024 open files, and 4,902 that all shake, or nearly all stall or have no
  packet. Those paged within 2 s of a window's end, except for one that had ended before the run began.

**Not tried:** setting the real clock, slow name lookups, a log on a disk that hangs, and the `blocking` log.

### Bug: a whole peak that's written with an exponent isn't counted
- **Input:** the network in TICKET.md, with `--threshold 500 --quorum 2`. For one window, every station
  answers at once with its own packet and `"peak": 1.0E7`. That's 1 cm/s, and it's how Java prints a double
  of ten million. `1e7` and `9e2` fare the same.
- **Right answer:** a page. The peak is a whole number of 0 or more, which is all that README.md and NOTES.md
  ask of a packet's, so rules 7 and 14 say that it counts. NOTES.md rules out exponents only in `thresholds`.
- **What it did:** it paged nobody, and logged each answer as `damaged`, with `"peak": must be a whole number,
  without a point`. With `9999999.0` it pages. So such a gateway works until the shaking is strongest.

### For the owner to decide
Each follows from what README.md or NOTES.md says. I saw each happen, and each could cost a page or mislead.
1. **Rationing can cost an alert.** With 500 stalled stations, two that shook, the default options and a 1 s
   outage of an https gateway, nobody was paged. With `--handshakes 251`, the page came in 2.8 s.
2. **A restart within `--grace` can still lose a window,** though NOTES.md says that none is missed. I stopped
   a run 0.1 s before a shaking window ended, and started another 4.9 s later. The gateway took 0.3 s, so the
   window was logged as `blind`, and nobody was paged. With `--blind-after 1`, such a start sends a blind page
   about a healthy network.
3. **A kill loses an unconfirmed alert.** The pager was refusing it. The next run neither sent nor mentioned it.
4. **A clear can be all that anyone hears of an episode.** The onset was given up, and the other shaking window
   had been held meanwhile. The pager confirmed only the clear. The log said `unconfirmed`, and the exit code was 1.
5. **One old entry can spoil a sound packet beside it,** if it has `NaN` or a byte that isn't UTF-8, or takes the
   answer over 64 KiB. The answer was dropped whole, the station was `missing`, and nobody was paged.
6. **Losing the station that shook doesn't hold back a clear, if its site has another.** R1 and F1 shook and then
   fell silent, while R2 stayed quiet throughout. With `--clear-after 1`, the next window sent the all-clear.
7. **If a quorum of the sites that shook stay silent, nobody is told,** as long as enough others report. The
   episode stayed open, with no further page even with `--blind-after 1`.
8. **A gateway that's slower than `--timeout` is heard only through the oldest request.** When that one hung, and
   the later ones took 350 ms against a timeout of 300 ms, the reading never counted, despite a grace of 3 s.
9. **A pager that takes over 10 s never confirms.** One that takes 8 s didn't either, when a stop came during
   the first attempt. Both runs logged `unconfirmed`.
10. **Two monitors that differ only in `thresholds` sent the same `event`.** That's the open question in NOTES.md.
