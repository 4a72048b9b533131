# Reviews
The three bugs below have since been fixed, and so have gap 10 and the `NaN` in gap 5. The other gaps remain, and
README.md gives them.

## 2027-01-07, at 85075f2
I ran the built program against fake services. I found one bug, and none in the thresholds or the episodes.

**Tried**
- Forty random runs of 24 windows, with random thresholds, peaks at and just above them, and stalled, late,
  failing and repeating stations. All 439 pages were the ones that a model of README.md's rules gave.
- Twenty odd `thresholds`, odd names, extreme options, and bad addresses and tokens.
- Answers at and over 64 KiB, deeply nested, with other time zones or far dates, or that never end.
- A pager that redirects, stalls or refuses. A stop just before an onset, a clear and a blind page. A
  suspend, a kill, a restart and two monitors. A log that's appended to, closed, full or unread.
- 221 stations under a limit of 1,024 open files, and 4,902 that all shake, or nearly all stall or have no
  packet. Those paged within 2 s of a window's end, except for one that had ended before the run began.

**Not tried:** setting the real clock, slow name lookups, a log on a disk that hangs, and the `blocking` log.

### Bug: a whole peak that's written with an exponent isn't counted
- **Input:** the network in TICKET.md, with `--threshold 500 --quorum 2`. For one window, every station
  answers at once with its own packet and `"peak": 1.0E7`. That's 1 cm/s, and it's how Java prints a double
  of ten million. `1e7` and `9e2` fare the same.
- **Right answer:** a page. The peak is a whole number of 0 or more, which is all that README.md and NOTES.md
  ask of a packet's, so rules 7 and 14 say that it counts. NOTES.md rules out exponents only in `thresholds`.
- **What it did:** it paged nobody, and logged each answer as `damaged`, with `"peak": must be a whole number,
  without a point`. With `9999999.0` it pages. So such a gateway works until the shaking is strongest.

### For the owner to decide
Each follows from what README.md or NOTES.md says. I saw each happen, and each could cost a page or mislead.
1. **Rationing can cost an alert.** With 500 stalled stations, two that shook, the default options and a 1 s
   outage of an https gateway, nobody was paged. With `--handshakes 251`, the page came in 2.8 s.
2. **A restart within `--grace` can still lose a window,** though NOTES.md says that none is missed. I stopped
   a run 0.1 s before a shaking window ended, and started another 4.9 s later. The gateway took 0.3 s, so the
   window was logged as `blind`, and nobody was paged. With `--blind-after 1`, such a start sends a blind page
   about a healthy network.
3. **A kill loses an unconfirmed alert.** The pager was refusing it. The next run neither sent nor mentioned it.
4. **A clear can be all that anyone hears of an episode.** The onset was given up, and the other shaking window
   had been held meanwhile. The pager confirmed only the clear. The log said `unconfirmed`, and the exit code was 1.
5. **One old entry can spoil a sound packet beside it,** if it has `NaN` or a byte that isn't UTF-8, or takes the
   answer over 64 KiB. The answer was dropped whole, the station was `missing`, and nobody was paged.
6. **Losing the station that shook doesn't hold back a clear, if its site has another.** R1 and F1 shook and then
   fell silent, while R2 stayed quiet throughout. With `--clear-after 1`, the next window sent the all-clear.
7. **If a quorum of the sites that shook stay silent, nobody is told,** as long as enough others report. The
   episode stayed open, with no further page even with `--blind-after 1`.
8. **A gateway that's slower than `--timeout` is heard only through the oldest request.** When that one hung, and
   the later ones took 350 ms against a timeout of 300 ms, the reading never counted, despite a grace of 3 s.
9. **A pager that takes over 10 s never confirms.** One that takes 8 s didn't either, when a stop came during
   the first attempt. Both runs logged `unconfirmed`.
10. **Two monitors that differ only in `thresholds` sent the same `event`.** That's the open question in NOTES.md.

## 2027-01-07, at 9906158
A second review of the same code, where the first didn't look. I ran the built program against fake services,
and found two more bugs. The code hasn't changed, so the one above is still open.

**Tried**
- Steps of the time of day that the program sees: back 1.2 s, 1.5 s, an hour and to 1970, and ahead 3 s and an hour.
- Name lookups that take up to 2.5 s, a dead first name server, and idle connections that are dropped silently.
- Chunked, compressed, unsized and 1xx answers, a byte order mark, lone surrogates, other spellings of a time,
  an address with a path and a query, and station names with `+`, `&`, `#` and `%`.
- Over https: signals to the whole process group, a repeated SIGTERM, `nohup`, and a killed or missing TLS helper.
  Also 3,000 stalled stations, and 219 under a limit of 1,024 open files.
- A log that's shared by two runs, truncated in use, can't be opened again, or is full while handshakes fail.
- 24,000 windows with 35 episodes in one run. Memory stayed near 5 MB, and open files at 23 or fewer.
- Restarts that overlap the old run's stop, and up to 4,900 stations whose answers are near 64 KiB.

**Not tried:** a log on a disk that hangs. I couldn't get a run to log `blocking`.

### Bug: across a restart, the all-clear comes after the next onset, and is the last page while the ground shakes
- **Input:** README.md's first etna.json, with `--threshold 500 --quorum 2 --clear-after 1 --grace 10s`. T1 is
  stalled, and the pager confirms at once. Times are from the end of window 1. R1 and F1 report 900 in window 1,
  10 in window 2, and 900 from window 3 on. R2 reports 10. At 15 s, send SIGTERM and start a new run at once,
  since NOTES.md says that a restart that waits leaves windows unwatched.
- **Right answer:** no clear after window 3 has shaken, at 20 s. Rule 12 says that none "is posted once a quorum
  has shaken again", and makes no exception for a restart. Without the restart, no clear is sent.
- **What it did:** the pager got an onset at 0 s, the new run's onset at 20 s, and the old run's clear at 22 s. The
  three shaking windows after that were `held`, and no reminder was due for 15 m. Both runs exited with 0.
  The clear does name the old `episode`, but README.md doesn't ask the pager to check that.
- **With the default `--grace`** and no stalled station, it happens if the pager refuses from 9 s to 19.9 s and the
  restart is at 19 s. The clear came after the onset in all three tries. Without the restart, it's `withdrawn`.

### Bug: long answers about other stations delay an alert by seconds, or cost it altogether
This takes a large network. With 498 such stations, every page was on time.
- **Input:** one station to a site, plain http, and `--threshold 500 --quorum 2 --handshakes 100000`, so nothing
  is rationed. From 3 s after each window's end, S1 and S2 answer at once with their own packet and a peak of 900.
  Every other station is stuck, and answers at once with just old packets, in under 64 KiB. I ran four windows
  of each case, with the gateway on the same four cores.
  - (a) 2,000 others, each with 690 old packets whose peak is `1.5`, and so damaged.
  - (b) 4,000 others, each with 700 sound old packets. The log went to /dev/null.
- **Right answer:** a page about 4 s after each window's end. README.md allows such answers, and says that the
  alert goes out the moment that a quorum has reported. By rule 4, no stalled station delays it. When 4,000 others
  answer with an empty list, each page came within 0.01 s of the gateway's answer for S1 and S2.
- **What it did:** in (a), **none of the four windows paged,** and the exit code was 0. The gateway had answered
  for S1 and S2 by 4.2 s each time, but the log has such readings as `late`, at 5.2 s and 5.4 s, and their window as
  `blind`. In (b), the gateway had answered by 4.2 s too, and the pages came at 5.6, 7.2, 3.8 and 6.7 s. So three
  came after the deadline, for readings that the monitor itself had taken as in time.

### For the owner to decide
I saw each of these happen. The numbers go on from the list above.

11. **A pager that can't be reached isn't noticed until the first page.** With nothing listening at `PAGER_URL`,
    a run over quiet ground logged nothing amiss, and exited with 0.
12. **A clock that's ahead by more than `--grace` blinds the monitor.** Every window was `blind`, with nothing to
    point at the clock. Only `--blind-after` paged anyone, and that needs episodes.
13. **A clock that's set back 1.5 s can cost the all-clear.** Just after a window's end, that left the episode
    `unfinished`, and no clear came. Setting it back an hour paged an onset for shaking that was an hour old.
14. **Name lookups that are slower than `--timeout` blind the monitor,** even within the grace. At 2.5 s, with
    the default options, no request reached the gateway. At 1.5 s, every window paged.
15. **A firewall that drops idle connections silently delays every other alert by `--timeout`.** With
    `--grace 2s`, which equals the default timeout, every other shaking window was lost.
16. **A station isn't asked again once it has a packet.** A gateway gave a peak of 10 at the window's end, and
    had one of 900 beside it 0.3 s later. Nobody was paged, though both in one answer would have counted.
17. **A clear that's being resent can come after a blind page.** The pager was down for 8 s, and every station
    fell silent meanwhile. The last page was an all-clear with an empty `silent`.
18. **Every old packet is logged as `late` at every retry.** One stuck station with 700 of them wrote 0.9 MB of
    log in each window, which would be over 7 GB a day.
