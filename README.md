# tremor

This program watches a volcano's tremor stations, and pages the people on duty when enough separate sites shake
together.

Time is cut into fixed windows. When one ends, the monitor asks a gateway for every station's reading, and
retries until the window's deadline. It sends a page the moment that a set number of sites, the *quorum*, have
each reported a peak above their threshold.

## Try it
You need Stet and Python 3. These commands start the monitor, and then a stand-in for the gateway and the pager,
in which two of three sites shake.

    stet build
    export GATEWAY_URL=http://127.0.0.1:8001 PAGER_URL=http://127.0.0.1:8001 PAGER_TOKEN=placeholder
    tmp/main demo/etna.json --threshold 500 --quorum 2 &
    python3 demo/services.py 8001
    kill $!

Within about ten seconds, the stand-in prints a page like this on one line, among the lines of the monitor's log.

    PAGE {"event": "etna/2027-03-01T09:00:00.000Z/2027-03-01T09:00:10.000Z/2/500", "network": "etna",
     "start": "2027-03-01T09:00:00.000Z", "end": "2027-03-01T09:00:10.000Z", "threshold": 500, "quorum": 2,
     "sites": [{"site": "rim", "station": "R1", "peak": 900}, {"site": "flank", "station": "F1", "peak": 501}]}

## What's proved, in short
Stet's compiler proves these things about the monitor's main decisions.
- A page about shaking rests on a quorum of separate sites, each with a reading for that window that was stamped
  in time and is above its threshold.
- Each such reading that reaches the count is counted, once for its site, and the one that completes the quorum
  raises the alert.
- A page that's sent again has the same id, and other windows have other ids.
- With [episodes](#episodes), an all-clear rests on a full row of calm windows.

**It isn't proved that a page ever goes out, or how soon.** Reading the options and the gateway's answers, retrying,
stopping, restarting and the code that joins the decisions together are only tested.
[The last section](#whats-proved-in-detail) has the detail. Read the [limits](#limits) before you rely on the monitor.

## Running it
List your sites and their stations in a file. `thresholds` is optional, and gives a site a threshold of its own,
which replaces `--threshold` wherever shaking counts.

    {"name": "etna",
     "sites": {"rim": ["R1", "R2"], "flank": ["F1"], "ridge": ["D1"], "town": ["T1"]},
     "thresholds": {"town": 2000, "ridge": 100}}

Names are compared exactly, but two sites' names can't differ only by spaces at their ends or by the case of A to Z.
Each name in `thresholds` has to be a site's and appear once, with a whole number of nm/s, 0 or more.

Set the three variables for your [two services](#the-two-services), and start the monitor as above. The pager's
address has to be https, unless it's on this machine.

| Option | Default | Meaning |
|-|-|-|
| `--threshold` | required | A site shook if one of its stations had a peak above this many nm/s. |
| `--quorum` | required | How many sites have to shake |
| `--window` | 10s | The length of a window |
| `--grace` | 5s | How long after a window's end its deadline is |
| `--timeout` | 2s | How long to wait for the gateway's answer before asking again |
| `--keep-paging` | 1h | How long to resend a page that the pager hasn't confirmed. Less than 3s counts as 3s |
| `--handshakes` | 250 | How many TLS handshakes the gateway manages in a second. See [Limits](#limits) |
| `--clear-after` | off | Turns on [episodes](#episodes), and ends one after this many calm windows in a row. The next three need it |
| `--remind` | 15m | How long after an onset or reminder a shaking window pages again |
| `--escalate` | off | How many sites in one window make an escalation: more than the quorum, and no more than there are |
| `--blind-after` | off | How many blind windows in a row send a page |

Ctrl-C, SIGTERM or SIGHUP stops the monitor cleanly. It finishes the windows that are being gathered, and resends
each unconfirmed page but an all-clear for 10 s more. A second Ctrl-C ends it at once. It exits with 0, with 1 if any
page was never confirmed, with 2 for a bad setting, or with 3 if every page was confirmed but part of the log was lost.

## Episodes
A window is *shaking* once it reaches the quorum, and by default each one pages. With `--clear-after N`, the monitor
pages by episode instead, with five kinds of page. Each is resent, logged and counted in the same way.

| Kind | When | Its `event` is its window's, plus |
|-|-|-|
| `onset` | A window shakes and no episode is open. This opens one | |
| `reminder` | A shaking window starts `--remind` or more after that of the episode's last onset or reminder, or that page was given up. Other shaking windows are held | |
| `escalation` | For the first time in the episode, `--escalate M` sites have shaken in one window. It lists those M | `/escalation/M` |
| `clear` | The episode has ended. This is the all-clear | `/clear` |
| `blind` | `--blind-after` windows in a row were blind, in an episode or not. It's sent once for each row | `/blind` |

A site is *silent* if none of its stations reported in time, and a window is *blind* if fewer sites than the quorum
reported. An eruption can destroy the stations that felt it. So a window is *calm* only if it isn't blind, and would
miss the quorum even counting every silent site that shook in one of the episode's shaking windows.

Windows are judged in order, each once it and all the earlier ones have closed, so a stalled station does delay a
clear or a blind page. An episode ends as a window is judged, if the last N are calm and later than its latest
shaking window, and none of its onset, reminders and escalation is still being sent.

A new onset withdraws a clear that's still being sent. So does a stop, after which no episode ends. Nothing is
saved, so a new run, or a clock that's set back, begins with no episode and no row.

## The two services
**The gateway** takes `GET /packets?station=R1&start=…&end=…`, with times in RFC 3339, and answers with JSON.

    {"packets": [{"station": "R1", "start": "2027-03-01T09:00:00Z", "end": "2027-03-01T09:00:10Z", "peak": 900}]}

The list is empty until the station has reported, and may have repeats or old packets. Asking must change nothing,
since the monitor asks again if an answer lacks the packet or takes longer than `--timeout`.

`peak` is the ground's greatest speed, as a whole number of nm/s, 0 or more and less than 2^63. It goes by its exact
value, so `1.0E7` is ten million and `5.005e2` is damaged. A peak in quotes is damaged, unless it has 16 or more
significant digits and no exponent. So `"900"` is damaged, and `"1234567890123456"` is read.

Each entry is judged alone, so a damaged one doesn't spoil the others. But an answer is dropped whole if it's cut
short, is over 64 KiB, isn't UTF-8, or otherwise isn't JSON with a `packets` list. A bare `NaN`, `Infinity` or
`-Infinity` is taken as null. Comments, a comma before `]` or `}`, a byte order mark and half a surrogate pair are
forgiven.

**The pager** takes `POST /alerts`, with the token as a bearer token and the JSON that's shown above, and confirms
with any 2xx. An attempt gets 3 s. Once one has timed out, that page's later ones get 10 s each.

A page's `threshold` is always `--threshold`, and the entry of a site in `thresholds` also has its own. With episodes,
a page also has `kind` and `episode`, which is the onset's `event`, or null outside an episode. A clear or blind page
is for the window just judged. Its `sites` is empty, and `silent` names the silent sites in the file's order.

`event` is also sent as the `Idempotency-Key` header. The pager has to wake people only once for each event, and
confirm a repeat even if its `sites` differ. The id is made of the network's name, the window, `--quorum` and
`--threshold`. If any site's threshold differs from that, a slash and a SHA-256 of those sites follow, before any
kind's suffix. So it's the same after a restart or from a second monitor, unless a site is judged by another threshold.

## The log
The log goes to standard error, and each line's first word says what happened.

| Word | Meaning |
|-|-|
| `alert`, `retrying`, `paged`, `unconfirmed` | A page was due, and how sending it went. With episodes, an `alert` line ends with its `kind` |
| `held` | A shaking window joined its episode with no onset or reminder |
| `withdrawn` | A new onset or a stop ended the sending of a clear, or a new run held a stale one back. That doesn't count as unconfirmed |
| `unfinished` | A stop or a rewind left an episode open, so it gets no clear |
| `closed` | A window is done, with how many sites reported in time and how many shook |
| `late` | A reading arrived after its deadline, and wasn't counted. An earlier copy of it may have been |
| `stray` | A packet that isn't late was for the wrong station or window, and wasn't counted |
| `damaged` | An answer had entries that aren't packets, which weren't counted. It says what's wrong with the first |
| `missing` | A station's reading never came, with what went wrong last |
| `blind` | A window was blind |
| `skipped`, `rewound` | The clock jumped ahead or back, or the machine was suspended |
| `started`, `stopping`, `stopped` | The run, with its first window and the first that it didn't watch |
| `rationed` | This run rations connections. `needs` is the least `--handshakes` with which it wouldn't |
| `dropped` | How many lines were lost, because the log was too far behind or couldn't be written |
| `blocking` | The system wouldn't open standard error again, so in this run a full log does hold the monitor up |
| `Tls.connect` | Why an https handshake failed. These come from Stet's runtime, and aren't counted if they're lost |

## Limits
**Many stalled stations.** Each makes a new connection every `--timeout`, in every window that's open. If that could
come to more than `--handshakes` a second, the run rations connections so as not to swamp the gateway. With the
default options, that's above 500 stations. Once ten TLS handshakes in a row have timed out, such a run opens four
connections a second, and more as handshakes succeed. **Stalled stations use that ration too, so just after an https
outage they can delay a page, or cost it altogether.** The `rationed` line gives the least `--handshakes` that turns
this off. Only give that if the gateway can take it, since one that's swamped may never catch up.

**Many stuck stations.** Answers of over 4 KiB wait in line, so that stations with hundreds of old packets can't hold
up the rest. A station's own packet still counts at once. In these measurements, 4,000 stations each answered at once
with about 60 KB while two others shook, on four cores that the gateway shared, over plain http and with the default times.

| The 4,000 answer with | From the gateway's answer to the page, if the two report 3 s later | If they report in the first flood |
|-|-|-|
| Old, stray or damaged packets, or an answer that's cut short or too long | under 0.01 s | up to 0.5 s |
| Their own packet, and 690 old ones | under 0.01 s | 0.7 s |
| Their own packet 590 times | under 0.01 s | **1.1 s** |
| Their own packet, and 30,000 entries that aren't packets | under 0.01 s | **2.6 s** |

- A long answer that may have the window's packet is read at once, which is why the last three rows take longer.
  4,900 stuck stations, about the most that 20,000 open files allow, were no worse than 4,000. More weren't tried.
- The last column depends on the machine. On a slower one, the first row took up to 0.8 s and the next two up to 2.7 s.
  There slow/stuck_stations.sh fails on the second row, since it allows 1 s.
- **A stuck station's own packet can be missed.** About 1,200 long answers get through the line in a second.
  So 500 stuck stations are each asked some ten times in a window, and 4,000 two or three times, the last perhaps
  2 s after its end. With more, or a slower gateway, some are asked only once.
- With 4,000 stuck, a window closes about 8.5 s after its end, which delays a clear, a blind page and a stop. The
  monitor takes about 400 MB. Every old packet is logged as `late` each time that it comes, which is 600 MB of log
  for each window, and about 1 MB for a single stuck station.

**Restarts**
- A new run has only what's left of a window's grace, so **even a quick restart can lose a window.** It's then
  logged as `blind`, and with `--blind-after 1` that pages.
- **A restart ends an episode,** with no clear.
- **A restart with new thresholds may page again for a window.**
- A kill loses an alert that's unconfirmed. The next run doesn't mention it, and only raises it again if it starts
  in time to gather that window.

**The gateway**
- A byte that isn't UTF-8, or old packets that take an answer over 64 KiB, cost the sound packet beside them.
- A station isn't asked again once it has a packet, so a peak that's revised upward is missed.
- A station has at most two requests open for a window, and only the older outlasts `--timeout`. So a gateway that's
  slower than that is heard only through the oldest request, and if that one hangs, the reading is lost.
- Name lookups that are slower than `--timeout` blind the monitor, even within the grace.
- A firewall that silently drops idle connections delays every other alert by `--timeout`, or loses it if `--grace`
  is no longer than that.

**The pager**
- A pager that can't be reached isn't noticed until the first page.
- A pager that takes over 10 s never confirms, and if a stop comes during the first attempt, nor may one that takes 8 s.

**The clock**
- A clock that's ahead by more than `--grace` makes every window blind, with nothing to point at the clock. Only
  `--blind-after` pages for that.
- Setting it back by as little as 1.5 s can leave an episode `unfinished`, with no clear. Setting it back an hour
  can page an onset for shaking that's an hour old.

**Clears**
- **An episode stays open for as long as a quorum of the sites that shook stay silent.** There's no time limit, and no
  page says so unless `--blind-after` sends one.
- If an onset is given up, its clear can be all that anyone hears of the episode.
- Losing the station that shook doesn't hold back a clear, if another at its site still reports.
- A clear that's being resent can come after a blind page.

**The log**
- Lines wait in memory for their reader, who has 5 s to take them at a stop. Once 8 MiB are waiting, new `late`,
  `stray`, `damaged`, `missing` and `retrying` lines are dropped, and at 16 MiB the others are too.
- A log file on a disk that hangs can hold the monitor up. So can a full log in a run that logged `blocking`. Neither
  has been tried on a real machine.

## What's proved, in detail
**Counting** is in src/quorum.stet and src/network.stet. These are proved, for any readings in any order:
- Every page but a clear or a blind one rests on at least a quorum of readings, each from a different site, for that
  window, stamped as arriving by the deadline, and above its site's threshold.
- Every such reading counts unless its site already has, and no other reading changes the count.
- The reading that completes the quorum raises the alert, and no other does. The same goes for `--escalate`. An
  episode then decides whether to page.
- A window's own reading is judged late exactly when it's stamped after the deadline. Any other packet is judged
  late or stray.
- Once the file is parsed, `thresholds` is accepted exactly if each name is a site's and each value decodes as a whole
  number of 0 or more. None is lost, changed or added.
- No station belongs to two sites, and no two sites' names differ only by outer spaces or the case of A to Z.

Reading the options, parsing the file, watching every station with the site and threshold that the file gives it,
and carrying a reading to the count and a page to the pager are only tested. That the count takes every reading, and
that there's room to hand over a window's pages, are checked at run time, and that window's task would panic otherwise.

**Asking** is in src/polling.stet, src/replies.stet and src/steady_clock.stet. These are proved:
- A station is only asked after a check that the deadline is still ahead.
- Every answer that a request brings back is read, and every packet that's read from it is passed on. Once it has
  been read, the station's own packet is passed on before any wait in line.
- A packet is never stamped earlier than its answer came, even if the clock is set back meanwhile.

That a timely packet isn't stamped as late is only tested. So are asking and retrying at all, the pauses, which
requests stay open, which answers wait in line, and what's read from an answer, including its limit and its peaks.

**Windows** are in src/windows.stet. These are proved, within 10,000 years of 1970 and for a window and a grace of up
to 1,000 years:
- A window has the set length and grace, and starts a multiple of that length from 1970.
- The schedule says to gather it exactly between its end and its deadline. When the clock is seen to jump, it only
  passes over windows whose deadlines have passed.

Where a run begins, and the loop that follows the schedule, are only tested.

**Episodes** are in src/episodes.stet, src/rows.stet and src/monitor.stet. These are proved of each decision:
- A shaking window gets an onset if no episode is open. It's held only if it starts less than `--remind` after the
  window of the last onset or reminder, and not once that's reported as given up.
- Reaching `--escalate` gives an escalation exactly if the episode has none on record, and records it.
- A clear rests on at least `--clear-after` calm windows in a row, with no gap, up to the window just judged. A
  shaking window starts that row again, and no earlier window can join it.
- A judged window ends the episode, with a clear, exactly when that many calm windows have been counted and none of
  the episode's pages is counted as still being sent.
- A blind page rests on `--blind-after` blind windows in a row, with no gap, and is given when the count reaches that.
- The sending of a clear begins, or resumes, only after a check that it isn't withdrawn.
- Once a stop is on record, no judged window ends an episode, and every clear counts as withdrawn.

That every calm or blind window is counted is only tested. **So it isn't proved that a clear or a blind page ever
comes,** or that a long blind row pages just once. Finding which sites reported, shook or were silent is only tested
too. So are an episode's record from one decision to the next, that no reminder comes early, the count of pages being
sent, rewinds, that an onset or a signal withdraws and interrupts a clear in time, what a new run assumes of the last
(src/last_run.stet), and that the monitor asks for each decision and acts on it. src/episodes.tests compares the
decisions with a slow model.

**Paging** is in src/pager.stet, src/event_ids.stet, src/event_id_proofs.stet and src/monitor.stet. These are proved:
- Every attempt to send a page has its event's id as its key.
- The id is the same for one network's name, window, quorum, `--threshold`, digest and kind, whichever sites shook. If
  any of those differs, so does the id, for windows in the years 0 to 9999. Here a plain alert, an onset and a reminder
  are one kind, and escalations of different sizes are not.
- There's a digest exactly if some station's threshold differs from `--threshold`. If two networks with the same
  `--threshold` judge a site that they both have by different thresholds, the texts that are hashed differ.
- A page is noted as unconfirmed before it's sent. That's only lifted after a 2xx, or if the page is withdrawn.

**That different texts have different digests isn't proved.** It rests on SHA-256, which has no known collision.
That the digest is made with the run's `--threshold`, and doesn't depend on the file's order or spelling, is only
tested. So are the id's length, a page's JSON, that only a clear is ever withdrawn, the timing of each attempt, and
the exit code.

**The log** is in src/backlog.stet and the code that logs. These are proved, or checked by the compiler:
- The code that watches and pages makes none of the calls that block on a full standard error or output. That leaves
  out the runtime's own lines, and the pool of HTTP connections, which is only tested to log nothing.
- The backlog keeps each line whole and in order, or counts it as dropped. It drops none within 8 MiB, and holds no
  more than 16 MiB. Lines that can be dropped at 8 MiB never use the second 8 MiB.
- A reading that's judged late or stray is given to the log as such a line, and so is an answer's damage, once. The
  lines about the run and the clock aren't of that kind, and a closing window gives no more of them than it has
  missing stations.

What the lines say, when each is logged, and the task that writes them and reports lost ones are only tested.

**All the rest is only tested,** including stopping, rationing, the check on open files, and that no stalled station
delays a page about shaking unless the run logged `rationed`. `stet prove` checks the proofs, and `stet test --scripts`
runs the tests. Those in src/main.tests and src/scenarios/ run the whole program against fake services with simulated
faults. Only the scripts in test/ try the built program, with real sockets, https, thousands of stations and the real
log. slow/stuck_stations.sh tries every kind of long answer, and has to be run by hand.
