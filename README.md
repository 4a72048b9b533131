# tremor

Watches a volcano's tremor stations, and pages when enough separate sites shake in the same window.

Time is cut into fixed windows. When one ends, the monitor asks a gateway for every station's
reading at once, and retries each until the window's deadline. The moment that a quorum of sites has
each reported a peak above its threshold, it sends an alert to a paging service. With `--clear-after`, it
pages by [episode](#episodes) and not for every window.

## Running it
`stet build` writes the program to tmp/main. List the sites and their stations in a file, etna.json:

    {"name": "etna", "sites": {"rim": ["R1", "R2"], "flank": ["F1"], "town": ["T1"]}}

Two sites can't have names that differ only by spaces at their ends or by the case of A to Z. Names
are otherwise used as written, and stations are compared exactly.

A site can have a threshold of its own, higher or lower than `--threshold`, in the optional `thresholds`:

    {"name": "etna",
     "sites": {"rim": ["R1", "R2"], "flank": ["F1"], "ridge": ["D1"], "town": ["T1"]},
     "thresholds": {"town": 2000, "ridge": 100}}

It applies wherever shaking counts: the quorum, an escalation, a calm window and the `closed` line. The
monitor refuses to start if a name there isn't exactly a site's or is there twice, or if a value isn't a
whole number of nm/s, 0 or more.

Then say where the two services are, and start it:

    export GATEWAY_URL=http://127.0.0.1:8001 PAGER_URL=http://127.0.0.1:8002 PAGER_TOKEN=placeholder
    tmp/main etna.json --threshold 500 --quorum 2

The pager's address has to be https, unless it's on this machine.

| Option | Default | Meaning |
|-|-|-|
| `--threshold` | required | A site shook if one of its stations had a peak above this many nm/s. A site in `thresholds` goes by its own number instead |
| `--quorum` | required | How many sites have to shake |
| `--window` | 10s | The length of a window |
| `--grace` | 5s | How long after a window's end its deadline is |
| `--timeout` | 2s | How long to wait for the gateway's answer before asking again |
| `--keep-paging` | 1h | How long to resend an alert that the pager hasn't confirmed. Less than 3s counts as 3s |
| `--handshakes` | 250 | How many TLS handshakes the gateway manages in a second |
| `--clear-after` | off | Turns on episodes, and ends one after this many calm windows in a row. The next three need it |
| `--remind` | 15m | How long after an onset or reminder a shaking window pages again |
| `--escalate` | off | How many sites in one window make an escalation: more than the quorum, and no more than there are |
| `--blind-after` | off | How many blind windows in a row send a page |

Stalled stations each make a new connection every `--timeout`, in every window that's open. If that
could come to more than `--handshakes` a second, the run rations connections, so as not to swamp the
gateway. With the default options, that's above 500 stations. Once ten handshakes in a row have timed
out, such a run opens four connections a second, and more as handshakes succeed. **Stalled stations
take those turns too, so just after an https outage they can delay an alert, or cost it altogether.**
The log's `rationed` line gives the least `--handshakes` that turns this off. Only give that if the
gateway can take it, since one that's swamped may never catch up.

Ctrl-C, SIGTERM or SIGHUP stops it cleanly. Windows that are being gathered run to their end, each
unconfirmed alert is resent for 10 s more, and no new window is opened. From the signal on, it posts no
clear, since it wouldn't see the ground shake again, and it hangs up on one that's being sent. A second
Ctrl-C ends it at once. It exits with 0, with 1 if any alert of the run was never confirmed, with 2 for
a bad setting, or with 3 if every alert was confirmed but part of the log was lost.

The log goes to standard error, and each line's first word says what happened:

| Word | Meaning |
|-|-|
| `alert`, `retrying`, `paged`, `unconfirmed` | A page was due, and how sending it went. With episodes, an `alert` line ends with its `kind` |
| `held` | A shaking window joined its episode with no onset or reminder |
| `withdrawn` | A new onset or a stop ended the sending of a clear, or a new run held a stale one back. That doesn't count as unconfirmed |
| `unfinished` | A stop or a rewind left an episode open, so it gets no clear |
| `closed` | A window is done, with how many sites reported in time and how many shook |
| `late` | A reading arrived after its deadline, and wasn't counted. An earlier copy of it may have been |
| `stray` | A packet that isn't late was for the wrong station or window, and wasn't counted |
| `damaged` | An answer had entries that aren't packets, which weren't counted. It says what's wrong with the first |
| `missing` | A station's reading never came, with what went wrong last |
| `blind` | Too few sites reported for a quorum to be possible |
| `skipped`, `rewound` | The clock jumped ahead or back, or the machine was suspended |
| `started`, `stopping`, `stopped` | The run, with its first window and the first that it didn't watch |
| `rationed` | This run rations connections. `needs` is the least `--handshakes` with which it wouldn't |
| `dropped` | How many lines were lost, because the log was too far behind or couldn't be written |
| `blocking` | The system wouldn't open standard error again, so in this run a full log does hold the monitor up |
| `Tls.connect` | Why an https handshake failed. These come from Stet's runtime, and aren't counted if they're lost |

The monitor doesn't wait for the log's reader. Lines wait in memory, and at a stop the reader has 5 s
to take them. Once 8 MiB are waiting, new `late`, `stray`, `damaged`, `missing` and `retrying` lines
are dropped, and at 16 MiB the others are too. A log file on a disk that hangs can still hold the
monitor up.

## Episodes
A window is *shaking* from the moment that it reaches the quorum. With `--clear-after N` there are five
kinds of page. Each goes out the moment that it's due, and is resent, logged and counted as an alert.

| Kind | When | Its `event` is its window's, plus |
|-|-|-|
| `onset` | A window shakes and no episode is open. This opens one | |
| `reminder` | A shaking window starts `--remind` or more after that of the episode's last onset or reminder, or that page was given up. Other shaking windows are held | |
| `escalation` | For the first time in the episode, `--escalate M` sites have shaken in one window. It lists those M | `/escalation/M` |
| `clear` | The episode has ended | `/clear` |
| `blind` | `--blind-after` windows in a row were blind, in an episode or not. It's sent once for each row | `/blind` |

Windows are judged in order, each once it and all the earlier ones have closed, so a stalled station
does delay a clear or a blind page. A site is *silent* if none of its stations reported in time. An
eruption can destroy the stations that felt it, so a window is *calm* only if it isn't blind, and would
miss the quorum even counting every silent site that shook in one of the episode's shaking windows.

An episode ends as a window is judged, if the last N are calm and later than its latest shaking window,
no onset, reminder or escalation of it is still being sent, and the run isn't stopping. Skipped windows
break a calm or blind row. Nothing is saved, so a new run, or a rewind, begins with no episode and no row.

With a `--grace` that's longer than a window, a new run may watch several that had ended before it began, and
that the last run paged for. So it withdraws a clear unsent if one of those is later than the clear's window.
And if N of them lie between a shaking window and the latest that's known to have shaken, the last run may have
sent a clear, so that window sends a reminder and isn't held.

**An episode stays open for as long as a quorum of the sites that shook stay silent.** There's no time
limit, and no page says so unless `--blind-after` sends one. **A restart ends the episode,** with no clear.

## The two services
**The gateway** takes `GET /packets?station=R1&start=…&end=…`, with times in RFC 3339, and answers
with up to 64 KiB of JSON. `peak` is the ground's greatest speed, as a whole number of nm/s, 0 or more and
less than 2^63. It goes by its exact value, so `1.0E7` is ten million and `5.005e2` is damaged. Pages and the
log give it in plain digits. A peak in quotes is damaged, unless it has 16 or more significant digits and no
exponent. So `"900"` is damaged, and `"1234567890123456"` is read.

    {"packets": [{"station": "R1", "start": "2027-03-01T09:00:00Z", "end": "2027-03-01T09:00:10Z", "peak": 900}]}

The list is empty until the station has reported. It may repeat a packet, or have old ones. Asking
changes nothing, and an answer without the packet is retried. Each entry of the list is judged alone,
so a damaged one never counts and doesn't spoil the others. A bare `NaN`, `Infinity` or `-Infinity`
is taken as null, so it damages an entry whose peak it is, and does no harm in a field that's ignored. Also
forgiven are `//` and `/* */` comments, a comma before `]` or `}`, a byte order mark and half a surrogate pair.
An answer that's cut short, over 64 KiB, not UTF-8, or otherwise isn't JSON with a `packets` list, is dropped whole.

A station is also asked again when an answer takes longer than `--timeout`. Its oldest unanswered
request for the window stays open meanwhile, until `--timeout` after the deadline, so a slow gateway
is still heard. A newer one is dropped at `--timeout`, so a station has at most two open for a window.
Once its packet has come, the other is dropped.

Answers of over 4 KiB take turns, so that stuck stations with hundreds of old packets can't hold up the rest.
A station's own packet counts at once, wherever it stands. The others are logged when the answer's turn comes,
and only then is that station asked again, or the window closed. [Limits](#limits) has what that costs.

**The pager** takes `POST /alerts`, with the token as a bearer token, and confirms with any 2xx.

    {"event": "etna/2027-03-01T09:00:00.000Z/2027-03-01T09:00:10.000Z/2/500", "network": "etna",
     "start": "2027-03-01T09:00:00.000Z", "end": "2027-03-01T09:00:10.000Z", "threshold": 500, "quorum": 2,
     "sites": [{"site": "rim", "station": "R1", "peak": 900}, {"site": "flank", "station": "F1", "peak": 501}]}

A page's `threshold` is always `--threshold`. The entry of a site in `thresholds` also has its own, as in
`{"site": "ridge", "station": "D1", "peak": 101, "threshold": 100}`.

`event` is also sent as the `Idempotency-Key` header. It's made of the network's name, the window,
`--quorum` and `--threshold`. If any site's own threshold differs from `--threshold`, a slash and 64 hex
digits follow, before any kind's suffix. They're the SHA-256 of those sites, sorted by name, as in
`[["ridge",100],["town",2000]]`. So `event` is the same after a restart or from a second monitor, unless a site
is judged by another threshold. **A restart with new thresholds may page again for a window.**

The pager has to wake people only once for each event, and confirm a repeat even if its `sites` differ.
An attempt gets 3 s. Once one has timed out, that alert's later ones get 10 s each.

With episodes, a page also has `kind` and `episode`, which is the onset's `event`, or null outside an
episode. A clear or blind page is for the window just judged. Its `sites` is empty, and `silent` names
that window's silent sites, in the file's order.

## Limits
**Load.** These were measured on four cores that the gateway shared, over plain http and with the default times.
4,000 stations each answered at once with about 60 KB, while two others shook.

| The 4,000 answer with | From the gateway's answer to the page, if the two report 3 s later | If they report in the first flood |
|-|-|-|
| Old, stray or damaged packets, or an answer that's cut short or too long | under 0.01 s | up to 0.5 s |
| Their own packet, and 690 old ones | under 0.01 s | 0.7 s |
| Their own packet 590 times | under 0.01 s | **1.1 s** |
| Their own packet, and 30,000 entries that aren't packets | under 0.01 s | **2.6 s** |

- A long answer that may have the window's packet is read at once, which is why the last three rows take longer.
  4,900 stuck stations, about the most that 20,000 open files allow, were no worse than 4,000. More weren't tried.
- **A stuck station's own packet can be missed.** Long answers get about 1,200 turns a second. So 500 stuck stations
  are each asked some ten times in a window, and 4,000 two or three times, the last perhaps 2 s after its end.
  With more, or a slower gateway, some are asked only once.
- With 4,000 stuck, a window closes about 8.5 s after its end, which delays a clear, a blind page and a stop. The
  monitor takes about 400 MB. Every old packet is logged as `late` each time that it comes, which is 600 MB of log
  for each window, and about 1 MB for a single stuck station.

**Restarts**
- A new run has only what's left of a window's grace, so **even a quick restart can lose a window.** It's then
  logged as `blind`, and with `--blind-after 1` that pages.
- A kill loses an alert that's unconfirmed. The next run doesn't mention it, and only raises it again if it starts
  in time to gather that window.

**The gateway**
- A byte that isn't UTF-8, or old packets that take an answer over 64 KiB, cost the sound packet beside them.
- A station isn't asked again once it has a packet, so a peak that's revised upward is missed.
- A gateway that's slower than `--timeout` is heard only through the oldest request. If that one hangs, the
  reading is lost.
- Name lookups that are slower than `--timeout` blind the monitor, even within the grace.
- A firewall that silently drops idle connections delays every other alert by `--timeout`, or loses it if `--grace`
  is no longer than that.

**The pager**
- One that can't be reached isn't noticed until the first page.
- One that takes over 10 s never confirms, and if a stop comes during the first attempt, nor may one that takes 8 s.

**The clock**
- One that's ahead by more than `--grace` makes every window blind, with nothing to point at the clock. Only
  `--blind-after` pages for that.
- Setting it back by as little as 1.5 s can leave an episode `unfinished`, with no clear. Setting it back an hour
  can page an onset for shaking that's an hour old.

**Clears**
- If an onset is given up, its clear can be all that anyone hears of the episode.
- Losing the station that shook doesn't hold back a clear, if another at its site still reports.
- A clear that's being resent can come after a blind page.

## What's proved, and what's tested
**Counting** (src/quorum.stet, src/network.stet). Proved, for any readings in any order:
- Every page but a clear or a blind one rests on at least a quorum of readings, each from a different
  site, for that window, stamped as arriving by the deadline, and above its station's threshold.
- Every such reading counts unless its site already has, and no other reading changes the count.
- Once the file is parsed, `thresholds` is accepted exactly if each name is a site's and each value decodes
  as a whole number of 0 or more. None is lost, changed or added.
- A station's threshold is its site's, or `--threshold` if its site has none.
- No station belongs to two sites, and no two sites' names differ only by spaces at their ends or by the
  case of A to Z.
- The reading that completes the quorum raises the alert, and no other does. The same goes for the
  one that reaches `--escalate`. An episode then decides whether to page.
- A window's own reading is judged late exactly when it's stamped after the deadline. Any other
  packet is judged late or stray.

Only tested: reading the options and parsing the file, which includes refusing a name that's there twice;
that every station in the file is watched, under the site that the file gives it; that the accepted
thresholds are the ones used; and carrying a reading to the count and an alert to the pager. Two things are
checked at run time: that the count takes every reading, and that there's room to hand over the window's
pages. If either failed, that window's task would panic.

**Asking** (src/polling.stet). Proved:
- Every answer that a request brings back is read, and every packet that's read from it is passed on,
  wherever it stands. Once it has been read, the station's own packet is passed on before any wait for a turn.
- A packet is never stamped earlier than its answer came, even if the clock is set back while its window
  is being gathered. So a late one can't pass for one in time.
- An answer that's found to have damage is given to the log once, as a line that can be dropped at 8 MiB.
- A station is only asked after a check that the deadline is still ahead.

Only tested: that a packet which came in time isn't stamped as late; that a station is asked and retried at
all; the pauses; which requests stay open and for how long; that a long answer with the station's packet is read
without waiting for a turn; how soon a page follows under load; and reading an answer, which includes its limit
of 64 KiB, a peak's value, `NaN` and telling packets from damage.

**Windows** (src/windows.stet). Proved, within 10,000 years of 1970 and for a window and a grace of up
to 1,000 years: a window has the set length and grace, and starts a multiple of that length from 1970.
The schedule says to gather it exactly between its end and its deadline. When the clock is seen to jump
ahead or back, it only passes over windows whose deadlines have passed. Where a run begins, and the
loop that reads the clock and follows the schedule, are only tested.

**Episodes** (src/episodes.stet, src/rows.stet, src/monitor.stet). Proved, of each decision:
- A shaking window gets an onset if no episode is open. It's held only if it starts less than `--remind`
  after the window of the episode's last onset or reminder, and not once that's reported as given up.
- A clear rests on at least `--clear-after` calm windows in a row, with no gap, up to the window just
  judged. A shaking window starts that row again, and no earlier window can join it.
- A judged window ends the episode, with a clear, exactly when that many calm windows have been counted
  and none of the episode's pages is counted as still being sent.
- Reaching `--escalate` gives an escalation exactly if the episode has none on record, and records it.
- A blind page rests on `--blind-after` blind windows in a row, with no gap, and is given when the count
  reaches that number.
- The sending of a clear begins, or resumes, only after a check that it isn't withdrawn.
- Once a stop is on record, no judged window ends an episode, and every clear counts as withdrawn.

That every calm or blind window is counted is only tested. **So it isn't proved that a clear or a blind
page ever comes,** or that a long row of blind windows pages just once.

Also only tested: finding which sites reported, shook or were silent; that an episode keeps its record
from one decision to the next; that no reminder comes early; the count of pages being sent; rewinds; that
an onset withdraws a clear and interrupts it; that the signal is put on record in time, and interrupts a
clear; what a new run does about windows that the last may have watched; and that the monitor reports each
event and acts on each decision. src/episodes.tests compares the decisions with a slow model, as windows shake and close out of order.

**Paging** (src/pager.stet, src/event_id_proofs.stet, src/network.stet, src/monitor.stet). Proved:
- Every attempt to send an alert has its event's id as its key.
- The id is the same for one network, window, rule and kind, whichever sites shook. If any of those four
  differs, so does the id, for windows in the years 0 to 9999. Here a plain alert, an onset and a
  reminder are one kind, and escalations of different sizes are not. The rule is `--quorum`,
  `--threshold` and the digest of the sites' own thresholds, if there is one.
- There's a digest exactly if some station's threshold differs from `--threshold`. If two networks with the
  same `--threshold` judge a site that they both have by different thresholds, the texts that are hashed differ.
- An alert is noted as unconfirmed before it's sent. That note is only lifted after a 2xx from the pager,
  or if the alert is found to be withdrawn.

**That different texts have different digests isn't proved.** It rests on SHA-256, which has no known collision.

Only tested: that the file's order and spelling don't change the digest, that the run's rule has it, the id's
length, that nothing but a clear is ever withdrawn, the alert's JSON, that it's sent at once and resent, how
long each attempt gets, and the exit code that follows.

**The log** (src/backlog.stet, src/monitor.stet, src/gathering.stet). Proved, or checked by the compiler:
- The code that watches and pages makes none of the calls that block on a full standard error or
  output. That leaves out the pool of HTTP connections, which is only tested to log nothing, and the
  runtime's own lines.
- A reading that's judged late or stray is given to the log, as a line that can be dropped at 8 MiB.
- The backlog keeps each line whole and in order, or counts it as dropped. It drops none within 8 MiB,
  and holds no more than 16 MiB. Lines that can be dropped at 8 MiB never use the second 8 MiB.
- The lines about the run and the clock aren't of that kind. As a window closes, it gives no more lines of
  that kind than it has missing stations.

What the lines say, and that each is logged when it should be, is only tested. So are the task that
writes them, and its report of lost ones.

**Only tested,** besides: that no stalled station delays an alert unless the run logged `rationed`,
the number in that line, the check on open files, stopping, and that a missing or empty `thresholds`
leaves no trace in the pages or the log.

Most tests run the whole program against fake services with simulated faults. That machine can't open
standard error again, so the real log is only tried by the scripts, which run the built program:
- test/large_network.py stalls 2,000 stations.
- test/large_episode.py goes from an onset to a withdrawn clear, with 500 stations stalled and a
  threshold for nearly every site.
- test/stuck_stations.py times the pages while 4,000 stations answer with old packets. slow/stuck_stations.sh
  does so for every kind of long answer, and isn't part of the gate.
- test/slow_gateway.py counts the requests that are open at a gateway that's slower than `--timeout`.
- test/unread_log.py floods a log that nobody reads, in a pipe, a socket and a terminal.
- test/stalled_pager.py piles up alerts under a low limit on open files.
- test/https_outage.py breaks an https gateway for a moment, or swamps it, with and without rationing.
  The others use plain http.
