# tremor

Watches a volcano's tremor stations, and pages when enough separate sites shake in the same window.

Time is cut into fixed windows. When one ends, the monitor asks a gateway for every station's
reading at once, and retries each until the window's deadline. The moment that a quorum of sites has
reported a peak above the threshold, it sends an alert to a paging service.

## Running it
`stet build` writes the program to tmp/main. List the sites and their stations in a file, etna.json:

    {"name": "etna", "sites": {"rim": ["R1", "R2"], "flank": ["F1"], "town": ["T1"]}}

Then say where the two services are, and start it:

    export GATEWAY_URL=http://127.0.0.1:8001 PAGER_URL=http://127.0.0.1:8002 PAGER_TOKEN=placeholder
    tmp/main etna.json --threshold 500 --quorum 2

The pager's address has to be https, unless it's on this machine.

| Option | Default | Meaning |
|-|-|-|
| `--threshold` | required | A site shook if one of its stations had a peak above this many nm/s |
| `--quorum` | required | How many sites have to shake |
| `--window` | 10s | The length of a window |
| `--grace` | 5s | How long after a window's end its deadline is |
| `--timeout` | 2s | How long to wait for each of the gateway's answers |
| `--keep-paging` | 1h | How long to resend an alert that the pager hasn't confirmed |

Ctrl-C, SIGTERM or SIGHUP stops it cleanly. Windows that are being gathered run to their end, each
unconfirmed alert is resent for 10 s more, and no new window is opened. A second Ctrl-C ends it at
once. It exits with 0, with 1 if any alert of the run was never confirmed, with 2 for a bad setting,
or with 3 if every alert was confirmed but part of the log was lost.

The log goes to standard error, and each line's first word says what happened:

| Word | Meaning |
|-|-|
| `alert`, `retrying`, `paged`, `unconfirmed` | A quorum shook, and how paging for it went |
| `closed` | A window is done, with how many sites reported in time and how many shook |
| `late` | A reading arrived after its deadline, and wasn't counted |
| `stray` | A packet that isn't late was for the wrong station or window, and wasn't counted |
| `missing` | A station's reading never came, with what went wrong last |
| `blind` | Too few sites reported for a quorum to be possible |
| `skipped`, `rewound` | The clock jumped ahead or back, or the machine was suspended |
| `started`, `stopping`, `stopped` | The run, with its first window and the first that it didn't watch |
| `dropped` | How many lines were lost, because the log was too far behind or couldn't be written |
| `blocking` | The system wouldn't open standard error again, so in this run a full log does hold the monitor up |

The monitor doesn't wait for the log's reader. Lines wait in memory, and at a stop the reader has 5 s
to take them. Once 8 MiB are waiting, new `late`, `stray`, `missing` and `retrying` lines are dropped,
and at 16 MiB the others are too. A log file on a disk that hangs can still hold the monitor up.

## The two services
**The gateway** takes `GET /packets?station=R1&start=…&end=…`, with times in RFC 3339, and answers
with up to 64 KiB of JSON. `peak` is the ground's greatest speed, as a whole number of nm/s.

    {"packets": [{"station": "R1", "start": "2027-03-01T09:00:00Z", "end": "2027-03-01T09:00:10Z", "peak": 900}]}

The list is empty until the station has reported. It may repeat a packet, or have old ones. Asking
changes nothing, and any answer without the packet is retried.

**The pager** takes `POST /alerts`, with the token as a bearer token, and confirms with any 2xx.

    {"event": "etna/2027-03-01T09:00:00.000Z/2027-03-01T09:00:10.000Z/2/500", "network": "etna",
     "start": "2027-03-01T09:00:00.000Z", "end": "2027-03-01T09:00:10.000Z", "threshold": 500, "quorum": 2,
     "sites": [{"site": "rim", "station": "R1", "peak": 900}, {"site": "flank", "station": "F1", "peak": 501}]}

`event` is also sent as the `Idempotency-Key` header. It's made of the network's name, the window,
the quorum and the threshold, so it's the same after a restart or from a second monitor. The pager
has to wake people only once for each event, and confirm a repeat even if its `sites` differ.

## What's proved, and what's tested
Proved, in src/quorum.stet, for any readings in any order:
- Every alert rests on at least a quorum of readings, each from a different site, for that window,
  above the threshold and stamped as arriving by the deadline.
- Every such reading counts unless its site already has, and no other reading changes the count.
- The reading that completes the quorum raises the alert, and no other does.
- A window's own reading is judged late exactly when it's stamped after the deadline.

Proved, in src/pager.stet: every attempt to send an alert has its event's id as its key, and sending
only reports success if the pager answered with a 2xx.

The rest is only tested, mostly by running the whole program against fake services with simulated
faults. That covers reading the network's file, cutting windows, stamping arrivals, retrying, the
log, the alert's JSON, that an event's id stays the same across runs, that stalled stations delay no
alert, and stopping. test/large_network.py runs the built program with 2,000 stalled stations.
