#!/usr/bin/env python3
# Runs the built monitor through an episode over real sockets, while nearly every station is stalled.
# The pager never answers the clear, so the next onset has to hang up on it. An argument sets the
# number of stalled stations. Nearly every site has its own threshold: the town's keeps its traffic from
# counting, and the ridge's lets a small peak count.
import asyncio
import sys
import time

from harness import MOST_FILES, Monitor, Services

WINDOW = 6
OPTIONS = f"--window {WINDOW}s --grace 4s --timeout 2s --clear-after 1 --remind {WINDOW}s --escalate 3"
STORY = {1: "R1 F1 D1", 2: "R1 F1", 5: "R1 F1"}
SHAKING_PEAKS = {"R1": 900, "F1": 900, "D1": 150}
QUIET_PEAKS = {"R1": 10, "F1": 10, "D1": 10, "T1": 1500}
STALLED = min(int(sys.argv[1]) if sys.argv[1:] else 500, (MOST_FILES - 200) // 4)

silent = [f"site{n}" for n in range(STALLED)]
sites = {site: [f"stalled-{site}"] for site in silent}
sites.update({"rim": ["R1"], "flank": ["F1"], "ridge": ["D1"], "town": ["T1"]})
thresholds = {"town": 2000, "ridge": 100, **{site: n for n, site in enumerate(silent)}}

began = time.time() // WINDOW * WINDOW + WINDOW
posts = {}  # the first of each window and kind
hung_up = []


def window_number(call):
    return round((call.window_end - began) / WINDOW)


async def gateway(call):
    if call.station.startswith("stalled"):
        await call.stall()
    else:
        peaks = SHAKING_PEAKS if call.station in STORY.get(window_number(call), "") else QUIET_PEAKS
        call.send_packets([call.packet(peaks[call.station])])


async def pager(call):
    posts.setdefault((window_number(call), call.page["kind"]), call)
    if call.page["kind"] == "clear":
        await call.stall()
        hung_up.append(time.time())
    else:
        call.confirm()


async def watch():
    network = {"name": "etna", "sites": sites, "thresholds": thresholds}
    async with Monitor(network, Services(gateway, pager), OPTIONS) as monitor:
        await monitor.run_until(lambda: (5, "onset") in posts, limit=8 * WINDOW)
        await asyncio.sleep(1.5)  # A stop hangs up on the clear too, and mustn't pass for the onset's doing so.
        assert await monitor.stop() == 0
    return monitor.log()


log = asyncio.run(watch())

assert sorted(posts) == [(1, "escalation"), (1, "onset"), (2, "reminder"), (3, "clear"), (5, "onset")], sorted(posts)

escalation = posts[1, "escalation"].page
assert sorted(escalation["sites"], key=lambda entry: entry["site"]) == [
    {"site": "flank", "station": "F1", "peak": 900},
    {"site": "ridge", "station": "D1", "peak": 150, "threshold": 100},
    {"site": "rim", "station": "R1", "peak": 900},
], escalation

delay = max(post.at - post.window_end for post in posts.values() if post.page["kind"] != "clear")
print(f"the slowest page of shaking came {delay:.3f} s after its window's end, with {STALLED} stations stalled")
assert delay < 4, delay

# The clear's second attempt had about 7 s left.
clear, onset = posts[3, "clear"], posts[5, "onset"]
assert clear.page["silent"] == silent
assert len(hung_up) == 2 and hung_up[1] < onset.at + 1, (hung_up, onset.at)

assert f"withdrawn event={clear.page['event']}" in log
assert log[-2] == f"unfinished episode={onset.page['event']}", log[-2:]
