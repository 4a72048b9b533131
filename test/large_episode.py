#!/usr/bin/env python3
# Runs the built monitor through an episode over real sockets, while nearly every station is stalled.
# The pager never answers the clear, so the next onset has to hang up on it. An argument sets the
# number of stalled stations. Nearly every site has its own threshold: the town's keeps its traffic from
# counting, and the ridge's lets a small peak count.
import asyncio
import contextlib
import datetime
import json
import os
import resource
import sys
import time
import urllib.parse

WINDOW = 6
STORY = {1: "R1 F1 D1", 2: "R1 F1", 5: "R1 F1"}
SHAKING_PEAKS = {"R1": 900, "F1": 900, "D1": 150}
QUIET_PEAKS = {"R1": 10, "F1": 10, "D1": 10, "T1": 1500}

_, most_files = resource.getrlimit(resource.RLIMIT_NOFILE)
resource.setrlimit(resource.RLIMIT_NOFILE, (most_files, most_files))
STALLED = min(int(sys.argv[1]) if sys.argv[1:] else 500, (most_files - 200) // 4)

silent = [f"site{n}" for n in range(STALLED)]
sites = {site: [f"stalled-{site}"] for site in silent}
sites.update({"rim": ["R1"], "flank": ["F1"], "ridge": ["D1"], "town": ["T1"]})
thresholds = {"town": 2000, "ridge": 100, **{site: n for n, site in enumerate(silent)}}
with open("network.json", "w") as file:
    json.dump({"name": "etna", "sites": sites, "thresholds": thresholds}, file)

began = time.time() // WINDOW * WINDOW + WINDOW
posts = {}
hung_up = []


def seconds(text):
    return datetime.datetime.fromisoformat(text.replace("Z", "+00:00")).timestamp()


def number(window):
    return round((seconds(window["end"]) - began) / WINDOW)


async def main():
    shook_again = asyncio.Event()

    async def answer(reader, writer):
        request_line, *lines = (await reader.readuntil(b"\r\n\r\n")).decode().strip().split("\r\n")
        headers = dict((name.lower(), value) for name, value in (line.split(": ", 1) for line in lines))
        method, target, _ = request_line.split()
        if method == "POST":
            page = json.loads(await reader.readexactly(int(headers["content-length"])))
            posts.setdefault((number(page), page["kind"]), (time.time(), page))
            if page["kind"] == "clear":
                with contextlib.suppress(ConnectionResetError):
                    await reader.read()  # This ends when the monitor hangs up.
                hung_up.append(time.time())
                return

            writer.write(b"HTTP/1.1 202 Accepted\r\nConnection: close\r\nContent-Length: 0\r\n\r\n")
            if number(page) == 5:
                shook_again.set()
            return

        query = dict(urllib.parse.parse_qsl(urllib.parse.urlsplit(target).query))
        if query["station"].startswith("stalled"):
            await reader.read()
            return

        peaks = SHAKING_PEAKS if query["station"] in STORY.get(number(query), "") else QUIET_PEAKS
        peak = peaks[query["station"]]
        body = json.dumps({"packets": [{**query, "peak": peak}]}).encode()
        writer.write(b"HTTP/1.1 200 OK\r\nConnection: close\r\nContent-Length: %d\r\n\r\n%s" % (len(body), body))

    async def serve(reader, writer):
        try:
            await answer(reader, writer)
        except (asyncio.IncompleteReadError, ConnectionError):
            pass  # The monitor timed out first.
        writer.close()

    await asyncio.start_server(serve, "127.0.0.1", int(os.environ["PORT"]), backlog=4096)

    url = os.environ["URL"]
    with open("log", "w") as log:
        monitor = await asyncio.create_subprocess_exec(
            os.environ["PROGRAM"],
            *f"network.json --threshold 500 --quorum 2 --window {WINDOW}s --grace 4s --timeout 2s".split(),
            *f"--clear-after 1 --remind {WINDOW}s --escalate 3".split(),
            env={**os.environ, "GATEWAY_URL": url, "PAGER_URL": url, "PAGER_TOKEN": "placeholder-token"},
            stderr=log,
        )
    try:
        await asyncio.wait_for(shook_again.wait(), 8 * WINDOW)
        monitor.terminate()
        assert await asyncio.wait_for(monitor.wait(), 30) == 0
    finally:
        if monitor.returncode is None:
            monitor.kill()


asyncio.run(main())

assert sorted(posts) == [(1, "escalation"), (1, "onset"), (2, "reminder"), (3, "clear"), (5, "onset")], sorted(posts)

_, escalation = posts[1, "escalation"]
assert sorted(escalation["sites"], key=lambda entry: entry["site"]) == [
    {"site": "flank", "station": "F1", "peak": 900},
    {"site": "ridge", "station": "D1", "peak": 150, "threshold": 100},
    {"site": "rim", "station": "R1", "peak": 900},
], escalation

delay = max(at - seconds(page["end"]) for at, page in posts.values() if page["kind"] != "clear")
print(f"the slowest page of shaking came {delay:.3f} s after its window's end, with {STALLED} stations stalled")
assert delay < 4, delay

# The clear's second attempt had about 7 s left.
(_, clear), (onset_at, onset) = posts[3, "clear"], posts[5, "onset"]
assert clear["silent"] == silent
assert len(hung_up) == 2 and hung_up[1] < onset_at + 1, (hung_up, onset_at)

with open("log") as log:
    lines = log.read().splitlines()
assert f"withdrawn event={clear['event']}" in lines
assert lines[-2] == f"unfinished episode={onset['event']}", lines[-2:]
