#!/usr/bin/env python3
# Runs the built monitor over real sockets, while 4,000 stations answer at once with about 60 KB of
# old packets. Two others have no packet until 3 s after each window's end, and then shake, one of them
# with old packets too. Each page has to follow the gateway's answer within a second.
# The arguments say what the 4,000 answer with, in one window after another.
# STUCK sets their number, and LAG the two others' seconds.
import asyncio
import datetime
import json
import os
import resource
import sys
import time
import urllib.parse

WINDOW = 10
KINDS = sys.argv[1:] or ["damaged", "sound"]
LAG = float(os.environ.get("LAG", 3))

_, most_files = resource.getrlimit(resource.RLIMIT_NOFILE)
resource.setrlimit(resource.RLIMIT_NOFILE, (most_files, most_files))
STUCK = min(int(os.environ.get("STUCK", 4000)), (most_files - 200) // 4)

stations = ["S1", *(f"X{n:04}" for n in range(STUCK)), "S2"]
with open("network.json", "w") as file:
    json.dump({"name": "etna", "sites": {f"site-{station}": [station] for station in stations}}, file)

began = (time.time() + 6) // WINDOW * WINDOW
given = {}
paged = {}


def seconds(text):
    return datetime.datetime.fromisoformat(text.replace("Z", "+00:00")).timestamp()


def number(window):
    return round((seconds(window["end"]) - began) / WINDOW)


def old_packets(peak):
    times = [f"2020-01-01T{n // 360:02}:{n // 6 % 60:02}:{n % 6}0Z" for n in range(691)]
    packets = [{"station": "X0000", "start": a, "end": b, "peak": peak} for a, b in zip(times, times[1:])]
    return json.dumps(packets, separators=(",", ":"))[1:-1]


SOUND = old_packets(10)

# $own stands for the station's own packet, which is quiet.
ENTRIES = {
    "sound": SOUND,
    "damaged": old_packets(1.5),
    "exponents": old_packets(1).replace(":1}", ":1e1}"),
    "nans": old_packets(float("nan")),
    "strays": SOUND.replace("2020", "2999"),
    "bad_times": SOUND.replace("-01T", "-32T"),
    "scraps": ",".join(["7"] * 30_000),
    "history": f"{SOUND},$own",
    "repeats": ",".join(["$own"] * 590),
    "cut_short": f"{SOUND},[",
    "too_long": f"{SOUND},{SOUND}",
}


def entries(query):
    station, window = query["station"], number(query)
    if not 1 <= window <= len(KINDS):
        return json.dumps({**query, "peak": 10})
    if station not in ("S1", "S2"):
        own = json.dumps({**query, "peak": 10})
        return ENTRIES[KINDS[window - 1]].replace("$own", own)
    if time.time() < seconds(query["end"]) + LAG:
        return ""

    given.setdefault((window, station), time.time())
    shaking = json.dumps({**query, "peak": 900})
    return shaking if station == "S1" else f"{SOUND},{shaking}"


async def serve(reader, writer):
    try:
        while True:
            request_line, *lines = (await reader.readuntil(b"\r\n\r\n")).decode().strip().split("\r\n")
            method, target, _ = request_line.split()
            if method == "POST":
                headers = dict(line.lower().split(": ", 1) for line in lines)
                page = json.loads(await reader.readexactly(int(headers["content-length"])))
                paged.setdefault(number(page), time.time())
                body = b""
            else:
                query = dict(urllib.parse.parse_qsl(urllib.parse.urlsplit(target).query))
                body = b'{"packets":[%s]}' % entries(query).encode()

            writer.write(b"HTTP/1.1 200 OK\r\nContent-Length: %d\r\n\r\n%s" % (len(body), body))
    except (asyncio.IncompleteReadError, ConnectionError):
        writer.close()


async def main():
    await asyncio.start_server(serve, "127.0.0.1", int(os.environ["PORT"]), backlog=8192)
    await asyncio.sleep(began + 5.2 - time.time())
    url = os.environ["URL"]

    # The log has hundreds of megabytes for each window.
    monitor = await asyncio.create_subprocess_exec(
        os.environ["PROGRAM"],
        *"network.json --threshold 500 --quorum 2 --handshakes 100000".split(),
        env={**os.environ, "GATEWAY_URL": url, "PAGER_URL": url, "PAGER_TOKEN": "placeholder-token"},
        stderr=asyncio.subprocess.DEVNULL,
    )
    try:
        await asyncio.sleep(began + WINDOW * len(KINDS) + 6 - time.time())
        monitor.terminate()
        return await asyncio.wait_for(monitor.wait(), 60)
    finally:
        if monitor.returncode is None:
            monitor.kill()


code = asyncio.run(main())

delays = []
for window, kind in enumerate(KINDS, 1):
    answered = max(given.get((window, station), float("inf")) for station in ("S1", "S2"))
    delays.append(paged[window] - answered if window in paged else None)
    after_end = answered - began - WINDOW * window
    page = "nobody was paged" if delays[-1] is None else f"the page came {delays[-1]:.3f} s later"
    print(f"{STUCK} stations, {kind}: the gateway answered {after_end:.3f} s after the end, and {page}")

assert all(delay is not None and delay < 1 for delay in delays), delays
assert code == 0, code
