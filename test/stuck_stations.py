#!/usr/bin/env python3
# Runs the built monitor over real sockets, while 4,000 stations answer at once with about 60 KB of
# old packets. Two others have no packet until 3 s after each window's end, and then shake, one of them
# with old packets too. Each page has to follow the gateway's answer within a second.
# The arguments say what the 4,000 answer with, in one window after another.
# STUCK sets their number, and LAG the two others' seconds.
import asyncio
import json
import os
import sys
import time

from harness import MOST_FILES, Monitor, Services, sleep_until

WINDOW = 10
KINDS = sys.argv[1:] or ["damaged", "sound"]
LAG = float(os.environ.get("LAG", 3))
STUCK = min(int(os.environ.get("STUCK", 4000)), (MOST_FILES - 200) // 4)

stations = ["S1", *(f"X{n:04}" for n in range(STUCK)), "S2"]
network = {"name": "etna", "sites": {f"site-{station}": [station] for station in stations}}

began = (time.time() + 6) // WINDOW * WINDOW
given = {}
paged = {}


def window_number(call):
    return round((call.window_end - began) / WINDOW)


def old_packets(peak):
    times = [f"2020-01-01T{n // 360:02}:{n // 6 % 60:02}:{n % 6}0Z" for n in range(691)]
    packets = [{"station": "X0000", "start": a, "end": b, "peak": peak} for a, b in zip(times, times[1:])]
    return json.dumps(packets, separators=(",", ":"))[1:-1]


SOUND = old_packets(10)

# $own stands for the station's own packet, which is quiet.
ENTRIES = {
    "sound": SOUND,
    "damaged": old_packets(1.5),
    "exponents": old_packets(1).replace(":1}", ":1e1}"),
    "nans": old_packets(float("nan")),
    "strays": SOUND.replace("2020", "2999"),
    "bad_times": SOUND.replace("-01T", "-32T"),
    "scraps": ",".join(["7"] * 30_000),
    "history": f"{SOUND},$own",
    "repeats": ",".join(["$own"] * 590),
    "cut_short": f"{SOUND},[",
    "too_long": f"{SOUND},{SOUND}",
}


def entries(call):
    window, quiet = window_number(call), json.dumps(call.packet(10))
    if not 1 <= window <= len(KINDS):
        return quiet
    if call.station not in ("S1", "S2"):
        return ENTRIES[KINDS[window - 1]].replace("$own", quiet)
    if call.at < call.window_end + LAG:
        return ""

    given.setdefault((window, call.station), call.at)
    shaking = json.dumps(call.packet(900))
    return shaking if call.station == "S1" else f"{SOUND},{shaking}"


async def gateway(call):
    call.answer(b'{"packets":[%s]}' % entries(call).encode(), keep_alive=True)


async def pager(call):
    paged.setdefault(window_number(call), call.at)
    call.confirm()


async def watch():
    services = Services(gateway, pager)
    await sleep_until(began + 5.2)

    # The log has hundreds of megabytes for each window.
    async with Monitor(network, services, "--handshakes 100000", stderr=asyncio.subprocess.DEVNULL) as monitor:
        await sleep_until(began + WINDOW * len(KINDS) + 6)
        return await monitor.stop(limit=60)


code = asyncio.run(watch())

delays = []
for window, kind in enumerate(KINDS, 1):
    answered = max(given.get((window, station), float("inf")) for station in ("S1", "S2"))
    delays.append(paged[window] - answered if window in paged else None)
    after_end = answered - began - WINDOW * window
    page = "nobody was paged" if delays[-1] is None else f"the page came {delays[-1]:.3f} s later"
    print(f"{STUCK} stations, {kind}: the gateway answered {after_end:.3f} s after the end, and {page}")

assert all(delay is not None and delay < 1 for delay in delays), delays
assert code == 0, code
