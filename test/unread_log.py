#!/usr/bin/env python3
# Runs the built monitor with a log that nobody reads, while a stuck station floods it with copies
# of an old packet. Two other sites shake in every window, and each window has to be paged on time.
import asyncio
import os
import pty
import socket

from harness import Monitor, Services, first_words

WINDOW = 2
COPIES = 500
SITES = {"summit": ["STUCK"], "rim": ["R1"], "flank": ["F1"]}
OLD_PACKET = {"station": "STUCK", "start": "2020-01-01T00:00:00Z", "end": "2020-01-01T00:00:02Z", "peak": 900}


async def gateway(call):
    call.send_packets([OLD_PACKET] * COPIES if call.station == "STUCK" else [call.packet(900)])


def socket_pair():
    return [end.detach() for end in socket.socketpair()]


def closed_pipe():
    reader, writer = os.pipe()
    os.close(reader)
    return None, writer


# Returns the exit code, how many windows were paged, and the log if it's read at the stop.
async def run(name, open_log, is_read_at_stop=False):
    reader, writer = open_log()
    services = Services(gateway)
    async with Monitor({"name": name, "sites": SITES}, services, f"--window {WINDOW}s --grace 3s", stderr=writer) as monitor:
        os.close(writer)
        await monitor.run_until(lambda: len(services.posted) >= 7, limit=30)
        code, log = await asyncio.gather(
            monitor.stop(limit=20),
            asyncio.to_thread(lambda: os.fdopen(reader).read().splitlines() if is_read_at_stop else None),
        )

    # No window was left out. The first two may have ended before the monitor started.
    pages = sorted((post.window_end, post.at) for post in services.posted)
    ends = [end for end, _ in pages]
    assert ends == [ends[0] + WINDOW * n for n in range(len(ends))], (name, pages)
    assert all(at - end < WINDOW for end, at in pages[2:]), (name, pages)
    return code, len(ends), log


# The exit code says that part of the log was lost.
async def check_never_read(name, open_log):
    code, _, _ = await run(name, open_log)
    assert code == 3, (name, code)


# A reader that comes back gets every line.
async def check_read_at_last():
    code, windows, log = await run("read", os.pipe, is_read_at_stop=True)
    words = first_words(log)
    assert code == 0 and words[0] == "started" and words[-1] == "stopped", (code, log[-5:])
    assert words.count("alert") == words.count("paged") == windows, (windows, log[-5:])
    assert words.count("late") >= COPIES * windows and words.count("late") % COPIES == 0


async def main():
    await asyncio.gather(
        check_never_read("pipe", os.pipe),
        check_never_read("socket", socket_pair),
        check_never_read("terminal", pty.openpty),
        check_never_read("closed", closed_pipe),
        check_read_at_last(),
    )


asyncio.run(main())
