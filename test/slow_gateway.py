#!/usr/bin/env python3
# Runs the built monitor against a gateway that takes longer than --timeout over every answer. Only
# real sockets show which requests the monitor keeps open, and when it hangs up.
import asyncio
import collections
import contextlib
import datetime
import json
import os
import time
import urllib.parse

with open("network.json", "w") as file:
    json.dump({"name": "etna", "sites": {"rim": ["R1", "R2"], "flank": ["F1"], "town": ["T1"]}}, file)


def seconds(text):
    return datetime.datetime.fromisoformat(text.replace("Z", "+00:00")).timestamp()


async def wait_for_hang_up(reader):
    with contextlib.suppress(ConnectionError):
        await reader.read()


# Watches one window. Returns how long after its end each page came, and the log.
async def watch(delay):
    pages, open_now, most_open, endings = [], collections.Counter(), collections.Counter(), []

    async def serve(reader, writer):
        method, target, _ = (await reader.readuntil(b"\r\n\r\n")).decode().split(" ", 2)
        if method == "POST":
            pages.append(time.time() - end)
            writer.write(b"HTTP/1.1 202 Accepted\r\nContent-Length: 0\r\n\r\n")
            await wait_for_hang_up(reader)
            return writer.close()

        query = dict(urllib.parse.parse_qsl(urllib.parse.urlsplit(target).query))
        assert seconds(query["end"]) == end
        station = query["station"]
        open_now[station] += 1
        most_open[station] = max(most_open[station], open_now[station])
        try:
            await asyncio.wait_for(wait_for_hang_up(reader), delay)
        except asyncio.TimeoutError:
            body = json.dumps({"packets": [{**query, "peak": 900}]}).encode()
            writer.write(b"HTTP/1.1 200 OK\r\nConnection: close\r\nContent-Length: %d\r\n\r\n%s" % (len(body), body))
        open_now[station] -= 1
        endings.append(time.time() - end)
        writer.close()

    server = await asyncio.start_server(serve, "127.0.0.1", 0)
    url = f"http://127.0.0.1:{server.sockets[0].getsockname()[1]}"
    monitor = await asyncio.create_subprocess_exec(
        os.environ["PROGRAM"],
        *"network.json --threshold 500 --quorum 2".split(),
        env={**os.environ, "GATEWAY_URL": url, "PAGER_URL": url, "PAGER_TOKEN": "placeholder-token"},
        stderr=asyncio.subprocess.PIPE,
    )
    try:
        await asyncio.sleep(end + 8 - time.time())
        monitor.terminate()
        _, log = await asyncio.wait_for(monitor.communicate(), 30)
        assert monitor.returncode == 0, log
    finally:
        if monitor.returncode is None:
            monitor.kill()

    assert most_open == {"R1": 2, "R2": 2, "F1": 2, "T1": 2}, (delay, most_open)

    # Once a packet has come, the station's other request is dropped.
    assert not any(open_now.values()) and max(endings) < delay + 0.7, (delay, endings)
    return pages, log.decode().splitlines()


async def main():
    (pages, log), (late_pages, late_log) = await asyncio.gather(watch(4), watch(5.5))
    assert len(pages) == 1 and 4 <= pages[0] < 5, pages
    assert any(line.endswith("reporting=3/3 shaking=3") for line in log), log

    words = [line.split()[0] for line in late_log]
    assert not late_pages and words.count("late") == 4 and words.count("blind") == 1, late_log


# Start when the last window's deadline has passed, so that the first one is watched in full.
time.sleep((5.1 - time.time()) % 10)
end = (time.time() // 10 + 1) * 10
asyncio.run(main())
