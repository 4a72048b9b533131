#!/usr/bin/env python3
# Runs the built monitor over real sockets, on a network where nearly every station is stalled. The
# three that shake are listed last. The pager drops the first call, and the monitor is stopped while
# the window is still open.
import asyncio
import datetime
import json
import os
import resource
import signal
import time
import urllib.parse

_, most_files = resource.getrlimit(resource.RLIMIT_NOFILE)
resource.setrlimit(resource.RLIMIT_NOFILE, (most_files, most_files))

# The monitor asks for eight files a station here, so a machine with a low limit gets fewer stations.
STALLED = min(2000, (most_files - 200) // 8)

sites = {f"site{n}": [f"stalled{n}"] for n in range(STALLED)}
sites.update({"rim": ["R1", "R2"], "flank": ["F1"]})
with open("network.json", "w") as file:
    json.dump({"name": "etna", "sites": sites}, file)

posts = []


def seconds(text):
    return datetime.datetime.fromisoformat(text.replace("Z", "+00:00")).timestamp()


async def main():
    posted = asyncio.Event()

    async def answer(reader, writer):
        request_line, *lines = (await reader.readuntil(b"\r\n\r\n")).decode().strip().split("\r\n")
        headers = dict((name.lower(), value) for name, value in (line.split(": ", 1) for line in lines))
        method, target, _ = request_line.split()
        if method == "POST":
            page = json.loads(await reader.readexactly(int(headers["content-length"])))
            posts.append((time.time(), headers["idempotency-key"], page))
            posted.set()
            if len(posts) > 1:
                writer.write(b"HTTP/1.1 202 Accepted\r\nContent-Length: 0\r\n\r\n")
            return

        query = dict(urllib.parse.parse_qsl(urllib.parse.urlsplit(target).query))
        if query["station"].startswith("stalled"):
            await reader.read()  # This ends when the monitor hangs up.
            return

        body = json.dumps({"packets": [{**query, "peak": 900}] * 2}).encode()
        writer.write(b"HTTP/1.1 200 OK\r\nConnection: close\r\nContent-Length: %d\r\n\r\n%s" % (len(body), body))

    async def serve(reader, writer):
        try:
            await answer(reader, writer)
        except (asyncio.IncompleteReadError, ConnectionError):
            pass  # The monitor timed out first.
        writer.close()

    await asyncio.start_server(serve, "127.0.0.1", int(os.environ["PORT"]), backlog=4096)

    # Start when the last window's deadline has passed, so that the first one is watched in full.
    await asyncio.sleep((5.2 - time.time()) % 8)
    url = os.environ["URL"]
    with open("log", "w") as log:
        monitor = await asyncio.create_subprocess_exec(
            os.environ["PROGRAM"],
            *"network.json --threshold 500 --quorum 2 --window 8s --grace 5s --timeout 4s".split(),
            env={**os.environ, "GATEWAY_URL": url, "PAGER_URL": url, "PAGER_TOKEN": "placeholder-token"},
            stderr=log,
        )
    try:
        await asyncio.wait_for(posted.wait(), 20)
        monitor.send_signal(signal.SIGTERM)
        assert await asyncio.wait_for(monitor.wait(), 30) == 0
    finally:
        if monitor.returncode is None:
            monitor.kill()


asyncio.run(main())

(first_at, key, page), (_, second_key, second_page) = posts
assert (second_key, second_page) == (key, page), posts
assert sorted(witness["site"] for witness in page["sites"]) == ["flank", "rim"], page

# The alert came before any stalled request could time out.
delay = first_at - seconds(page["end"])
print(f"the alert came {delay:.3f} s after the window's end, with {STALLED} stations stalled")
assert delay < 4, delay

with open("log") as log:
    lines = log.read().splitlines()
assert sum(line.startswith("missing ") for line in lines) == STALLED
assert f"closed window={page['start']} reporting=2/{STALLED + 2} shaking=2" in lines, lines[-5:]
assert lines[-1] == f"stopped unwatched_from={page['end']} unconfirmed=0", lines[-1]
