#!/usr/bin/env python3
# Runs the built monitor with hardly more open files than it asks for, while every window shakes and
# the pager never answers. The alerts that pile up mustn't take the stations' connections, and all of
# them have to get through once the pager is back.
import asyncio
import json
import os
import resource
import urllib.parse

FILES = 520

_, most_files = resource.getrlimit(resource.RLIMIT_NOFILE)
resource.setrlimit(resource.RLIMIT_NOFILE, (most_files, most_files))

with open("network.json", "w") as file:
    json.dump({"name": "etna", "sites": {"rim": ["R1"], "flank": ["F1"]}}, file)


async def main():
    pager_is_back = asyncio.Event()

    async def answer(reader, writer):
        method, target, _ = (await reader.readuntil(b"\r\n\r\n")).decode().split(" ", 2)
        if method == "POST":
            if pager_is_back.is_set():
                writer.write(b"HTTP/1.1 202 Accepted\r\nContent-Length: 0\r\n\r\n")
            await reader.read()  # This ends when the monitor hangs up.
            return

        query = dict(urllib.parse.parse_qsl(urllib.parse.urlsplit(target).query))
        body = json.dumps({"packets": [{**query, "peak": 900}]}).encode()
        writer.write(b"HTTP/1.1 200 OK\r\nConnection: close\r\nContent-Length: %d\r\n\r\n%s" % (len(body), body))

    async def serve(reader, writer):
        try:
            await answer(reader, writer)
        except (asyncio.IncompleteReadError, ConnectionError):
            pass  # The monitor timed out first.
        writer.close()

    await asyncio.start_server(serve, "127.0.0.1", int(os.environ["PORT"]), backlog=4096)

    url = os.environ["URL"]
    with open("log", "w") as log:
        monitor = await asyncio.create_subprocess_exec(
            os.environ["PROGRAM"],
            *"network.json --threshold 500 --quorum 2 --window 20ms --grace 100ms --timeout 100ms".split(),
            env={**os.environ, "GATEWAY_URL": url, "PAGER_URL": url, "PAGER_TOKEN": "placeholder-token"},
            stderr=log,
            preexec_fn=lambda: resource.setrlimit(resource.RLIMIT_NOFILE, (FILES, FILES)),
        )
    try:
        await asyncio.sleep(16)
        pager_is_back.set()
        monitor.terminate()
        return await asyncio.wait_for(monitor.wait(), 30)
    finally:
        if monitor.returncode is None:
            monitor.kill()


code = asyncio.run(main())
with open("log") as log:
    lines = log.read().splitlines()

starved = [line for line in lines if "file descriptors" in line]
assert not starved, starved[:3]

alerts = sum(line.startswith("alert ") for line in lines)
assert code == 0 and sum(line.startswith("paged ") for line in lines) == alerts > 0, (code, lines[-5:])
print(f"{alerts} alerts were paged, with {FILES} open files")
