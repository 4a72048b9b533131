# What the scripts in this folder share: a fake gateway and pager on real sockets, and a way to start
# and stop the built monitor. This has no #! line, so it isn't run as a script itself.
import asyncio
import contextlib
import datetime
import json
import os
import resource
import socket
import time
import urllib.parse


def limit_open_files(count):
    resource.setrlimit(resource.RLIMIT_NOFILE, (count, count))


# The fakes need a file for each of the monitor's connections, and the monitor inherits the limit.
_, MOST_FILES = resource.getrlimit(resource.RLIMIT_NOFILE)
limit_open_files(MOST_FILES)


def seconds(text):
    return datetime.datetime.fromisoformat(text.replace("Z", "+00:00")).timestamp()


async def sleep_until(moment):
    await asyncio.sleep(moment - time.time())


# Waits until the last window's deadline has passed, so that a monitor that starts now watches its
# first window in full. Returns that window's end.
async def wait_for_fresh_window(window, grace):
    await asyncio.sleep((grace + 0.1 - time.time()) % window)
    return (time.time() // window + 1) * window


# A connection from the monitor. Nothing is read from it until it's opened.
class Connection:
    def __init__(self, accepted):
        self.socket, self.reader, self.transport = accepted, asyncio.StreamReader(), None

    # With `tls`, this includes the handshake.
    async def open(self, tls=None):
        self.transport, _ = await asyncio.get_running_loop().connect_accepted_socket(
            lambda: asyncio.StreamReaderProtocol(self.reader), self.socket, ssl=tls
        )

    async def wait_for_hang_up(self):
        with contextlib.suppress(OSError):
            await self.reader.read()

    def close(self):
        (self.transport or self.socket).close()


# A request, and when it came. One to the gateway has a `query`, and one to the pager has a `page`.
class Call:
    def __init__(self, connection, target, headers, body):
        self.connection, self.headers, self.at, self.keeps_alive = connection, headers, time.time(), False
        self.query = dict(urllib.parse.parse_qsl(urllib.parse.urlsplit(target).query))
        self.station = self.query.get("station")
        self.page = json.loads(body) if body else None
        self.window_end = seconds((self.page or self.query)["end"])

    # Returns the packet that was asked for.
    def packet(self, peak):
        return {**self.query, "peak": peak}

    def answer(self, body, status=b"200 OK", keep_alive=False):
        self.keeps_alive = keep_alive
        closing = b"" if keep_alive else b"Connection: close\r\n"
        self.connection.transport.write(
            b"HTTP/1.1 %s\r\n%sContent-Length: %d\r\n\r\n%s" % (status, closing, len(body), body)
        )

    def send_packets(self, packets, keep_alive=False):
        self.answer(json.dumps({"packets": packets}).encode(), keep_alive=keep_alive)

    def confirm(self, status=b"202 Accepted"):
        self.answer(b"", status, keep_alive=True)

    # Gives no answer, and returns when the monitor hangs up.
    async def stall(self):
        await self.connection.wait_for_hang_up()


async def read_call(connection):
    request_line, *lines = (await connection.reader.readuntil(b"\r\n\r\n")).decode().strip().split("\r\n")
    headers = {name.lower(): value for name, value in (line.split(": ", 1) for line in lines)}
    body = await connection.reader.readexactly(int(headers.get("content-length", 0)))
    return Call(connection, request_line.split()[1], headers, body)


# The usual gateway. A station stalls if its name says so, and otherwise shakes.
async def shake_or_stall(call):
    if call.station.startswith("stalled"):
        await call.stall()
    else:
        call.send_packets([call.packet(900)])


async def confirm_at_once(call):
    call.confirm(b"200 OK")


async def admit_at_once(_connection):
    return True


# A fake gateway and pager at one address, which serve until the script ends. `gateway` and `pager`
# are each given a Call, whose connection is closed if they don't answer it. `admits` is given each
# Connection before it's opened, and says whether to go on with it.
class Services:
    def __init__(self, gateway=shake_or_stall, pager=confirm_at_once, admits=admit_at_once, tls=None):
        self.gateway, self.pager, self.admits, self.tls = gateway, pager, admits, tls
        self.asked, self.posted = [], []

        listener = socket.create_server(("127.0.0.1", 0), backlog=8192)
        listener.setblocking(False)
        self.url = f"{'https' if tls else 'http'}://127.0.0.1:{listener.getsockname()[1]}"
        self.tasks = {asyncio.create_task(self.accept(listener))}

    async def accept(self, listener):
        while True:
            accepted, _ = await asyncio.get_running_loop().sock_accept(listener)
            accepted.setsockopt(socket.IPPROTO_TCP, socket.TCP_NODELAY, 1)
            task = asyncio.create_task(self.serve(Connection(accepted)))
            self.tasks.add(task)
            task.add_done_callback(self.tasks.discard)

    async def serve(self, connection):
        # These errors mean that the monitor hung up first.
        with contextlib.closing(connection), contextlib.suppress(asyncio.IncompleteReadError, OSError):
            if not await self.admits(connection):
                return

            await connection.open(self.tls)
            while True:
                call = await read_call(connection)
                calls, handle = (self.posted, self.pager) if call.page else (self.asked, self.gateway)
                calls.append(call)
                await handle(call)
                if not call.keeps_alive:
                    return


# Runs the built monitor for the length of an `async with`, with a threshold of 500 and a quorum of 2.
# `services` is its pager too, unless it's given another. Its log goes to a file, or else to `stderr`.
class Monitor:
    def __init__(self, network, services, options="", pager=None, stderr=None, most_files=None):
        self.network, self.options, self.stderr, self.most_files = network, options, stderr, most_files
        self.name = network["name"]
        self.settings = {
            "GATEWAY_URL": services.url,
            "PAGER_URL": (pager or services).url,
            "PAGER_TOKEN": "placeholder-token",
        }

    async def __aenter__(self):
        with open(f"{self.name}.json", "w") as file:
            json.dump(self.network, file)

        with open(f"{self.name}.log", "w") as log:
            self.process = await asyncio.create_subprocess_exec(
                os.environ["PROGRAM"],
                *f"{self.name}.json --threshold 500 --quorum 2 {self.options}".split(),
                env={**os.environ, **self.settings},
                stderr=log if self.stderr is None else self.stderr,
                preexec_fn=self.most_files and (lambda: limit_open_files(self.most_files)),
            )
        return self

    async def __aexit__(self, *_):
        if self.is_running():
            self.process.kill()
            await self.process.wait()

    def is_running(self):
        return self.process.returncode is None

    # Returns once `condition` holds, which has to be within `limit` seconds and while it's running.
    async def run_until(self, condition, limit):
        give_up_at = time.time() + limit
        while not condition():
            assert self.is_running(), f"{self.name} exited with {self.process.returncode}"
            assert time.time() < give_up_at, f"{self.name}: that didn't happen within {limit} s"
            await asyncio.sleep(0.01)

    # Sends SIGTERM, and returns the exit code, which has to come within `limit` seconds.
    async def stop(self, limit=30):
        self.process.terminate()
        return await asyncio.wait_for(self.process.wait(), limit)

    def log(self):
        with open(f"{self.name}.log") as log:
            return log.read().splitlines()


def first_words(log):
    return [line.split()[0] for line in log]
