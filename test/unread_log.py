#!/usr/bin/env python3
# Runs the built monitor with a log that nobody reads, while a stuck station floods it with copies
# of an old packet. Two other sites shake in every window, and each window has to be paged on time.
import concurrent.futures
import datetime
import http.server
import json
import os
import pty
import socket
import subprocess
import threading
import time
import urllib.parse

WINDOW = 2
COPIES = 500
OLD_PACKET = {"station": "STUCK", "start": "2020-01-01T00:00:00Z", "end": "2020-01-01T00:00:02Z", "peak": 900}

posts = []


def seconds(text):
    return datetime.datetime.fromisoformat(text.replace("Z", "+00:00")).timestamp()


class Services(http.server.BaseHTTPRequestHandler):
    def do_GET(self):
        query = dict(urllib.parse.parse_qsl(urllib.parse.urlsplit(self.path).query))
        packets = [OLD_PACKET] * COPIES if query["station"] == "STUCK" else [{**query, "peak": 900}]
        self.answer(json.dumps({"packets": packets}).encode())

    def do_POST(self):
        posts.append((time.time(), json.loads(self.rfile.read(int(self.headers["content-length"])))))
        self.answer(b"")

    def answer(self, body):
        self.send_response(200)
        self.send_header("Content-Length", str(len(body)))
        self.end_headers()
        self.wfile.write(body)

    def log_message(self, *_):
        pass


class Server(http.server.ThreadingHTTPServer):
    request_queue_size = 128


def socket_pair():
    return [end.detach() for end in socket.socketpair()]


def closed_pipe():
    reader, writer = os.pipe()
    os.close(reader)
    return None, writer


# Returns the exit code, the windows that were paged, and the log if it's read at the stop.
def run(name, open_log, is_read_at_stop=False):
    with open(f"{name}.json", "w") as file:
        json.dump({"name": name, "sites": {"summit": ["STUCK"], "rim": ["R1"], "flank": ["F1"]}}, file)

    reader, writer = open_log()
    url = os.environ["URL"]
    monitor = subprocess.Popen(
        [os.environ["PROGRAM"], *f"{name}.json --threshold 500 --quorum 2 --window {WINDOW}s --grace 3s".split()],
        env={**os.environ, "GATEWAY_URL": url, "PAGER_URL": url, "PAGER_TOKEN": "placeholder-token"},
        stderr=writer,
    )
    os.close(writer)

    def pages():
        return sorted((seconds(page["end"]), at) for at, page in posts if page["network"] == name)

    try:
        give_up_at = time.time() + 30
        while len(pages()) < 7:
            assert time.time() < give_up_at and monitor.poll() is None, (name, pages())
            time.sleep(0.1)

        monitor.terminate()
        log = os.fdopen(reader).read().splitlines() if is_read_at_stop else None
        code = monitor.wait(20)
    finally:
        monitor.kill()

    # No window was left out. The first two may have ended before the monitor started.
    ends = [end for end, _ in pages()]
    assert ends == [ends[0] + WINDOW * n for n in range(len(ends))], (name, pages())
    assert all(at - end < WINDOW for end, at in pages()[2:]), (name, pages())
    return code, len(ends), log


server = Server(("127.0.0.1", int(os.environ["PORT"])), Services)
threading.Thread(target=server.serve_forever, daemon=True).start()

with concurrent.futures.ThreadPoolExecutor(5) as pool:
    never_read = {
        name: pool.submit(run, name, open_log)
        for name, open_log in [
            ("pipe", os.pipe),
            ("socket", socket_pair),
            ("terminal", pty.openpty),
            ("closed", closed_pipe),
        ]
    }
    read_at_last = pool.submit(run, "read", os.pipe, is_read_at_stop=True)

# The exit code says that part of the log was lost.
for name, result in never_read.items():
    assert result.result()[0] == 3, (name, result.result())

# A reader that comes back gets every line.
code, windows, log = read_at_last.result()
words = [line.split()[0] for line in log]
assert code == 0 and words[0] == "started" and words[-1] == "stopped", (code, log[-5:])
assert words.count("alert") == words.count("paged") == windows, (windows, log[-5:])
assert words.count("late") >= COPIES * windows and words.count("late") % COPIES == 0
