#!/usr/bin/env python3
# Runs the built monitor over https. The gateway is at the end of a slow link, and is out of order for
# the first second after a window's end, in each of several ways. Most stations are stalled, and two
# shake. Beside those, a network that's too large for its gateway has to be paged for too.
import concurrent.futures
import datetime
import functools
import http.server
import json
import os
import resource
import shutil
import ssl
import subprocess
import sys
import threading
import time
import urllib.parse

WINDOW, GRACE, TIMEOUT = 10, 8, 3
STALLED = [f"stalled{n}" for n in range(100)]

if not shutil.which("openssl"):
    with open(os.environ["SKIP_FILE"], "w") as file:
        file.write("it needs openssl to make a certificate")
    sys.exit()

_, most_files = resource.getrlimit(resource.RLIMIT_NOFILE)
resource.setrlimit(resource.RLIMIT_NOFILE, (most_files, most_files))

subprocess.run(
    "openssl req -x509 -newkey ec -pkeyopt ec_paramgen_curve:P-256 -nodes -keyout key.pem -out cert.pem"
    " -subj /CN=test -addext subjectAltName=IP:127.0.0.1 -addext basicConstraints=critical,CA:FALSE".split(),
    check=True,
    capture_output=True,
)
tls = ssl.SSLContext(ssl.PROTOCOL_TLS_SERVER)
tls.load_cert_chain("cert.pem", "key.pem")


def seconds(text):
    return datetime.datetime.fromisoformat(text.replace("Z", "+00:00")).timestamp()


def wait_for_hang_up(connection):
    while connection.recv(4096):
        pass


class Handler(http.server.BaseHTTPRequestHandler):
    protocol_version = "HTTP/1.1"

    def do_GET(self):
        query = dict(urllib.parse.parse_qsl(urllib.parse.urlsplit(self.path).query))
        self.server.calls.append((time.time(), query))
        if query["station"].startswith("stalled"):
            return wait_for_hang_up(self.connection)
        self.answer(json.dumps({"packets": [{**query, "peak": 900}]}).encode())

    def do_POST(self):
        self.server.calls.append((time.time(), json.loads(self.rfile.read(int(self.headers["content-length"])))))
        self.answer(b"")

    def answer(self, body):
        self.wfile.write(b"HTTP/1.1 200 OK\r\nContent-Length: %d\r\n\r\n%s" % (len(body), body))


# `admits` is called before each handshake, and says whether to go on with it.
class Service(http.server.ThreadingHTTPServer):
    request_queue_size = 4096

    def __init__(self, admits):
        super().__init__(("127.0.0.1", 0), Handler)
        self.admits, self.calls, self.url = admits, [], f"https://127.0.0.1:{self.server_port}"
        threading.Thread(target=self.serve_forever, daemon=True).start()

    def finish_request(self, connection, address):
        try:
            if self.admits(connection):
                with tls.wrap_socket(connection, server_side=True) as secured:
                    super().finish_request(secured, address)
        except OSError:
            pass  # The monitor timed out first.


# Watches the window that ends at `end`, and returns how long after that each page for it came.
def watch(name, stations, gateway, pager=None, options=f"--grace {GRACE}s --timeout {TIMEOUT}s"):
    with open(f"{name}.json", "w") as file:
        json.dump({"name": name, "sites": {station: [station] for station in stations}}, file)

    pager = pager or Service(lambda _: True)
    options = f"--threshold 500 --quorum 2 --window {WINDOW}s {options}"
    settings = {"GATEWAY_URL": gateway.url, "PAGER_URL": pager.url, "PAGER_TOKEN": "placeholder-token"}
    with open(f"{name}.log", "w") as log:
        monitor = subprocess.Popen(
            [os.environ["PROGRAM"], f"{name}.json", *options.split()],
            env={**os.environ, **settings, "SSL_CERT_FILE": "cert.pem"},
            stderr=log,
        )
    try:
        time.sleep(end + GRACE - time.time())
        monitor.terminate()
        assert monitor.wait(30) == 0, name
    finally:
        monitor.kill()

    return [at - end for at, page in pager.calls if seconds(page["end"]) == end]


def stall_after_handshake(connection):
    with tls.wrap_socket(connection, server_side=True) as secured:
        wait_for_hang_up(secured)


OUTAGES = {
    "stalls_in_handshake": wait_for_hang_up,
    "stalls_after_handshake": stall_after_handshake,
    "hangs_up": lambda _: None,
    "answers_in_plain_http": lambda connection: connection.sendall(b"HTTP/1.1 400 Bad Request\r\n\r\n"),
}


def check_outage(name):
    def admits(connection):
        if time.time() < end + 1:
            OUTAGES[name](connection)
            return False

        time.sleep(1)
        return True

    stations, gateway = STALLED + ["R1", "F1"], Service(admits)
    delays = watch(name, stations, gateway)

    # The first requests may time out. No station waits for another, so all are asked again, and the
    # alert comes, before any of the second ones could.
    asked = {query["station"] for at, query in gateway.calls if at - end < 2 * TIMEOUT}
    assert asked == set(stations), f"{name}: only {len(asked)} of {len(stations)} stations were asked in time"
    assert len(delays) == 1 and delays[0] < 2 * TIMEOUT, (name, delays)
    print(f"{name}: the alert came {delays[0]:.3f} s after the window's end")


# This gateway finishes no handshake while over 100 are waiting, so asking everyone at once never works.
def check_overload():
    waiting = set()

    def admits(connection):
        waiting.add(connection)
        try:
            time.sleep(0.5)
            is_overloaded = len(waiting) > 100
            if is_overloaded:
                wait_for_hang_up(connection)
            return not is_overloaded
        finally:
            waiting.remove(connection)

    delays = watch("overload", [f"S{n}" for n in range(400)], Service(admits))
    assert len(delays) == 1, ("overload", delays)


# The gateway's handshakes are limited by --timeout, but the pager's have the whole of an attempt.
def check_slow_pager():
    def admits(_):
        time.sleep(1.5)
        return True

    delays = watch("slow_pager", ["R1", "F1"], Service(lambda _: True), Service(admits), "--timeout 1s")
    assert len(delays) == 1, ("slow_pager", delays)


# These are two stations too many for the default of --handshakes. Returns the delays and the log.
def watch_large_network(name, options):
    def admits(connection):
        if time.time() < end + 1:
            wait_for_hang_up(connection)
            return False

        time.sleep(0.4)  # With instant handshakes, rationing would end in time for the alert anyway.
        return True

    stations = [f"stalled{n}" for n in range(500)] + ["R1", "F1"]
    delays = watch(name, stations, Service(admits), options=options)
    with open(f"{name}.log") as log:
        return delays, log.read().splitlines()


def check_rationed():
    _, log = watch_large_network("rationed", "")
    assert log[0].startswith("started ") and log[1] == "rationed needs=251", log[:2]


def check_unrationed():
    delays, log = watch_large_network("unrationed", "--handshakes 251")
    assert not any(line.startswith("rationed") for line in log), log[:2]
    assert len(delays) == 1 and delays[0] < 5, ("unrationed", delays)


def check_in_one_window(checks):
    global end

    # Start when the last window's deadline has passed, so that the first one is watched in full.
    time.sleep((GRACE + 0.1 - time.time()) % WINDOW)
    end = (time.time() // WINDOW + 1) * WINDOW
    with concurrent.futures.ThreadPoolExecutor(len(checks)) as pool:
        results = [pool.submit(check) for check in checks]

    for result in results:
        result.result()


# These take turns, so that the fakes themselves aren't swamped.
check_in_one_window([functools.partial(check_outage, name) for name in OUTAGES] + [check_overload, check_slow_pager])
check_in_one_window([check_rationed, check_unrationed])
