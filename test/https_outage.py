#!/usr/bin/env python3
# Runs the built monitor over https. The gateway is at the end of a slow link, and is out of order for
# the first second after a window's end, in each of several ways. Most stations are stalled, and two
# shake. Beside those, a network that's too large for its gateway has to be paged for too.
import asyncio
import os
import shutil
import ssl
import subprocess
import sys
import time

from harness import Monitor, Services, sleep_until, wait_for_fresh_window

WINDOW, GRACE, TIMEOUT = 10, 8, 3
STALLED = [f"stalled{n}" for n in range(100)]

if not shutil.which("openssl"):
    with open(os.environ["SKIP_FILE"], "w") as file:
        file.write("it needs openssl to make a certificate")
    sys.exit()

subprocess.run(
    "openssl req -x509 -newkey ec -pkeyopt ec_paramgen_curve:P-256 -nodes -keyout key.pem -out cert.pem"
    " -subj /CN=test -addext subjectAltName=IP:127.0.0.1 -addext basicConstraints=critical,CA:FALSE".split(),
    check=True,
    capture_output=True,
)
tls = ssl.SSLContext(ssl.PROTOCOL_TLS_SERVER)
tls.load_cert_chain("cert.pem", "key.pem")
os.environ["SSL_CERT_FILE"] = "cert.pem"


# Watches the window that ends at `end`. Returns how long after that each page for it came, and the log.
async def watch(name, end, stations, gateway, pager=None, options=f"--grace {GRACE}s --timeout {TIMEOUT}s"):
    network = {"name": name, "sites": {station: [station] for station in stations}}
    pager = pager or Services(tls=tls)
    async with Monitor(network, gateway, f"--window {WINDOW}s {options}", pager) as monitor:
        await sleep_until(end + GRACE)
        assert await monitor.stop() == 0, name

    return [post.at - end for post in pager.posted if post.window_end == end], monitor.log()


async def stall_in_handshake(connection):
    await connection.open()
    await connection.wait_for_hang_up()


async def stall_after_handshake(connection):
    await connection.open(tls)
    await connection.wait_for_hang_up()


async def hang_up(connection):
    connection.close()


async def answer_in_plain_http(connection):
    connection.socket.sendall(b"HTTP/1.1 400 Bad Request\r\n\r\n")


OUTAGES = [stall_in_handshake, stall_after_handshake, hang_up, answer_in_plain_http]


# Returns a gateway that has this outage until a second after `end`, and slow handshakes from then on.
def gateway_with(outage, end, handshake_time):
    async def admits(connection):
        if time.time() < end + 1:
            await outage(connection)
            return False

        await asyncio.sleep(handshake_time)
        return True

    return Services(admits=admits, tls=tls)


async def check_outage(outage, end):
    name, stations, gateway = outage.__name__, STALLED + ["R1", "F1"], gateway_with(outage, end, handshake_time=1)
    delays, _ = await watch(name, end, stations, gateway)

    # The first requests may time out. No station waits for another, so all are asked again, and the
    # alert comes, before any of the second ones could.
    asked = {call.station for call in gateway.asked if call.at - end < 2 * TIMEOUT}
    assert asked == set(stations), f"{name}: only {len(asked)} of {len(stations)} stations were asked in time"
    assert len(delays) == 1 and delays[0] < 2 * TIMEOUT, (name, delays)
    print(f"{name}: the alert came {delays[0]:.3f} s after the window's end")


# This gateway finishes no handshake while over 100 are waiting, so asking everyone at once never works.
async def check_overload(end):
    waiting = set()

    async def admits(connection):
        waiting.add(connection)
        try:
            await asyncio.sleep(0.5)
            is_overloaded = len(waiting) > 100
            if is_overloaded:
                await stall_in_handshake(connection)
            return not is_overloaded
        finally:
            waiting.remove(connection)

    delays, _ = await watch("overload", end, [f"S{n}" for n in range(400)], Services(admits=admits, tls=tls))
    assert len(delays) == 1, ("overload", delays)


# The gateway's handshakes are limited by --timeout, but the pager's have the whole of an attempt.
async def check_slow_pager(end):
    async def admits(_):
        await asyncio.sleep(1.5)
        return True

    pager = Services(admits=admits, tls=tls)
    delays, _ = await watch("slow_pager", end, ["R1", "F1"], Services(tls=tls), pager, "--timeout 1s")
    assert len(delays) == 1, ("slow_pager", delays)


# These are two stations too many for the default of --handshakes.
async def watch_large_network(name, end, options):
    # With instant handshakes, rationing would end in time for the alert anyway.
    gateway = gateway_with(stall_in_handshake, end, handshake_time=0.4)
    return await watch(name, end, [f"stalled{n}" for n in range(500)] + ["R1", "F1"], gateway, options=options)


async def check_rationed(end):
    _, log = await watch_large_network("rationed", end, "")
    assert log[0].startswith("started ") and log[1] == "rationed needs=251", log[:2]


async def check_unrationed(end):
    delays, log = await watch_large_network("unrationed", end, "--handshakes 251")
    assert not any(line.startswith("rationed") for line in log), log[:2]
    assert len(delays) == 1 and delays[0] < 5, ("unrationed", delays)
    print(f"unrationed: the alert came {delays[0]:.3f} s after the window's end")


# The checks are spread over two windows, so that the fakes themselves aren't swamped.
async def main():
    end = await wait_for_fresh_window(WINDOW, GRACE)
    await asyncio.gather(*(check_outage(outage, end) for outage in OUTAGES), check_overload(end), check_slow_pager(end))

    end = await wait_for_fresh_window(WINDOW, GRACE)
    await asyncio.gather(check_rationed(end), check_unrationed(end))


asyncio.run(main())
