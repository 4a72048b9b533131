#!/usr/bin/env python3
# Runs the built monitor over real sockets, on a network where nearly every station is stalled. The
# three that shake are listed last. The pager drops the first call, and the monitor is stopped while
# the window is still open.
import asyncio

from harness import MOST_FILES, Monitor, Services, first_words, wait_for_fresh_window

# The monitor asks for eight files a station here, so a machine with a low limit gets fewer stations.
STALLED = min(2000, (MOST_FILES - 200) // 8)

sites = {f"site{n}": [f"stalled{n}"] for n in range(STALLED)}
sites.update({"rim": ["R1", "R2"], "flank": ["F1"]})


async def gateway(call):
    if call.station.startswith("stalled"):
        await call.stall()
    else:
        call.send_packets([call.packet(900)] * 2)


async def main():
    async def pager(call):
        if len(services.posted) > 1:
            call.confirm()

    services = Services(gateway, pager)
    await wait_for_fresh_window(8, grace=5)
    async with Monitor({"name": "etna", "sites": sites}, services, "--window 8s --grace 5s --timeout 4s") as monitor:
        await monitor.run_until(lambda: services.posted, limit=20)
        assert await monitor.stop() == 0

    first, second = services.posted
    page = first.page
    assert second.page == page and second.headers["idempotency-key"] == first.headers["idempotency-key"], second.page
    assert sorted(witness["site"] for witness in page["sites"]) == ["flank", "rim"], page

    # The alert came before any stalled request could time out.
    delay = first.at - first.window_end
    print(f"the alert came {delay:.3f} s after the window's end, with {STALLED} stations stalled")
    assert delay < 4, delay

    log = monitor.log()
    assert first_words(log).count("missing") == STALLED
    assert f"closed window={page['start']} reporting=2/{STALLED + 2} shaking=2" in log, log[-5:]
    assert log[-1] == f"stopped unwatched_from={page['end']} unconfirmed=0", log[-1]


asyncio.run(main())
