#!/usr/bin/env python3
# Runs the built monitor with hardly more open files than it asks for, while every window shakes and
# the pager never answers. The alerts that pile up mustn't take the stations' connections, and all of
# them have to get through once the pager is back.
import asyncio

from harness import Monitor, Services, first_words

FILES = 520
NETWORK = {"name": "etna", "sites": {"rim": ["R1"], "flank": ["F1"]}}


async def main():
    is_pager_back = False

    async def pager(call):
        if is_pager_back:
            call.confirm()
        else:
            await call.stall()

    options = "--window 20ms --grace 100ms --timeout 100ms"
    async with Monitor(NETWORK, Services(pager=pager), options, most_files=FILES) as monitor:
        await asyncio.sleep(16)
        is_pager_back = True
        code = await monitor.stop()

    log = monitor.log()
    starved = [line for line in log if "file descriptors" in line]
    assert not starved, starved[:3]

    words = first_words(log)
    assert code == 0 and words.count("paged") == words.count("alert") > 0, (code, log[-5:])
    print(f"{words.count('alert')} alerts were paged, with {FILES} open files")


asyncio.run(main())
