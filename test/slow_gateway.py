#!/usr/bin/env python3
# Runs the built monitor against a gateway that takes longer than --timeout over every answer. Only
# real sockets show which requests the monitor keeps open, and when it hangs up.
import asyncio
import collections
import time

from harness import Monitor, Services, first_words, sleep_until, wait_for_fresh_window

SITES = {"rim": ["R1", "R2"], "flank": ["F1"], "town": ["T1"]}


# Watches the window that ends at `end`. Returns how long after that each page came, and the log.
async def watch(name, end, delay):
    open_now, most_open, endings = collections.Counter(), collections.Counter(), []

    async def gateway(call):
        open_now[call.station] += 1
        most_open[call.station] = max(most_open[call.station], open_now[call.station])
        try:
            await asyncio.wait_for(call.stall(), delay)
        except asyncio.TimeoutError:
            call.send_packets([call.packet(900)])
        open_now[call.station] -= 1
        endings.append(time.time() - end)

    services = Services(gateway)
    async with Monitor({"name": name, "sites": SITES}, services) as monitor:
        await sleep_until(end + 8)
        assert await monitor.stop() == 0, monitor.log()

    assert all(call.window_end == end for call in services.asked)
    assert most_open == {"R1": 2, "R2": 2, "F1": 2, "T1": 2}, (delay, most_open)

    # Once a packet has come, the station's other request is dropped.
    assert not any(open_now.values()) and max(endings) < delay + 0.7, (delay, endings)
    return [post.at - end for post in services.posted], monitor.log()


async def main():
    end = await wait_for_fresh_window(10, grace=5)
    (pages, log), (late_pages, late_log) = await asyncio.gather(watch("slow", end, 4), watch("late", end, 5.5))
    assert len(pages) == 1 and 4 <= pages[0] < 5, pages
    assert any(line.endswith("reporting=3/3 shaking=3") for line in log), log

    words = first_words(late_log)
    assert not late_pages and words.count("late") == 4 and words.count("blind") == 1, late_log


asyncio.run(main())
