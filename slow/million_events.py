#!/usr/bin/env python3
# Times the history's pages on the built server. Run it from the project's top, after `stet build`:
#
#     PROGRAM=$PWD/tmp/main PORT=2424 slow/million_events.py
import os
import sys
import tempfile

sys.path.insert(0, os.path.join(os.path.dirname(os.path.abspath(__file__)), "..", "test"))
from run import address, deliver, failure, history_page, report, run, staff


# Several filters match only the oldest events, or none, so a scan would be slow.
def any_page_of_a_million_events_comes_within_a_second():
    staff("/subscribers", "PUT", b"".join(address(n) for n in range(200)))
    assert deliver(report(b"".join(failure(n) for n in range(200)))) == [250]
    delays = b"".join(failure(400 + n % 2) for n in range(10_000)).replace(b"failed", b"delayed")
    for n in range(100):
        assert deliver(report(delays + b"X-Copy: %d\r\n" % n)) == [250]
    oldest, busiest = (address(n).strip().decode() for n in (0, 400))
    for query, size in (
        ("", 100),
        (f"address={oldest}", 1),
        (f"address={busiest}", 100),
        ("outcome=suspended", 100),
        ("outcome=lifted", 0),
        (f"address={oldest}&outcome=not-permanent", 0),
        (f"address={busiest}&outcome=not-permanent", 100),
        (f"address={busiest}&outcome=suspended", 0),
    ):
        page = history_page(query)
        assert len(page["events"]) == size
        if size == 100:
            assert len(history_page(f"{query}&cursor={page['next']}")["events"]) == 100


with tempfile.TemporaryDirectory() as folder:
    os.chdir(folder)
    run(any_page_of_a_million_events_comes_within_a_second)
