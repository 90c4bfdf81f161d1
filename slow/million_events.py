#!/usr/bin/env python3
# Times the history's pages on the built server.
from support import (
    Server, address, delay, deliver, failure, history_page, list_of, put_list, report, run)


# The first 200 events suspend someone each. The rest are delays, for numbers 400 and 401.
def make_a_million_events():
    put_list(list_of(range(200)))
    assert deliver(report(b"".join(failure(n) for n in range(200)))) == [250]
    delays = b"".join(delay(400 + n % 2) for n in range(10_000))
    for n in range(100):
        assert deliver(report(delays + b"X-Copy: %d\r\n" % n)) == [250]


# Several filters match only the oldest events, or none, so a scan would be slow.
def any_page_of_a_million_events_comes_within_a_second():
    oldest, busiest = (address(n).decode() for n in (0, 400))
    with Server():
        make_a_million_events()
        for query, size in (
            ("", 100),
            (f"address={oldest}", 1),
            (f"address={busiest}", 100),
            ("outcome=suspended", 100),
            ("outcome=lifted", 0),
            (f"address={oldest}&outcome=not-permanent", 0),
            (f"address={busiest}&outcome=not-permanent", 100),
            (f"address={busiest}&outcome=suspended", 0),
        ):
            page = history_page(query)
            assert len(page["events"]) == size
            if size == 100:
                assert len(history_page(f"{query}&cursor={page['next']}")["events"]) == 100


run(any_page_of_a_million_events_comes_within_a_second)
