#!/usr/bin/env python3
# Clears out 100,000 bounces of 80 KB on the built server, which needs about 20 GB of disk.
import concurrent.futures
import os
import time

from support import Server, clear_out, deliver, newest_reports, run, size_on_disk, wait_for_room


def deliver_bounce(_=None):
    assert deliver(os.urandom(40_000).hex().encode() + b"\r\n") == [250]


# Returns how many reports were removed, and how many arrived meanwhile.
def clear_out_while_more_arrive():
    with concurrent.futures.ThreadPoolExecutor(1) as pool:
        removal = pool.submit(clear_out)
        arrived = 0
        while concurrent.futures.wait([removal], timeout=2).not_done:
            began = time.monotonic()
            deliver_bounce()
            assert time.monotonic() - began < 2, "a bounce had to wait"
            arrived += 1
    return removal.result(), arrived


def one_call_removes_a_hundred_thousand_bounces_and_frees_their_room_in_768_mib():
    with Server(STET_MEMORY="768M"):
        with concurrent.futures.ThreadPoolExecutor(4) as pool:
            list(pool.map(deliver_bounce, range(100_000)))
        print(f"{size_on_disk()} MiB on disk")

        began = time.monotonic()
        removed, arrived = clear_out_while_more_arrive()
        print(f"the removal took {time.monotonic() - began:.1f} s")
        assert removed == 100_000 and len(newest_reports()) == arrived
        wait_for_room(500)


run(one_call_removes_a_hundred_thousand_bounces_and_frees_their_room_in_768_mib)
