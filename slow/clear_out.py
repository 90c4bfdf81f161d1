#!/usr/bin/env python3
# Clears out 100,000 bounces of 80 KB on the built server, which needs about 20 GB of disk. Run it
# from the project's top, after `stet build`:
#
#     PROGRAM=$PWD/tmp/main PORT=2424 slow/clear_out.py
import concurrent.futures
import json
import os
import subprocess
import sys
import tempfile
import time

sys.path.insert(0, os.path.join(os.path.dirname(os.path.abspath(__file__)), "..", "test"))
from run import clear_out, deliver, kill_and_restart, run, staff


def deliver_bounce(_=None):
    assert deliver(os.urandom(40_000).hex().encode() + b"\r\n") == [250]


def megabytes_on_disk():
    return int(subprocess.run(["du", "-sm", "data"], capture_output=True).stdout.split()[0])


def a_hundred_thousand_bounces_are_saved_in_768_mib():
    kill_and_restart(STET_MEMORY="768M")
    with concurrent.futures.ThreadPoolExecutor(4) as pool:
        list(pool.map(deliver_bounce, range(100_000)))
    print(f"{megabytes_on_disk()} MB on disk")


def one_call_removes_them_while_more_arrive():
    with concurrent.futures.ThreadPoolExecutor(1) as pool:
        removal = pool.submit(clear_out)
        arrived = 0
        while concurrent.futures.wait([removal], timeout=2).not_done:
            began = time.monotonic()
            deliver_bounce()
            assert time.monotonic() - began < 2, "a bounce had to wait"
            arrived += 1
    assert removal.result() == 100_000
    assert len(json.loads(staff("/reports"))["reports"]) == arrived


def most_of_their_room_is_free_within_five_minutes():
    began = time.monotonic()
    while megabytes_on_disk() > 500:
        assert time.monotonic() - began < 300, f"{megabytes_on_disk()} MB is still in use"
        time.sleep(1)


with tempfile.TemporaryDirectory() as folder:
    os.chdir(folder)
    run(
        a_hundred_thousand_bounces_are_saved_in_768_mib,
        one_call_removes_them_while_more_arrive,
        most_of_their_room_is_free_within_five_minutes,
    )
