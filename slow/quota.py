#!/usr/bin/env python3
# Follows README.md's advice on a disk quota, with the built server under a stand-in for one.
import base64
import os
import shutil
import time

from support import (
    PROGRAM, PROJECT, Server, clear_out, delay, deliver, report, run, size_on_disk, wait_for_room,
    whole_history)

QUOTA = 850  # Sizes are in MiB.


def set_quota(size):
    with open("next_quota", "w") as file:
        file.write(str(size << 20))
    os.replace("next_quota", "quota")


def server_under_quota():
    set_quota(QUOTA)
    stand_in = os.path.join(PROJECT, "slow", "with_quota.py")
    return Server(stand_in, LIMITED_PROGRAM=PROGRAM, STET_MEMORY="768M")


# Each bounce has 80 KB, suspends nobody, and makes one event with a diagnostic of its own. If it's
# saved, that diagnostic is added to `confirmed`.
def bounce_is_saved(confirmed):
    mark = os.urandom(8).hex()
    filler = base64.encodebytes(os.urandom(60_000)).replace(b"\n", b"\r\n")
    [code] = deliver(report(delay(1, b"Diagnostic-Code: %s\r\n" % mark.encode())) + filler)
    assert code in (250, 451)
    if code == 250:
        confirmed.add(mark)
    return code == 250


def use_up_the_quota(confirmed):
    last_saved = time.monotonic()
    while time.monotonic() - last_saved < 40:
        if bounce_is_saved(confirmed):
            last_saved = time.monotonic()
        else:
            time.sleep(1)


def clear_out_and_wait_for_room():
    assert clear_out() > 0
    wait_for_room(QUOTA / 3)


def expect_all_to_be_well(confirmed):
    assert all(bounce_is_saved(confirmed) for _ in range(1000))
    assert confirmed <= {event.get("diagnostic") for event in whole_history("")}


def clearing_out_at_a_third_of_the_quota_avoids_the_trouble():
    confirmed = set()
    with server_under_quota():
        for _ in range(3):
            while size_on_disk() <= QUOTA / 3:
                assert all(bounce_is_saved(confirmed) for _ in range(50))
            clear_out_and_wait_for_room()
        expect_all_to_be_well(confirmed)


def raising_the_quota_for_a_while_is_a_way_out():
    confirmed = set()
    with server_under_quota() as server:
        use_up_the_quota(confirmed)
        server.stop(timeout=60)
        set_quota(2 * QUOTA + 500)
        server.start()
        clear_out_and_wait_for_room()
        # It may hold removed files open, which a quota counts and `du` doesn't.
        server.stop(timeout=60)
        set_quota(QUOTA)
        server.start()
        expect_all_to_be_well(confirmed)


def moving_the_folder_for_a_while_is_a_way_out():
    confirmed = set()
    with server_under_quota() as server:
        use_up_the_quota(confirmed)
        server.stop(timeout=60)
        os.mkdir("elsewhere")
        shutil.copytree("data", "elsewhere/data")
        os.chdir("elsewhere")
        set_quota(1 << 20)  # This folder has one of its own, which is never reached.
        server.start()
        clear_out_and_wait_for_room()
        server.stop(timeout=60)
        os.chdir("..")
        shutil.rmtree("data")
        shutil.copytree("elsewhere/data", "data")
        server.start()
        expect_all_to_be_well(confirmed)


run(
    clearing_out_at_a_third_of_the_quota_avoids_the_trouble,
    raising_the_quota_for_a_while_is_a_way_out,
    moving_the_folder_for_a_while_is_a_way_out,
)
