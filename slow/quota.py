#!/usr/bin/env python3
# Follows README.md's advice on a disk quota, with the built server under a stand-in for one. Run
# it from the project's top, after `stet build`:
#
#     PROGRAM=$PWD/tmp/main PORT=2424 slow/quota.py
import base64
import os
import shutil
import subprocess
import sys
import tempfile
import time

HERE = os.path.dirname(os.path.abspath(__file__))
sys.path.insert(0, os.path.join(HERE, "..", "test"))
import run as harness
from run import clear_out, deliver, failure, report, run, start_server, whole_history

QUOTA = 850  # Sizes are in MiB.
confirmed = []


def set_quota(size):
    with open("next_quota", "w") as file:
        file.write(str(size << 20))
    os.replace("next_quota", "quota")


def size_on_disk():
    return int(subprocess.run(["du", "-sm", "data"], capture_output=True).stdout.split()[0])


def stop_server():
    harness.server.terminate()
    harness.server.wait(60)


# Each bounce has 80 KB, suspends nobody, and makes one event with a diagnostic of its own.
def bounce_is_saved():
    mark = os.urandom(8).hex()
    delay = failure(1, b"Diagnostic-Code: %s\r\n" % mark.encode()).replace(b"failed", b"delayed")
    filler = base64.encodebytes(os.urandom(60_000)).replace(b"\n", b"\r\n")
    [code] = deliver(report(delay) + filler)
    assert code in (250, 451)
    if code == 250:
        confirmed.append(mark)
    return code == 250


def use_up_the_quota():
    last_saved = time.monotonic()
    while time.monotonic() - last_saved < 40:
        if bounce_is_saved():
            last_saved = time.monotonic()
        else:
            time.sleep(1)


def clear_out_and_wait_for_room():
    assert clear_out() > 0
    began = time.monotonic()
    while size_on_disk() > QUOTA / 3:
        assert time.monotonic() - began < 300, f"{size_on_disk()} MiB is still in use"
        time.sleep(1)


def expect_all_to_be_well():
    assert all(bounce_is_saved() for _ in range(1000))
    assert set(confirmed) <= {event.get("diagnostic") for event in whole_history("")}


def clearing_out_at_a_third_of_the_quota_avoids_the_trouble():
    for _ in range(3):
        while size_on_disk() <= QUOTA / 3:
            assert all(bounce_is_saved() for _ in range(50))
        clear_out_and_wait_for_room()
    expect_all_to_be_well()


def raising_the_quota_for_a_while_is_a_way_out():
    use_up_the_quota()
    stop_server()
    set_quota(2 * QUOTA + 500)
    start_server()
    clear_out_and_wait_for_room()
    stop_server()  # It may hold removed files open, which a quota counts and `du` doesn't.
    set_quota(QUOTA)
    start_server()
    expect_all_to_be_well()


def so_is_moving_the_folder_for_a_while():
    use_up_the_quota()
    stop_server()
    os.mkdir("elsewhere")
    shutil.copytree("data", "elsewhere/data")
    os.chdir("elsewhere")
    set_quota(1 << 20)  # This folder has one of its own, which is never reached.
    start_server()
    clear_out_and_wait_for_room()
    stop_server()
    os.chdir("..")
    shutil.rmtree("data")
    shutil.copytree("elsewhere/data", "data")
    start_server()
    expect_all_to_be_well()


with tempfile.TemporaryDirectory() as folder:
    os.chdir(folder)
    set_quota(QUOTA)
    os.environ["LIMITED_PROGRAM"] = os.environ["PROGRAM"]
    os.environ["PROGRAM"] = os.path.join(HERE, "with_quota.py")
    os.environ["STET_MEMORY"] = "768M"
    run(
        clearing_out_at_a_third_of_the_quota_avoids_the_trouble,
        raising_the_quota_for_a_while_is_a_way_out,
        so_is_moving_the_folder_for_a_while,
    )
