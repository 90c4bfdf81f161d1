# What the scripts in this folder share: all of test/harness.py, and the size of the data folder.
import os
import subprocess
import sys
import time

sys.path.insert(0, os.path.join(os.path.dirname(os.path.abspath(__file__)), "..", "test"))
from harness import *


# Sizes are in MiB.
def size_on_disk():
    return int(subprocess.run(["du", "-sm", "data"], capture_output=True).stdout.split()[0])


# The store frees room in the background. This gives it five minutes to get down to that size.
def wait_for_room(size):
    began = time.monotonic()
    while size_on_disk() > size:
        assert time.monotonic() - began < 300, f"{size_on_disk()} MiB is still in use"
        time.sleep(1)
