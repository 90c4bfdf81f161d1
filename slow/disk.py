# Measures the server's data folder, in MiB.
import subprocess
import time


def size_on_disk():
    return int(subprocess.run(["du", "-sm", "data"], capture_output=True).stdout.split()[0])


# The store frees room in the background. This gives it five minutes to get down to that size.
def wait_for_room(size):
    began = time.monotonic()
    while size_on_disk() > size:
        assert time.monotonic() - began < 300, f"{size_on_disk()} MiB is still in use"
        time.sleep(1)
