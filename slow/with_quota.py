#!/usr/bin/env python3
# Runs $LIMITED_PROGRAM as if ./data had a quota that `df` doesn't show, on Linux for x86-64.
#
# ./quota holds the limit in bytes, and may be changed at any time. A write that would pass it is
# cut short, or fails with EDQUOT, and so does a fallocate. The store grows its files no other way.
import contextlib
import ctypes
import errno
import os
import signal
import struct
import sys

FOLDER = os.path.realpath("data") + "/"
BLOCK = 4096

PWRITE, FALLOCATE = 18, 285
TRACE_ME, CONTINUE, GET_REGISTERS, SET_REGISTERS, FINISH_CALL, SET_OPTIONS = 0, 7, 12, 13, 24, 0x4200
TRACE_THREADS, TRACE_FILTER, KILL_ON_EXIT, ALL_THREADS = 0x8, 0x80, 0x100000, 0x40000000
NO_NEW_PRIVILEGES, SET_SECCOMP, FILTER_MODE, FILTER_STOP = 38, 22, 2, 7
FOURTH, RESULT, THIRD, FIRST, CALL = 7, 10, 12, 14, 15  # where each is among the registers

libc = ctypes.CDLL(None)
libc.ptrace.argtypes = [ctypes.c_long] * 4
libc.prctl.argtypes = [ctypes.c_long] * 5


# This seccomp filter hands those two calls to the tracer, and allows the rest.
def stop_at_writes():
    steps = [(0x20, 0, 0, 0), (0x15, 2, 0, PWRITE), (0x15, 1, 0, FALLOCATE),
             (0x06, 0, 0, 0x7FFF0000), (0x06, 0, 0, 0x7FF00000)]
    code = ctypes.create_string_buffer(b"".join(struct.pack("HBBI", *step) for step in steps))
    program = ctypes.create_string_buffer(struct.pack("HP", len(steps), ctypes.addressof(code)))
    assert libc.prctl(NO_NEW_PRIVILEGES, 1, 0, 0, 0) == 0
    assert libc.prctl(SET_SECCOMP, FILTER_MODE, ctypes.addressof(program), 0, 0) == 0


def bytes_held(status):
    return min(status.st_blocks * 512, -(-status.st_size // BLOCK) * BLOCK)


# A file that's removed still counts while it's open.
def room_left(thread):
    named = [os.path.join(top, name) for top, _, names in os.walk(FOLDER) for name in names]
    opened = [entry.path for entry in os.scandir(f"/proc/{thread}/fd")]
    held = {}
    for path in named + opened:
        with contextlib.suppress(FileNotFoundError):
            if path.startswith(FOLDER) or os.readlink(path).startswith(FOLDER):
                status = os.stat(path)
                held[status.st_ino] = bytes_held(status)
    with open("quota") as quota:
        return max(0, int(quota.read()) - sum(held.values()))


def limit_call(thread):
    registers = (ctypes.c_long * 27)()
    place = ctypes.addressof(registers)
    libc.ptrace(GET_REGISTERS, thread, 0, place)
    file = f"/proc/{thread}/fd/{registers[FIRST]}"
    if not os.readlink(file).startswith(FOLDER):
        return
    is_write = registers[CALL] == PWRITE
    start, size = (registers[i] for i in ((FOURTH, THIRD) if is_write else (THIRD, FOURTH)))
    fits = max(0, bytes_held(os.stat(file)) - start) + room_left(thread)
    if size <= fits:
        return
    if is_write and fits > 0:
        registers[THIRD] = fits
        libc.ptrace(SET_REGISTERS, thread, 0, place)
        libc.ptrace(FINISH_CALL, thread, 0, 0)
        os.waitpid(thread, ALL_THREADS)
        libc.ptrace(GET_REGISTERS, thread, 0, place)
        registers[THIRD] = size  # The program expects a call to leave its arguments alone.
    else:
        registers[CALL], registers[RESULT] = -1, -errno.EDQUOT
    libc.ptrace(SET_REGISTERS, thread, 0, place)


def main():
    program = os.environ["LIMITED_PROGRAM"]
    child = os.fork()
    if child == 0:
        assert libc.ptrace(TRACE_ME, 0, 0, 0) == 0
        stop_at_writes()
        os.execv(program, [program] + sys.argv[1:])
    os.waitpid(child, 0)
    libc.ptrace(SET_OPTIONS, child, 0, TRACE_THREADS | TRACE_FILTER | KILL_ON_EXIT)
    libc.ptrace(CONTINUE, child, 0, 0)
    signal.signal(signal.SIGTERM, lambda *_: os.kill(child, signal.SIGTERM))
    while True:
        thread, status = os.waitpid(-1, ALL_THREADS)
        if os.WIFSTOPPED(status):
            if status >> 16 == FILTER_STOP:
                limit_call(thread)
            caught = os.WSTOPSIG(status)
            is_tracers = caught in (signal.SIGTRAP, signal.SIGSTOP)
            libc.ptrace(CONTINUE, thread, 0, 0 if is_tracers else caught)
        elif thread == child:
            return os.waitstatus_to_exitcode(status)


sys.exit(main())
