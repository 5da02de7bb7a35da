#!/usr/bin/env python3
"""Changes a folder on a real disk, which reuses inode numbers, while the built program reads it."""
import itertools
import os
import random
import resource
import shutil
import signal
import struct
import subprocess
import time

PROGRAM = os.environ["PROGRAM"]
HEADER = b"CANARY v1\n"
GOOD = struct.pack("<H4e", 2, 20, 80, 0, 100)
BAD = struct.pack("<H4e", 2, 900, 9000, 1, 100)
COMMANDS = [["compare", "old", "new"], ["suggest", "new"]]


def write(name, contents, mode="wb"):
    with open(name, mode) as file:
        file.write(contents)


def write_folders(others):
    """The only machine that's worse is new/z.snap."""
    for folder in ["old", "new"]:
        shutil.rmtree(folder, ignore_errors=True)
        os.mkdir(folder)
        write(f"{folder}/a.snap", HEADER + GOOD)
    for number in range(others):
        write(f"new/c{number}.snap", HEADER + GOOD)
    write("new/z.snap", HEADER + BAD * 1000)


def start(command):
    return subprocess.Popen([PROGRAM, *command], stdout=subprocess.PIPE, stderr=subprocess.PIPE, text=True)


def finish(process):
    output, errors = process.communicate()
    return process.returncode, output, errors


def run_paused(command, change):
    """Stops the program for the change, which mostly comes after it read a.snap and before z.snap."""
    process = start(command)
    time.sleep(0.03)
    os.kill(process.pid, signal.SIGSTOP)
    os.waitid(os.P_PID, process.pid, os.WSTOPPED | os.WEXITED | os.WNOWAIT)
    try:
        change()
    finally:
        process.send_signal(signal.SIGCONT)
    return finish(process)


def is_refusal(result):
    code, output, errors = result
    return code == 2 and output == "" and errors.replace('"', "").startswith("canary: new")


def refresh():
    for name in ["new/a.snap", "new/z.snap"]:
        shutil.copy(name, "new/tmp")
        os.rename("new/tmp", name)


def rotate():
    os.rename("new/z.snap", "new/z.1.snap")
    write("new/z.snap", HEADER)


def move_by_copying():
    """Each new file can get the inode number of the one that had its name."""
    for name, records in [("new/a.snap", BAD * 1000), ("new/z.snap", GOOD)]:
        os.remove(name)
        write(name, HEADER + records)


for command in COMMANDS:
    for change in [refresh, rotate, move_by_copying]:
        write_folders(500)
        write("new/b.snap", HEADER)
        os.truncate("new/b.snap", 300_000_000)  # Skipping its zeros makes the run last.
        expected = finish(start(command))
        result = run_paused(command, change)
        assert result == expected or is_refusal(result), (command, change.__name__, result)


def run_during(command, change, count):
    """Yields the results of some runs, while the change is made over and over."""
    for _ in range(count):
        process = start(command)
        while process.poll() is None:
            change()
        yield finish(process)


def rename_and_back():
    """A listing can miss both names."""
    for here, there in itertools.pairwise(["z", "y", "x", "w", "z"]):
        os.rename(f"new/{here}.snap", f"new/{there}.snap")


def refresh_at_random():
    name = random.choice(["new/a.snap", "new/c0.snap", "new/z.snap"])
    shutil.copy(name, "tmp")
    os.rename("tmp", name)


for command in COMMANDS:
    for change in [rename_and_back, refresh_at_random]:
        write_folders(3000)
        expected = finish(start(command))
        for result in run_during(command, change, 50):
            assert result == expected or is_refusal(result), (command, change.__name__, result)


def append_and_take_notes():
    if os.path.getsize("new/a.snap") < 4000:  # A write that spans two pages can be seen in part.
        write("new/a.snap", HEADER, "ab")
        time.sleep(0.005)
    os.rename("new/notes", "new/notes.old")
    os.rename("new/notes.old", "new/notes")


# These changes are never refused, even with far more files than can be open at once.
resource.setrlimit(resource.RLIMIT_NOFILE, (256, 256))
write_folders(99_998)
write("new/notes", b"")
for result in run_during(COMMANDS[0], append_and_take_notes, 1):
    assert result[0] == 1 and "api: worse (records: 1 baseline, 100,999 canary)" in result[1], result
assert list(run_during(COMMANDS[1], append_and_take_notes, 1)) == [finish(start(COMMANDS[1]))]
