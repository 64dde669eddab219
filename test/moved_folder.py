#!/usr/bin/env python3
"""Gives the output folder's name to another while the built program is printing into it."""
import os
import shutil
import signal
import struct
import subprocess
import sys
import time

sys.dont_write_bytecode = True
sys.path.insert(0, os.path.join(os.path.dirname(os.path.abspath(__file__)), "..", "demo"))
import make_roll
from helpers import unmask


def write_roll(folder, dimmings, height):
    row = b"".join(struct.pack("<3H", *(light // dimming for light in make_roll.BASE)) * 400
                   for dimming in dimmings)
    os.mkdir(folder)
    for name in ("01", "02"):
        make_roll.write_tiff(f"{folder}/{name}.tif", 400 * len(dimmings), height, [row] * height)


def files_in(folder):
    files = {}
    for name in os.listdir(folder):
        with open(f"{folder}/{name}", "rb") as file:
            files[name] = file.read()
    return files


def print_two_rolls(out, free_the_name):
    """Returns the first roll's exit code and message, once it's known to have spared the second."""
    first = subprocess.Popen([os.environ["PROGRAM"], "first", out, "--plain"],
                             stdout=subprocess.DEVNULL, stderr=subprocess.PIPE, text=True)
    try:
        while first.poll() is None and not (os.path.isdir(out) and os.listdir(out)):
            time.sleep(0.001)
        first.send_signal(signal.SIGSTOP)
        assert "sheet.html" not in os.listdir(out), "the first roll was printed too soon"
        free_the_name()
        unmask("second", out)
        first.send_signal(signal.SIGCONT)
        message = first.communicate(timeout=60)[1]
    finally:
        first.kill()
    assert files_in(out) == files_in("second-alone"), f"the second roll was changed in {out}"
    return first.returncode, message


write_roll("first", (1, 2, 8, 4), 4000)
write_roll("second", (1, 4, 2, 16), 4)
unmask("first", "first-alone", "--plain")
unmask("second", "second-alone")

assert print_two_rolls("out", lambda: os.rename("out", "done")) == (0, "")
assert files_in("done") == files_in("first-alone")

os.mkdir("target")
os.symlink("target", "link")
assert print_two_rolls("link", lambda: os.remove("link")) == (0, "")
assert files_in("target") == files_in("first-alone")

code, message = print_two_rolls("gone", lambda: shutil.rmtree("gone"))
assert code == 1 and "gone" in message, (code, message)
