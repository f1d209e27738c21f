#!/usr/bin/env python3
"""Checks that the built program switches laptops as cheaply when many others are written off."""
import os
import sys
from pathlib import Path

sys.dont_write_bytecode = True
from company import Company
from program import rotate

AWAKE = 1_000
WRITTEN_OFF = 20_000


def cpu_seconds(folder, *arguments):
    """Returns the seconds of CPU time that the command took."""
    before = os.times()
    result = rotate(*arguments, folder=folder)
    assert result.returncode == 0, result.stderr
    after = os.times()
    return sum(after[2:4]) - sum(before[2:4])


def rotation_cost(folder, written_off):
    company = Company()
    for number in range(AWAKE):
        company.enroll(f"awake-{number}", lambda _: True)
    company.serve(folder)
    sold = [f"sold-{number}" for number in range(written_off)]
    assert rotate("write-off", "--reason", "sold", *sold, folder=folder).returncode == 0
    return cpu_seconds(folder, "run", "--deadline", "4m", "--poll", "2s")


few = rotation_cost(Path("few"), 1)
many = rotation_cost(Path("many"), WRITTEN_OFF)
assert many < 2 * few + 1, f"{many:.1f} s of CPU with many write-offs, and {few:.1f} s with one"
