#!/usr/bin/env python3
"""Takes the built program through a large pilot, a release and a halt, over real HTTP."""
import sys
from pathlib import Path

sys.dont_write_bytecode = True
from company import Company
from program import BackgroundRun, rotate

FLEET_SIZE = 50_000
PILOT_SIZE = 20_000
AWAKE = 500
HALT_AFTER = 100

company = Company()
absent = [f"absent-{number:05}" for number in range(FLEET_SIZE - AWAKE - 1)]
awake = [f"awake-{number:03}" for number in range(AWAKE)]
for laptop in absent:
    company.enroll(laptop, lambda _: False)
for laptop in ["ann", *awake]:
    company.enroll(laptop, lambda _: True)
company.broken = {(laptop, "vpn") for laptop in awake}
company.serve(Path("."), pilot=["ann", *absent[:PILOT_SIZE]], halt_after=HALT_AFTER)


def switched(gateway):
    return [laptop for laptop in ["ann", *awake] if company.connected[gateway][laptop] == 2]


def halt_lines():
    return [line for line in rotate("status").stdout.splitlines() if line.startswith("  Halted")]


with BackgroundRun() as run:
    run.wait_until(lambda: all(switched(gateway) == ["ann"] for gateway in company.roles))
    pilot_line = f"  In its pilot. Switched: ann. Not switched: {', '.join(absent[:PILOT_SIZE])}.\n"
    assert rotate("status").stdout.count(pilot_line) == 3

    assert rotate("release", "wifi", "vpn").returncode == 0
    run.wait_until(lambda: len(switched("wifi")) == AWAKE + 1 and halt_lines())
    [line] = halt_lines()
    assert line.count("awake-") == HALT_AFTER

    # Only the switches that had begun, at most --at-once, were finished after the halt.
    assert sum(2 in company.tokens[laptop, "vpn"] for laptop in awake) < HALT_AFTER + 64

    company.broken = set()
    assert rotate("resume", "vpn").returncode == 0
    run.wait_until(lambda: len(switched("vpn")) == AWAKE + 1)
    assert switched("mdm") == ["ann"] and not halt_lines()
