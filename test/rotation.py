#!/usr/bin/env python3
"""Takes the built program through a large rotation over real HTTP, and kills it partway."""
import sys
from pathlib import Path

sys.dont_write_bytecode = True
from company import Company
from program import BackgroundRun, rotate

FLEET_SIZE = 50_000
AWAKE = 500
ABSENT = 20_000

company = Company()
absent = [f"absent-{number:05}" for number in range(ABSENT)]
for laptop in absent:
    company.enroll(laptop, lambda _: False, gateways=["vpn", "mdm"])
for number in range(AWAKE):
    company.enroll(f"awake-{number}", lambda _: True)
for number in range(FLEET_SIZE - AWAKE - ABSENT):
    company.enroll(f"done-{number}", lambda _: True, gateways=["vpn", "mdm"], generation=2)
company.accepted |= {"vpn": [1, 2], "mdm": [1, 2]}
company.serve(Path("."))


def switched(gateway):
    return sum(company.connected[gateway][f"awake-{number}"] == 2 for number in range(AWAKE))


with BackgroundRun() as run:
    run.wait_until(lambda: switched("mdm") > AWAKE / 4)
with BackgroundRun() as run:
    run.wait_until(
        lambda: company.accepted["wifi"] == [2] and switched("vpn") == switched("mdm") == AWAKE
    )

result = rotate("run", "--deadline", "1s", "--cut-spare-routes")
assert result.returncode == 1, result.stderr
listed = [line for line in result.stdout.splitlines() if line.startswith("    ")]
assert listed == [f"    {laptop}: absent, no other route" for laptop in absent] * 2
assert all(company.has_route(laptop) for laptop in company.wakes)

assert rotate("write-off", "--reason", "sold", *absent).returncode == 0
result = rotate("run", "--deadline", "2m", "--poll", "1s")
assert result.returncode == 0, result.stderr
assert result.stdout.endswith("Every old generation is retired.\n")
assert [laptop for laptop in company.wakes if not company.has_route(laptop)] == absent
