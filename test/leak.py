#!/usr/bin/env python3
"""Has the built program retire a generation that many sleeping laptops are on, during a run."""
import sys
from pathlib import Path

sys.dont_write_bytecode = True
from company import Company
from program import BackgroundRun, rotate

FLEET_SIZE = 50_000

company = Company()
company.accepted = {gateway: [1, 2] for gateway in company.roles}
absent = [f"absent-{number:05}" for number in range(FLEET_SIZE - 1)]
for laptop in absent:
    company.enroll(laptop, lambda _: False)
company.enroll("ann", lambda _: True, generation=2)
company.serve(Path("."))

with BackgroundRun() as run:
    for _ in range(2):
        result = rotate("retire", "vpn", "1")
        assert (result.returncode, result.stdout) == (0, ""), result.stderr

    # What's left is each laptop's last route, and the refusal names every one of them.
    for gateway in ["wifi", "mdm"]:
        result = rotate("retire", gateway, "1")
        assert (result.returncode, result.stdout) == (1, "")
        assert [line.strip() for line in result.stderr.splitlines()[2:]] == absent

    assert company.accepted == {"wifi": [1, 2], "vpn": [2], "mdm": [1, 2]}
    assert f"It no longer accepts the token of {len(absent):,} laptops" in rotate("status").stdout
    run.assert_running()
