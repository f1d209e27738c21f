#!/usr/bin/env python3
"""Has the built program give up on a large pilot, and then lose the share that has its records."""
import json
import subprocess
import sys
from pathlib import Path

sys.dont_write_bytecode = True
from company import Company
from program import BackgroundRun, rotate

FLEET_SIZE = 50_000

company = Company()
company.accepted = {gateway: [1, 2] for gateway in company.roles}
pilot = [f"pilot-{number:05}" for number in range(FLEET_SIZE - 1)]
for laptop in pilot:
    company.enroll(laptop, lambda _: False, generation=2)
company.enroll("ann", lambda _: True)
company.serve(Path("."), pilot=pilot)
Path("share").mkdir()
Path("state").symlink_to(Path("share").resolve())

assert rotate("run", "--deadline", "0s").stdout.count("In its pilot") == 3
config = json.loads(Path("rotation.json").read_text())
Path("rotation.json").write_text(json.dumps(config | {"new_generation": 3, "pilot": ["ann"]}))
report = rotate("run", "--deadline", "2s", "--poll", "1s", "--cut-spare-routes").stdout
assert report.count("Generation 2 was never released") == 3
assert all(company.connected[gateway]["ann"] == 1 for gateway in company.roles)

company.accepted = {gateway: [1] for gateway in company.roles}
with BackgroundRun(output=subprocess.PIPE) as run:
    run.wait_until(lambda: all(company.connected[gateway]["ann"] == 3 for gateway in company.roles))

    heading = f"Generation 1 is kept alive by {len(pilot):,} laptops"
    assert rotate("status").stdout.count(heading) == 3
    result = rotate("retire", "mdm", "1")
    assert result.returncode == 1
    assert [line.strip() for line in result.stderr.splitlines()[2:]] == pilot

    Path("share").rename("moved")
    report, log = run.process.communicate(timeout=60)
    assert (run.process.returncode, report) == (3, "") and "state" in log.splitlines()[-1], log

assert company.accepted == {gateway: [1, 3] for gateway in company.roles}
result = rotate("status")
assert (result.returncode, result.stdout) == (3, "") and "state" in result.stderr
assert not Path("share").exists()
