#!/usr/bin/env python3
"""Has the built program give up on a large pilot, and then lose the share that has its records."""
import json
import os
import subprocess
import sys
import time
from pathlib import Path

sys.dont_write_bytecode = True
from company import Company

FLEET_SIZE = 50_000

company = Company()
company.accepted = {gateway: [1, 2] for gateway in company.roles}
pilot = [f"pilot-{number:05}" for number in range(FLEET_SIZE - 1)]
for laptop in pilot:
    company.enroll(laptop, lambda _: False, generation=2)
company.enroll("ann", lambda _: True)
company.serve(Path("."), pilot=pilot)
Path("share").mkdir()
Path("state").symlink_to(Path("share").resolve())


def rotate(*arguments):
    command = [os.environ["PROGRAM"], *arguments]
    return subprocess.run(command, capture_output=True, text=True, timeout=300)


assert rotate("run", "--deadline", "0s").stdout.count("In its pilot") == 3
config = json.loads(Path("rotation.json").read_text())
Path("rotation.json").write_text(json.dumps(config | {"new_generation": 3, "pilot": ["ann"]}))
report = rotate("run", "--deadline", "2s", "--poll", "1s", "--cut-spare-routes").stdout
assert report.count("Generation 2 was never released") == 3
assert all(company.connected[gateway]["ann"] == 1 for gateway in company.roles)

company.accepted = {gateway: [1] for gateway in company.roles}
command = [os.environ["PROGRAM"], "run", "--deadline", "5m", "--poll", "1s"]
process = subprocess.Popen(command, stdout=subprocess.PIPE, stderr=subprocess.PIPE, text=True)
try:
    while not all(company.connected[gateway]["ann"] == 3 for gateway in company.roles):
        assert process.poll() is None, "the run ended too soon"
        time.sleep(0.1)

    heading = f"Generation 1 is kept alive by {len(pilot):,} laptops"
    assert rotate("status").stdout.count(heading) == 3
    result = rotate("retire", "mdm", "1")
    assert result.returncode == 1
    assert [line.strip() for line in result.stderr.splitlines()[2:]] == pilot

    Path("share").rename("moved")
    report, log = process.communicate(timeout=60)
    assert (process.returncode, report) == (3, "") and "state" in log.splitlines()[-1], log
finally:
    process.kill()
    process.wait()

assert company.accepted == {gateway: [1, 3] for gateway in company.roles}
result = rotate("status")
assert (result.returncode, result.stdout) == (3, "") and "state" in result.stderr
assert not Path("share").exists()
