#!/usr/bin/env python3
"""Takes the built program through a rotation at two gateways of each role, over real HTTP."""
import sys
from pathlib import Path

sys.dont_write_bytecode = True
from company import ROLES, Company
from program import rotate

company = Company({f"{name}-{site}": role for site in (1, 2) for name, role in ROLES.items()})
awake = {"taxi"}
company.enroll("new", lambda _: False, generation=2)
company.enroll("bo", lambda _: "bo" in awake)
company.enroll("taxi", lambda _: "taxi" in awake, gateways=["wifi-1", "mdm-1"], generation=0)
company.accepted = {gateway: [1, 2] for gateway in company.roles}
company.serve(Path("."))

# The new laptop lets routes be cut, and bo is left the last way in and the last management gateway.
# Taxi is awake, but has no route.
result = rotate("run", "--deadline", "0s", "--cut-spare-routes")
assert result.returncode == 1, result.stderr
assert [name for name, accepted in company.accepted.items() if 1 in accepted] == ["vpn-2", "mdm-2"]
assert result.stdout.count("bo: absent, no other route\n") == 2
assert result.stdout.count("taxi: absent, no other route\n") == 2

# That one route is enough to restore the others.
awake.add("bo")
assert rotate("write-off", "taxi", "--reason", "locked out").returncode == 0
result = rotate("run", "--deadline", "2m", "--poll", "200ms")
assert result.returncode == 0, result.stderr
assert all(laptops["bo"] == 2 for laptops in company.connected.values())
