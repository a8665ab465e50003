#!/usr/bin/env python3
"""Checks that a backlog that keeps growing doesn't make each month slower to play than the last."""
import json
import os
import resource
import subprocess
from datetime import date, timedelta
from pathlib import Path

EXAMPLE = Path(__file__).parent.parent / "examples" / "three-sites.json"


def cpu_seconds(policy, months):
    command = [os.environ["PROGRAM"], "story", "desk.json", "1", "--policy", policy]
    before = resource.getrusage(resource.RUSAGE_CHILDREN).ru_utime
    subprocess.run([*command, "--months", str(months)], stdout=subprocess.DEVNULL, check=True)
    return resource.getrusage(resource.RUSAGE_CHILDREN).ru_utime - before


def expect_steady(policy):
    # Eight times the months should take about 8 times as long, and not 64.
    # A busy machine only ever adds time, so the long run's best of three counts.
    limit = 24 * cpu_seconds(policy, 3)
    is_steady = any(cpu_seconds(policy, 24) < limit for _ in range(3))
    assert is_steady, f"{policy}: 24 months took over {limit:.2f}s"


desk = json.loads(EXAMPLE.read_text())
for region in desk["regions"]:
    region["tickets_per_week"] *= 8

# With a century to reply, tickets pile up behind their owners under rescue too.
patient = [{"name": "patient", "first_reply": "100y", "next_reply": "100y"}]

# A wait's business minutes mustn't take longer to count as the wait grows.
business = [{"name": "standard", "clock": "business", "first_reply": "4h", "next_reply": "8h"}]
for priorities in (desk["priorities"], patient, business):
    Path("desk.json").write_text(json.dumps({**desk, "priorities": priorities}))
    for policy in ("one-owner", "local-owner", "rescue", "follow-the-sun", "shared-queue"):
        expect_steady(policy)

# Dublin is away every Wednesday, and its cover can't take the database tickets.
sydney, dublin = desk["shifts"][:2]
assert "database" in dublin["skills"] and "database" not in sydney["skills"]
dublin["cover"] = sydney["name"]
dublin["holidays"] = [str(date(2027, 2, 3) + timedelta(weeks=week)) for week in range(2000)]
Path("desk.json").write_text(json.dumps(desk))
for policy in ("one-owner", "local-owner"):
    expect_steady(policy)
