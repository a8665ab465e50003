#!/usr/bin/env python3
"""Checks that a backlog that keeps growing doesn't make each month slower to play than the last."""
import json
import os
import resource
import subprocess
from pathlib import Path

EXAMPLE = Path(__file__).parent.parent / "examples" / "three-sites.json"


def cpu_seconds(policy, months):
    command = [os.environ["PROGRAM"], "story", "desk.json", "1", "--policy", policy]
    before = resource.getrusage(resource.RUSAGE_CHILDREN).ru_utime
    subprocess.run([*command, "--months", str(months)], stdout=subprocess.DEVNULL, check=True)
    return resource.getrusage(resource.RUSAGE_CHILDREN).ru_utime - before


def expect_steady(policy):
    # Eight times the months should take about 8 times as long, and not 64.
    short, long = cpu_seconds(policy, 3), cpu_seconds(policy, 24)
    assert long < 24 * short, f"{policy}: {short:.2f}s for 3 months, and {long:.2f}s for 24"


desk = json.loads(EXAMPLE.read_text())
for region in desk["regions"]:
    region["tickets_per_week"] *= 8
Path("desk.json").write_text(json.dumps(desk))
expect_steady("one-owner")
