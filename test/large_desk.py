#!/usr/bin/env python3
"""Runs a desk of 280 people, and one with twenty times the tickets that it's staffed for."""
import json
import os
import subprocess
from pathlib import Path

EXAMPLE = Path(__file__).parent.parent / "examples" / "three-sites.json"


def report(times_the_people, times_the_tickets):
    desk = json.loads(EXAMPLE.read_text())
    for shift in desk["shifts"]:
        shift["people"] *= times_the_people
    for region in desk["regions"]:
        region["tickets_per_week"] *= times_the_tickets
    Path("desk.json").write_text(json.dumps(desk))
    command = [os.environ["PROGRAM"], "compare", "desk.json", "--runs", "1"]
    return subprocess.check_output(command, text=True, timeout=120)


staffed, swamped = report(20, 20), report(1, 20)
assert staffed.splitlines()[1] == swamped.splitlines()[1], "staffing changed the tickets"
assert "busy under one-owner" not in staffed
assert "Dublin is over 95% busy under one-owner" in swamped
