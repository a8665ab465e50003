#!/usr/bin/env python3
"""Checks that a desk takes about as long as a plainer one that has the same work in it."""
import json
import os
import resource
import subprocess
from pathlib import Path

EXAMPLES = Path(__file__).parent.parent / "examples"


def example(name):
    return json.loads((EXAMPLES / f"{name}.json").read_text())


def timed(desk, command):
    Path("desk.json").write_text(json.dumps(desk))
    name, *options = command.split()
    before = resource.getrusage(resource.RUSAGE_CHILDREN).ru_utime
    arguments = [os.environ["PROGRAM"], name, "desk.json", *options]
    done = subprocess.run(arguments, capture_output=True, text=True, timeout=60)
    return done.returncode, resource.getrusage(resource.RUSAGE_CHILDREN).ru_utime - before


def expect_as_quick(label, desk, plain, command, exit_code=0):
    plain_code, plain_seconds = timed(plain, command)
    assert plain_code == 0, f"{label}: the plain desk exited with {plain_code}"

    # A busy machine only ever adds time, so the best of three counts.
    limit = 2 * plain_seconds + 0.2
    for _ in range(3):
        code, seconds = timed(desk, command)
        assert code == exit_code, f"{label}: exited with {code}"
        if seconds < limit:
            return
    raise AssertionError(f"{label}: took {seconds:.2f}s, against {plain_seconds:.2f}s")


# However long a promise is, it's quick to play or to refuse.
for clock in ("always", "business"):
    for field in ("first_reply", "next_reply", "resolution"):
        for hours in (9999, 10_000, 99_999_999):
            desk = example("business-hours")
            desk["priorities"][1].update({"clock": clock, field: f"{hours}h"})
            is_refused = clock == "business" and field != "resolution" and hours > 9999
            label = f"{clock} {field} of {hours}h"
            expect_as_quick(label, desk, example("business-hours"), "compare", int(is_refused))
