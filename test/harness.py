"""What the scripts share: the example desks, and a way to run and time the built program."""
import json
import os
import resource
import subprocess
from pathlib import Path
from typing import NamedTuple

EXAMPLES = Path(__file__).parent.parent / "examples"
POLICIES = ("one-owner", "local-owner", "rescue", "follow-the-sun", "shared-queue")


def example(name, times_the_people=1, times_the_tickets=1):
    desk = json.loads((EXAMPLES / f"{name}.json").read_text())
    for shift in desk["shifts"]:
        shift["people"] *= times_the_people
    for region in desk["regions"]:
        region["tickets_per_week"] *= times_the_tickets
    return desk


class Run(NamedTuple):
    output: str
    cpu_seconds: float


def run(desk, command, exit_code=0, timeout=60):
    """Runs a command such as "story 2 --months 6" on the desk, and checks its exit code."""
    Path("desk.json").write_text(json.dumps(desk))
    name, *options = command.split()
    arguments = [os.environ["PROGRAM"], name, "desk.json", *options]
    before = resource.getrusage(resource.RUSAGE_CHILDREN).ru_utime
    done = subprocess.run(arguments, capture_output=True, text=True, timeout=timeout)
    assert done.returncode == exit_code, f"{command}: exited with {done.returncode}. {done.stderr}"
    return Run(done.stdout, resource.getrusage(resource.RUSAGE_CHILDREN).ru_utime - before)


def expect_within(label, limit, desk, command, exit_code=0):
    # A busy machine only ever adds time, so the best of three counts.
    for _ in range(3):
        seconds = run(desk, command, exit_code).cpu_seconds
        if seconds < limit:
            return
    raise AssertionError(f"{label}: took {seconds:.2f}s, with a limit of {limit:.2f}s")


def expect_as_quick(label, desk, plain, command="compare --runs 2", exit_code=0):
    """Checks that a desk takes about as long as a plainer one that has the same work in it."""
    expect_within(label, 2 * run(plain, command).cpu_seconds + 0.2, desk, command, exit_code)
