#!/usr/bin/env python3
"""Checks that a desk takes about as long as a plainer one that has the same work in it."""
import json
import os
import resource
import subprocess
from datetime import date, timedelta
from pathlib import Path

EXAMPLES = Path(__file__).parent.parent / "examples"
POLICIES = ("one-owner", "local-owner", "rescue", "follow-the-sun", "shared-queue")


def example(name):
    return json.loads((EXAMPLES / f"{name}.json").read_text())


def timed(desk, command):
    Path("desk.json").write_text(json.dumps(desk))
    name, *options = command.split()
    before = resource.getrusage(resource.RUSAGE_CHILDREN).ru_utime
    arguments = [os.environ["PROGRAM"], name, "desk.json", *options]
    done = subprocess.run(arguments, capture_output=True, text=True, timeout=60)
    return done.returncode, resource.getrusage(resource.RUSAGE_CHILDREN).ru_utime - before


def expect_as_quick(label, desk, plain, command="compare --runs 2", exit_code=0):
    plain_code, plain_seconds = timed(plain, command)
    assert plain_code == 0, f"{label}: the plain desk exited with {plain_code}"

    # A busy machine only ever adds time, so the best of three counts.
    limit = 2 * plain_seconds + 0.2
    for _ in range(3):
        code, seconds = timed(desk, command)
        assert code == exit_code, f"{label}: exited with {code}"
        if seconds < limit:
            return
    raise AssertionError(f"{label}: took {seconds:.2f}s, against {plain_seconds:.2f}s")


# However long a promise is, it's quick to play or to refuse.
for clock in ("always", "business"):
    for field in ("first_reply", "next_reply", "resolution"):
        for hours in (9999, 10_000, 99_999_999):
            desk = example("business-hours")
            desk["priorities"][1].update({"clock": clock, field: f"{hours}h"})
            is_refused = clock == "business" and field != "resolution" and hours > 9999
            label = f"{clock} {field} of {hours}h"
            expect_as_quick(label, desk, example("business-hours"), exit_code=int(is_refused))


def closed(names, last_year, cover=None, times=1):
    desk = example("business-hours")
    for shift in desk["shifts"]:
        shift["people"] *= times
    for region in desk["regions"]:
        region["tickets_per_week"] *= times
    for site in desk["shifts"] + desk["regions"]:
        if site["name"] in names:
            site["holidays"] = [f"2027-12-24..{last_year}-12-31"]
    if cover:
        desk["shifts"][0]["cover"] = cover
    return desk


# Whoever a ticket waits for, and for however long, the empty years cost next to nothing.
for names in (["Dublin"], ["Boston"], ["Leeds"], ["Dublin", "Boston"], ["Europe"], ["Americas"]):
    for last_year in (2999, 9990, 9999):
        desk, plain = closed(names, last_year, times=3), closed(names, 2028, times=3)
        expect_as_quick(f"{names} to {last_year}", desk, plain, exit_code=int(last_year == 9999))

for last_year in (2999, 9999):
    desk, plain = (closed(["Dublin"], year, "Boston", times=10) for year in (last_year, 2028))
    expect_as_quick(f"covered to {last_year}", desk, plain, exit_code=int(last_year == 9999))

# Nor do the years that a customer takes to reopen a ticket.
plain = example("business-hours")
expect_as_quick("a slow customer", {**plain, "reopens_after": "99999h"}, plain)


def listed_singly(desk):
    """Gives each person a shift, with a fortnight's leave of their own."""
    people = [shift for shift in desk["shifts"] for _ in range(shift["people"])]
    shifts = []
    for at, shift in enumerate(people):
        first = date(2027, 2, 1) + timedelta(days=2 * at)
        leave = [f"{first}..{first + timedelta(days=13)}"]
        shifts.append({**shift, "name": f"p{at}", "people": 1, "holidays": leave})
    return {**desk, "shifts": shifts}


def wide(regions, topics, tickets_per_week):
    """The first example as five shifts of 30, which all have every skill."""
    desk = example("three-sites")
    skills = [f"s{at}" for at in range(topics)]
    desk["shifts"] = [{**shift, "people": 30, "skills": skills} for shift in desk["shifts"]]
    desk["regions"] = [
        {**desk["regions"][at % 3], "name": f"r{at}", "tickets_per_week": tickets_per_week}
        for at in range(regions)
    ]
    desk["topics"] = [{**desk["topics"][1], "skill": skill} for skill in skills]
    return desk


# Listing people singly costs little more than listing them by shift.
plain = wide(30, 20, 1)
story = "story 2 --months 24 --policy local-owner"
expect_as_quick("a story of 150 shifts", listed_singly(plain), plain, story)

# That goes for every command and policy, on a quiet desk or a busy one, whatever it has many of.
stories = [f"story 2 --months 6 --policy {policy}" for policy in POLICIES]
for regions, topics, tickets_per_week in ((30, 20, 10), (100, 1, 1), (1, 100, 50)):
    plain = wide(regions, topics, tickets_per_week)
    for command in ["compare --runs 1", "tickets", *stories]:
        label = f"{command}, with {regions} regions and {topics} topics"
        expect_as_quick(label, listed_singly(plain), plain, command)
