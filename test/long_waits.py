#!/usr/bin/env python3
"""Checks that long promises, long holidays and slow customers add little to a command's time."""
from harness import example, expect_as_quick

# However long a promise is, it's quick to play or to refuse.
for clock in ("always", "business"):
    for field in ("first_reply", "next_reply", "resolution"):
        for hours in (9999, 10_000, 99_999_999):
            desk = example("business-hours")
            desk["priorities"][1].update({"clock": clock, field: f"{hours}h"})
            is_refused = clock == "business" and field != "resolution" and hours > 9999
            label = f"{clock} {field} of {hours}h"
            expect_as_quick(label, desk, example("business-hours"), exit_code=int(is_refused))


def closed(names, last_year, cover=None, times=1):
    desk = example("business-hours", times, times)
    for site in desk["shifts"] + desk["regions"]:
        if site["name"] in names:
            site["holidays"] = [f"2027-12-24..{last_year}-12-31"]
    if cover:
        desk["shifts"][0]["cover"] = cover
    return desk


# Whoever a ticket waits for, and for however long, the empty years cost next to nothing.
for names in (["Dublin"], ["Boston"], ["Leeds"], ["Dublin", "Boston"], ["Europe"], ["Americas"]):
    for last_year in (2999, 9990, 9999):
        desk, plain = closed(names, last_year, times=3), closed(names, 2028, times=3)
        expect_as_quick(f"{names} to {last_year}", desk, plain, exit_code=int(last_year == 9999))

for last_year in (2999, 9999):
    desk, plain = (closed(["Dublin"], year, "Boston", times=10) for year in (last_year, 2028))
    expect_as_quick(f"covered to {last_year}", desk, plain, exit_code=int(last_year == 9999))

# Nor do the years that a customer takes to reopen a ticket.
plain = example("business-hours")
expect_as_quick("a slow customer", {**plain, "reopens_after": "99999h"}, plain)
