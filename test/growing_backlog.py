#!/usr/bin/env python3
"""Checks that a backlog that keeps growing doesn't make each month slower to play than the last."""
from datetime import date, timedelta

from harness import POLICIES, example, expect_within, run


def expect_steady(desk, policy):
    # Eight times the months should take about 8 times as long, and not 64.
    story = f"story 1 --policy {policy}"
    limit = 24 * run(desk, f"{story} --months 3").cpu_seconds
    expect_within(f"24 months of {policy}", limit, desk, f"{story} --months 24")


desk = example("three-sites", times_the_tickets=8)

# With a century to reply, tickets pile up behind their owners under rescue too.
patient = [{"name": "patient", "first_reply": "100y", "next_reply": "100y"}]

# A wait's business minutes mustn't take longer to count as the wait grows.
business = [{"name": "standard", "clock": "business", "first_reply": "4h", "next_reply": "8h"}]
for priorities in (desk["priorities"], patient, business):
    for policy in POLICIES:
        expect_steady({**desk, "priorities": priorities}, policy)

# Dublin is away every Wednesday, and its cover can't take the database tickets.
sydney, dublin = desk["shifts"][:2]
assert "database" in dublin["skills"] and "database" not in sydney["skills"]
dublin["cover"] = sydney["name"]
dublin["holidays"] = [str(date(2027, 2, 3) + timedelta(weeks=week)) for week in range(2000)]
for policy in ("one-owner", "local-owner"):
    expect_steady(desk, policy)
