#!/usr/bin/env python3
"""Checks that listing people one to a shift costs little more than listing them together."""
from datetime import date, timedelta

from harness import POLICIES, example, expect_as_quick


def listed_singly(desk):
    """Gives each person a shift, with a fortnight's leave of their own."""
    people = [shift for shift in desk["shifts"] for _ in range(shift["people"])]
    shifts = []
    for at, shift in enumerate(people):
        first = date(2027, 2, 1) + timedelta(days=2 * at)
        leave = [f"{first}..{first + timedelta(days=13)}"]
        shifts.append({**shift, "name": f"p{at}", "people": 1, "holidays": leave})
    return {**desk, "shifts": shifts}


def wide(regions, topics, tickets_per_week):
    """The first example as five shifts of 30, which all have every skill."""
    desk = example("three-sites")
    skills = [f"s{at}" for at in range(topics)]
    desk["shifts"] = [{**shift, "people": 30, "skills": skills} for shift in desk["shifts"]]
    desk["regions"] = [
        {**desk["regions"][at % 3], "name": f"r{at}", "tickets_per_week": tickets_per_week}
        for at in range(regions)
    ]
    desk["topics"] = [{**desk["topics"][1], "skill": skill} for skill in skills]
    return desk


# Which shifts are local is slowest to work out over many months.
plain = wide(30, 20, 1)
story = "story 2 --months 24 --policy local-owner"
expect_as_quick("a story of 150 shifts", listed_singly(plain), plain, story)

# That goes for every command and policy, on a quiet desk or a busy one, whatever it has many of.
stories = [f"story 2 --months 6 --policy {policy}" for policy in POLICIES]
for regions, topics, tickets_per_week in ((30, 20, 10), (100, 1, 1), (1, 100, 50)):
    plain = wide(regions, topics, tickets_per_week)
    for command in ["compare --runs 1", "tickets", *stories]:
        label = f"{command}, with {regions} regions and {topics} topics"
        expect_as_quick(label, listed_singly(plain), plain, command)
