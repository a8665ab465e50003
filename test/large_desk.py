#!/usr/bin/env python3
"""Runs a desk of 280 people, and one with twenty times the tickets that it's staffed for."""
from harness import example, run


def report(times_the_people, times_the_tickets):
    desk = example("three-sites", times_the_people, times_the_tickets)
    return run(desk, "compare --runs 1", timeout=120).output


staffed, swamped = report(20, 20), report(1, 20)
assert staffed.splitlines()[1] == swamped.splitlines()[1], "staffing changed the tickets"
assert "busy under one-owner" not in staffed
assert "Dublin is over 95% busy under one-owner" in swamped
