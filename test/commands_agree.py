#!/usr/bin/env python3
"""Works out the report's figures again from the CSV, and checks a story against its row."""
import csv
import statistics
from datetime import datetime, timedelta, timezone

from harness import example, run

END = datetime(2027, 5, 1, tzinfo=timezone.utc)
DAY = 24 * 60


def output_of(command):
    # With the default seed, a command that ignored the option would still agree.
    return run(example("three-sites"), f"{command} --seed 7").output


def mean(rows, column):
    return statistics.mean(int(row[column]) for row in rows)


def under(policy, rows):
    return [row for row in rows if row["policy"] == policy]


def resolved(row):
    return datetime.fromisoformat(row["opened"]) + timedelta(minutes=int(row["minutes"]))


runs = [list(csv.DictReader(output_of(f"tickets --run {number}").splitlines())) for number in "12"]
report = output_of("compare --runs 2").splitlines()
policies = report[3].split()
assert len(policies) == 5

for column, policy in enumerate(policies):
    rows = under(policy, runs[0] + runs[1])
    for row in rows:
        shares = [int(row[f"{party}_minutes"]) for party in ("customer", "desk", "engineer")]
        assert sum(shares) == int(row["minutes"]), row

    days = [int(row["minutes"]) / DAY for row in rows]
    expected = {
        "mean": f"{statistics.mean(days):.2f}",
        "9 in 10 within": f"{statistics.quantiles(days, n=10, method='inclusive')[8]:.2f}",
        "the customer": f"{mean(rows, 'customer_minutes') / DAY:.2f}",
        "the desk": f"{mean(rows, 'desk_minutes') / DAY:.2f}",
        "the engineers": f"{mean(rows, 'engineer_minutes') / DAY:.2f}",
        "minutes rereading": f"{mean(rows, 'rereading_minutes'):.1f}",
        "open at the end": f"{sum(resolved(row) > END for row in rows) / 2:.1f}",
    }
    for priority in ("urgent", "normal", "low"):
        own = [row for row in rows if row["priority"] == priority]
        missed = sum(row["late_replies"] != "0" or row["late_resolution"] == "true" for row in own)
        expected[priority] = f"{100 * missed / len(own):.1f}%"
    for region in ("Asia", "Europe", "Americas"):
        own = [row for row in rows if row["region"] == region]
        expected[region] = f"{mean(own, 'minutes') / DAY:.2f}"
    if policy != "one-owner":
        changes = [
            (mean(under(policy, one), "minutes") - mean(under("one-owner", one), "minutes")) / DAY
            for one in runs
        ]
        expected["best run"] = f"{min(changes):+.2f}"
        expected["worst run"] = f"{max(changes):+.2f}"

    for label, figure in expected.items():
        line = next(line for line in report if line.startswith(f"  {label}  "))
        assert line.split()[-5:][column] == figure, (policy, line, figure)

slowest = max(under("follow-the-sun", runs[1]), key=lambda row: int(row["minutes"]))
story = output_of(f"story {slowest['ticket']} --run 2 --policy follow-the-sun")
assert story.startswith("From {region}, about {skill}, with priority {priority}.".format(**slowest))
assert f"Late replies: {slowest['late_replies']} of {slowest['replies']}." in story
assert story.count("takes over") == int(slowest["handovers"])
assert story.count("escalates it") == int(slowest["escalations"])
assert story.count("reopens it") == int(slowest["reopenings"])
assert ("was missed" in story) == (slowest["late_resolution"] == "true")
