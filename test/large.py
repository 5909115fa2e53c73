#!/usr/bin/env python3
# Bills four children for every day of fifty years through the built program, and checks the JSON
# against figures that are worked out by hand.
import datetime
import json
import os
import subprocess
from decimal import Decimal

WEEKS = 2600
first = datetime.date(2027, 1, 4)  # a Monday
days = [str(first + datetime.timedelta(n)) for n in range(7 * WEEKS)]

center = {
    "name": "Oak Street",
    "sessions": {
        "day": {"time": "08:00-18:00", "prices": [{"from_months": 0, "price": 60}], "meals": 5}
    },
    "sibling_discounts": [10],
}
grant = {"scheme": "Preschool", "funder": "Council", "daily_minutes": 360, "weekly_minutes": 900}
family = {
    "name": "Okafor",
    "period": {"first": days[0], "last": days[-1]},
    "children": [
        {
            "name": name,
            "born": "2026-01-01",
            "bookings": [{"date": day, "session": "day"} for day in reversed(days)],
            "funded_hours": [grant],
        }
        for name in ["Ada", "Ben", "Cy", "Di"]
    ],
    "subsidies": [{"funder": "State", "percent": 50}],
    "employer_contributions": [{"funder": "Acme", "percent": 100, "covers": "meals"}],
}


def run(*options):
    for name, value in [("center.json", center), ("family.json", family)]:
        with open(name, "w") as file:
            json.dump(value, file)

    command = [os.environ["PROGRAM"], "center.json", "family.json", *options]
    return subprocess.run(command, check=True, capture_output=True, text=True, timeout=60).stdout


# Each week, a child's care costs 420, of which 90 is funded, and their meals cost 35. Three of the
# children get 33 off, which leaves 4 * 330 - 99 = 1221 for the state and the parents to share.
half = Decimal("610.50") * WEEKS
statement = json.loads(run("--json"), parse_float=Decimal)
claims = {funder: claim["amount"] for funder, claim in statement["claims"].items()}
assert claims == {"Council": 360 * WEEKS, "State": half, "Acme": 140 * WEEKS}, claims
assert statement["parents_owe"] == half
assert statement["total"] == (4 * 455 - 99) * WEEKS
assert run().splitlines()[-1].split() == ["You", "owe", f"{half:,}"]

# Other bills have now funded an hour of every day, in two entries. That leaves each child 8 hours a
# week, which cost 48.
for child in family["children"]:
    child["funded_elsewhere"] = [
        {"scheme": "Preschool", "date": day, "time": time}
        for time in ["11:00-11:30", "09:00-09:30"]
        for day in reversed(days)
    ]

statement = json.loads(run("--json"), parse_float=Decimal)
assert statement["claims"]["Council"]["amount"] == 4 * 48 * WEEKS
for account in statement["accounts"]:
    assert account["funded_elsewhere"] == [{"scheme": "Preschool", "minutes": 7 * 60 * WEEKS}]

# The council now pays 4.00 an hour, with a top-up of 1.50, for 117 hours in every 13 weeks. Other
# bills have 91 of those, which leaves 26. An allowance for all the years is never reached.
terms = [
    {"first": days[n], "last": days[n + 90], "minutes": 117 * 60} for n in range(0, len(days), 91)
]
lifetime = {"first": "2026-01-01", "last": "9999-12-31", "minutes": 10**9, "minutes_used": 7}
grant.update(hourly_rate=4, top_up_rate=1.5, allowances=terms + [lifetime])

hours = 26 * len(terms)
statement = json.loads(run("--json"), parse_float=Decimal)
assert statement["claims"]["Council"]["amount"] == 4 * 4 * hours
assert [item["minutes_used"] for item in statement["allowance_carryover"]] == [7 + 60 * hours] * 4
for account in statement["accounts"]:
    assert sum(part["top_up"] for part in account["funded"]) == Decimal("1.50") * hours
    assert sum(part["waived"] for part in account["funded"]) == Decimal("0.50") * hours
for item in statement["allowance_carryover"]:
    assert item["minutes_elsewhere"] == 7 * 60 * WEEKS

# Three of the children now have agreed discounts. The fees are equal, so Ada still pays in full.
for child, percent in zip(family["children"], [50, 25, 0]):
    child["sibling_discount"] = percent

fee = 420 * WEEKS - Decimal("4.50") * hours
statement = json.loads(run("--json"), parse_float=Decimal)
discounts = [account["discount"]["amount"] for account in statement["accounts"]]
assert discounts == [0, fee / 4, 0, fee / 10], discounts
assert statement["claims"]["Council"]["amount"] == 4 * 4 * hours
assert [account["discount"]["not_applied"] for account in statement["accounts"]] == [50, 0, 0, 0]
