#!/usr/bin/env python3
"""Runs the built program, $PROGRAM, on five years of daily logs for each of 1,000 freelancers."""
import json
import os
import subprocess
from datetime import date, timedelta

FREELANCERS = 1000
YEARS = range(2022, 2027)
DAYS = [date(2022, 1, 1) + timedelta(n) for n in range(1826)]
WEEKDAYS = [day for day in DAYS if day.weekday() < 5]


def yearly(**fields):
    return [{"from": f"{year}-01-01", "to": f"{year}-12-31", **fields} for year in YEARS]


def save(path, value):
    with open(path, "w") as file:
        file.write(json.dumps(value))


def run(*arguments):
    return subprocess.run([os.environ["PROGRAM"], *arguments], capture_output=True, text=True)


rules = {
    "renewal_gap_days": 30,
    "continuity": {"min_days": 365},
    "fixed_hours": {"min_logged_days": 20, "tolerance_minutes": 30, "min_percent": 80},
    "financial_dependence": {"min_percent": 75},
    "tests": [{"kind": "all", "name": "Staff", "conditions": ["continuity", "fixed_hours"]}],
}
save("rules.json", rules)
history = {
    "contracts": yearly(id="C", terms={"fixed_hours": False}),
    "invoices": yearly(dong=300_000_000),
    "other_income": yearly(dong=100_000_000),
    "work_logs": [
        {"date": str(day), "start": f"08:{n % 60:02}", "end": f"17:{n % 59:02}"}
        for n, day in enumerate(WEEKDAYS)
    ],
}
save("records.json", {
    "as_of": "2026-12-31",
    "freelancers": [{"id": f"F{n}", "name": "An", **history} for n in range(FREELANCERS)],
})

report = run("rules.json", "records.json")
assert report.returncode == 0, report.stderr
assert report.stdout.count("Band: EMPLOYEE\n") == FREELANCERS

assessments = json.loads(run("--json", "rules.json", "records.json").stdout)
assert len(assessments) == FREELANCERS
for assessment in assessments:
    practice = assessment["verdict"]["practice"]
    assert practice["engaged_days"] == len(DAYS)
    assert practice["hours"] == {"logged_days": len(WEEKDAYS), "regular_days": len(WEEKDAYS)}
    assert practice["income"] == {"from_company": "1500000000", "from_others": "500000000"}

save("recent.json", {**rules, "recent_days": 365})
assessments = json.loads(run("--json", "recent.json", "records.json").stdout)
assert len(assessments) == FREELANCERS
recent_days = sum(day.year == 2026 for day in WEEKDAYS)
for assessment in assessments:
    practice = assessment["verdict"]["stretch"]["practice"]
    assert practice["hours"] == {"logged_days": recent_days, "regular_days": recent_days}
    assert practice["income"] == {"from_company": "300000000", "from_others": "100000000"}

assert run("--drift", "recent.json", "records.json").stdout == "No engagement has drifted.\n"

# The same history falls short of a longer continuity, which 1,000 one-day renewals then bring.
renewals = [str(DAYS[-1] + timedelta(2 * n)) for n in range(1000, 0, -1)]
signed = history["contracts"] + [{"id": "R", "from": day, "to": day} for day in renewals]
save("longer.json", {**rules, "continuity": {"min_days": len(DAYS) + len(renewals)}})
save("renewed.json", {
    "as_of": "2026-12-31",
    "freelancers": [
        {"id": f"F{n}", "name": "An", **history, "contracts": signed} for n in range(FREELANCERS)
    ],
})
warned = f"Band: CONTRACTOR\n  Ahead: continuity on {renewals[0]}, and then employee\n"
assert run("longer.json", "renewed.json").stdout.count(warned) == FREELANCERS

missing = run("rules.json", "absent.json")
assert (missing.returncode, missing.stdout) == (1, "")

# A report that's cut short mustn't pass for a whole one.
with open("rules.json") as unwritable:
    lost = subprocess.run(
        [os.environ["PROGRAM"], "rules.json", "records.json"],
        stdout=unwritable, stderr=subprocess.PIPE, text=True,
    )
assert lost.returncode == 3 and "the output is incomplete" in lost.stderr, lost
