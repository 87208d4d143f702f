#!/usr/bin/env python3
# Runs the built program on a claim far larger than a real one, and checks what each payer is owed.
import datetime
import json
import os
import subprocess

INVOICES, JOBS, READINGS, LISTED_PARTS = 2_000, 20, 100_000, 100_000

program = {
    "name": "Large",
    "serials": [{"prefix": "GX", "first": 1, "last": 9}],
    "hour_limit": 3000,
    "parts": {"covered": [f"C{n}" for n in range(LISTED_PARTS)]},
}


# Half of the jobs are covered, so the payer's share is half of the total.
def invoice(n):
    jobs = [
        {"name": f"J{j}", "parts": [{"number": f"{'CX'[j % 2]}{n + j}", "amount": 10}], "hours": 1}
        for j in range(JOBS)
    ]
    total = JOBS * 10 + 100
    return {
        "dealer": "D",
        "number": str(n),
        "date": "2025-07-01",
        "jobs": jobs,
        "shared_labor": [{"name": "Travel", "amount": 100}],
        "total": total,
        "payments": [{"payer": f"P{n}", "amount": total, "proof": "receipt"}],
    }


start = datetime.date(2020, 1, 1)
claim = {
    "serial": "GX5",
    "failed_on": "2025-06-11",
    "readings": [
        {"date": str(start + datetime.timedelta(days=n // 40)), "hours": n // 40}
        for n in reversed(range(READINGS))
    ],
    "invoices": [invoice(n) for n in range(INVOICES)],
    "goodwill": [{"payer": f"P{n}", "amount": 25} for n in range(INVOICES)],
}


def run(program, claim):
    for name, value in [("program.json", program), ("claim.json", claim)]:
        with open(name, "w") as file:
            json.dump(value, file)

    command = [os.environ["PROGRAM"], "program.json", "claim.json"]
    return subprocess.run(command, capture_output=True, encoding="utf-8")


def statement(program, claim):
    result = run(program, claim)
    assert result.returncode == 0, result.stderr
    return result.stdout.splitlines()


def refusal(program, claim):
    result = run(program, claim)
    assert result.returncode == 1 and not result.stdout, result.returncode
    return result.stderr


lines = statement(program, claim)
assert lines[1] == "Hours at failure: 1988.0", lines[1]
for n, line in enumerate(lines[-INVOICES:]):
    assert line.split() == [f"P{n}", "300.00", "150.00", "25.00", "125.00"], line

# The shares fill the cap, and the first payer's extra goodwill leaves room for 100 to each other.
claim["goodwill"].append({"payer": "P0", "amount": 125 + 25 * (INVOICES - 1)})
lines = statement({**program, "cap": 150 * INVOICES}, claim)
assert lines[-2:] == ["", "Cut by 49,975.00, as earlier goodwill counts toward the cap."], lines[-2:]
first, *others = lines[-INVOICES - 2 : -2]
assert first.split() == ["P0", "300.00", "150.00", "50,125.00", "0.00"], first
for n, line in enumerate(others, 1):
    assert line.split() == [f"P{n}", "300.00", "150.00", "25.00", "100.00"], line

# Rounding adds 0.25 for each payer, and the cap leaves room for just the first half of them.
claim["goodwill"] = [{"payer": f"P{n}", "amount": 25.25} for n in range(INVOICES)]
lines = statement({**program, "whole_dollars": True, "cap": 150 * INVOICES + 250.24}, claim)
assert lines[-2:] == ["", "Rounded up by 250.00 in all."], lines[-2:]
for n, line in enumerate(lines[-INVOICES - 2 : -2]):
    owed = "125.00" if n < INVOICES // 2 else "124.75"
    assert line.split() == [f"P{n}", "300.00", "150.00", "25.25", owed], line

# Each invoice but the first is later, so each of its covered jobs needs the dealer's finding.
claim["goodwill"] = []
for n, each in enumerate(claim["invoices"]):
    each["date"] = str(datetime.date(2025, 7, 1) + datetime.timedelta(days=n))
claim["invoices"].reverse()
findings = [line for line in statement(program, claim) if line.startswith("- the dealer's finding")]
assert len(findings) == (INVOICES - 1) * JOBS // 2, len(findings)
assert not any(line.endswith("invoice 0") for line in findings)

# With those, every other invoice gets a credit of 200, which is 50 above its eligible amount.
claim["invoices"].reverse()
for n, each in enumerate(claim["invoices"]):
    for job in each["jobs"][::2]:
        job["caused_by_failure"] = True
    if n % 2:
        payments = [{"payer": f"P{n}", "amount": 2, "proof": f"check {k}"} for k in range(50)]
        each.update(goodwill_credit=200, total=100, payments=payments)
for n, line in enumerate(statement(program, claim)[-INVOICES:]):
    amounts = ["100.00", "0.00", "50.00", "0.00"] if n % 2 else ["300.00", "150.00", "0.00", "150.00"]
    assert line.split() == [f"P{n}", *amounts], line

# A new meter goes in every other day, and the machine runs 2 hours on each. Every meter is read
# once, and once more with a typo.
first_day = datetime.date(2025, 6, 11) - datetime.timedelta(days=2 * READINGS)
days = [str(first_day + datetime.timedelta(days=n)) for n in reversed(range(2 * READINGS))]
typos = [{"date": day, "hours": 9000} for day in days[::2]]
claim["meter_changes"] = [{"date": day, "old_hours": 7, "new_hours": 5} for day in days[1::2]]
claim["readings"] = [{"date": day, "hours": 6} for day in days[::2]] + typos
last_reading = 2 * READINGS + 6
program["hour_limit"] = last_reading + 10
referral = statement(program, claim)
assert referral[4] == "REFERRED FOR REVIEW" and referral[-INVOICES - 1].endswith("At stake")

# A review sets the typos aside, and approves just what was at stake.
claim["review"] = {"reviewer": "R", "reason": "log", "set_aside": typos, "hours": last_reading + 10}
lines = statement(program, claim)
assert lines[1].endswith(f"(from {last_reading}.0 to {last_reading + 48}.0)"), lines[1]
assert lines[READINGS + 4 : READINGS + 7] == [f"Hours found: {last_reading + 10}.0", "", "APPROVED"]
assert [line.split() for line in lines[-INVOICES:]] == [line.split() for line in referral[-INVOICES:]]

# The very last number in the file has a point for thousands.
claim["review"]["hours"] = "200.000"
assert '"review.hours": has three or more digits' in refusal(program, claim)

# No job has a covered part. Half have no parts, and the others have supplies in Turkish capitals.
program["parts"]["supplies"] = ["dişli yağı"]
claim = {"invoices": [invoice(n) for n in range(INVOICES)]}
for each in claim["invoices"]:
    for j, job in enumerate(each["jobs"]):
        parts = [] if j % 2 else [{"number": "DİŞLİ YAĞI", "amount": 0}]
        job.update(parts=parts, labor=10)
lines = statement(program, claim)
assert sum(line.startswith("- the parts used in") for line in lines) == INVOICES * JOBS // 2
assert sum(line.startswith("- the dealer's finding") for line in lines) == INVOICES * JOBS

# Of 100,000 payers with accents, only the last is another spelling of the first.
claim["goodwill"] = [{"payer": f"José O’Işık {n}", "amount": 1} for n in range(100_000)]
claim["goodwill"].append({"payer": "JOSE O'ISIK 0", "amount": 1})
assert 'one payer is spelled both "José O’Işık 0" and "JOSE' in refusal(program, claim)
