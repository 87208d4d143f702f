#!/usr/bin/env python3
# Runs the built program on claims far larger than real ones. Each test builds its own program and
# claim, so it can be run alone:
#
#     PROGRAM=tmp/main test/large.py Hours.test_a_review_approves_just_what_was_at_stake
import datetime
import json
import os
import subprocess
import tempfile
import unittest

INVOICES, JOBS, READINGS, LISTED_PARTS, NAMES = 2_000, 20, 100_000, 100_000, 100_000
FAILED_ON = datetime.date(2025, 6, 11)


def days_after(start, count):
    return str(start + datetime.timedelta(days=count))


def large_program(**changes):
    return {
        "name": "Large",
        "serials": [{"prefix": "GX", "first": 1, "last": 9}],
        "hour_limit": 3000,
        "parts": {"covered": [f"C{n}" for n in range(LISTED_PARTS)]},
        **changes,
    }


# Payer n paid 300. The even jobs are covered, so their share is 150.
def invoice(n):
    jobs = [
        {"name": f"J{j}", "parts": [{"number": f"{'CX'[j % 2]}{n + j}", "amount": 10}], "hours": 1}
        for j in range(JOBS)
    ]
    total = JOBS * 10 + 100
    return {
        "dealer": "D",
        "number": str(n),
        "date": "2025-07-01",
        "jobs": jobs,
        "shared_labor": [{"name": "Travel", "amount": 100}],
        "total": total,
        "payments": [{"payer": f"P{n}", "amount": total, "proof": "receipt"}],
    }


# The meter is read 40 times a day, and the readings are entered latest first.
def large_claim(**changes):
    return {
        "serial": "GX5",
        "failed_on": str(FAILED_ON),
        "readings": [
            {"date": days_after(datetime.date(2020, 1, 1), n // 40), "hours": n // 40}
            for n in reversed(range(READINGS))
        ],
        "invoices": [invoice(n) for n in range(INVOICES)],
        **changes,
    }


def goodwill_to_each(amount):
    return [{"payer": f"P{n}", "amount": amount} for n in range(INVOICES)]


# Each invoice is dated a day after the last, so all but the first follow a covered repair.
def invoices_on_many_dates():
    return [
        {**invoice(n), "date": days_after(datetime.date(2025, 7, 1), n)} for n in range(INVOICES)
    ]


# The dealer found that the failure caused every covered job. Each odd invoice has 50 payments, and
# a credit of 200, which is 50 above its eligible amount.
def credited_invoices():
    invoices = invoices_on_many_dates()
    for n, each in enumerate(invoices):
        for job in each["jobs"][::2]:
            job["caused_by_failure"] = True
        if n % 2:
            payments = [{"payer": f"P{n}", "amount": 2, "proof": f"check {k}"} for k in range(50)]
            each.update(goodwill_credit=200, total=100, payments=payments)
    return invoices


# What payer n paid toward those invoices, their share, their goodwill and what they're owed.
def credited_row(n):
    return "100.00 0.00 50.00 0.00" if n % 2 else "300.00 150.00 0.00 150.00"


# A new meter goes in every other day, and the machine runs 2 hours on each. Every meter is read
# once, and once more with a typo. Returns the claim and the typos.
def claim_with_many_meters():
    days = [days_after(FAILED_ON, -n) for n in range(1, 2 * READINGS + 1)]
    typos = [{"date": day, "hours": 9000} for day in days[::2]]
    claim = large_claim(
        meter_changes=[{"date": day, "old_hours": 7, "new_hours": 5} for day in days[1::2]],
        readings=[{"date": day, "hours": 6} for day in days[::2]] + typos,
        invoices=credited_invoices(),
    )
    return claim, typos


def review(set_aside, hours):
    return {"reviewer": "R", "reason": "log", "set_aside": set_aside, "hours": hours}


# No job has a covered part. Half have no parts, and the others have supplies in Turkish capitals.
def invoices_without_a_repair():
    invoices = [invoice(n) for n in range(INVOICES)]
    for each in invoices:
        for j, job in enumerate(each["jobs"]):
            job.update(parts=[] if j % 2 else [{"number": "DİŞLİ YAĞI", "amount": 0}], labor=10)
    return invoices


def run(program, claim):
    with tempfile.TemporaryDirectory() as folder:
        paths = [os.path.join(folder, name) for name in ["program.json", "claim.json"]]
        for path, value in zip(paths, [program, claim]):
            with open(path, "w") as file:
                file.write(json.dumps(value))

        command = [os.environ["PROGRAM"], *paths]
        return subprocess.run(command, capture_output=True, encoding="utf-8")


class LargeTest(unittest.TestCase):
    def statement(self, program, claim):
        result = run(program, claim)
        self.assertEqual(result.returncode, 0, result.stderr)
        return result.stdout.splitlines()

    def refusal(self, program, claim):
        result = run(program, claim)
        self.assertEqual((result.returncode, len(result.stdout)), (1, 0))
        return result.stderr

    # The lines end with the table of payers, and row_of(n) gives payer n's four amounts.
    def assert_payers(self, lines, row_of):
        for n, line in enumerate(lines[-INVOICES:]):
            self.assertEqual(" ".join(line.split()), f"P{n} {row_of(n)}")


class Money(LargeTest):
    def test_each_payer_is_owed_their_share_less_goodwill(self):
        lines = self.statement(large_program(), large_claim(goodwill=goodwill_to_each(25)))
        self.assertEqual(lines[1], "Hours at failure: 1988.0")
        self.assert_payers(lines, lambda n: "300.00 150.00 25.00 125.00")

    # The shares fill the cap, and the first payer's extra goodwill leaves 100 for each other.
    def test_goodwill_cuts_what_the_others_are_owed(self):
        extra = {"payer": "P0", "amount": 125 + 25 * (INVOICES - 1)}
        claim = large_claim(goodwill=goodwill_to_each(25) + [extra])
        lines = self.statement(large_program(cap=150 * INVOICES), claim)
        cut = "Cut by 49,975.00, as earlier goodwill counts toward the cap."
        self.assertEqual(lines[-2:], ["", cut])
        self.assert_payers(
            lines[:-2], lambda n: "300.00 150.00 " + ("25.00 100.00" if n else "50,125.00 0.00")
        )

    # Rounding adds 0.25 for each payer, and the cap leaves room for just the first half of them.
    def test_payers_are_rounded_until_the_cap_is_reached(self):
        program = large_program(whole_dollars=True, cap=150 * INVOICES + 250.24)
        lines = self.statement(program, large_claim(goodwill=goodwill_to_each(25.25)))
        self.assertEqual(lines[-2:], ["", "Rounded up by 250.00 in all."])
        self.assert_payers(
            lines[:-2],
            lambda n: "300.00 150.00 25.25 " + ("125.00" if n < INVOICES // 2 else "124.75"),
        )

    def test_the_excess_of_each_credit_goes_to_its_own_payer(self):
        lines = self.statement(large_program(), large_claim(invoices=credited_invoices()))
        self.assert_payers(lines, credited_row)


class Evidence(LargeTest):
    def test_each_covered_job_after_the_first_date_needs_a_finding(self):
        latest_first = invoices_on_many_dates()[::-1]
        lines = self.statement(large_program(), large_claim(invoices=latest_first))
        findings = [line for line in lines if line.startswith("- the dealer's finding")]
        self.assertEqual(len(findings), (INVOICES - 1) * JOBS // 2)
        self.assertFalse(any(line.endswith("invoice 0") for line in findings))

    def test_without_a_covered_part_each_lump_sum_is_asked_for_its_parts(self):
        program = large_program()
        program["parts"]["supplies"] = ["dişli yağı"]
        lines = self.statement(program, {"invoices": invoices_without_a_repair()})
        parts = sum(line.startswith("- the parts used in") for line in lines)
        findings = sum(line.startswith("- the dealer's finding") for line in lines)
        self.assertEqual((parts, findings), (INVOICES * JOBS // 2, INVOICES * JOBS))


class Hours(LargeTest):
    LAST_READING = 2 * READINGS + 6  # In the machine's hours, on the day before the failure.
    LIMIT = LAST_READING + 10

    def test_typos_get_the_claim_referred(self):
        claim, _ = claim_with_many_meters()
        lines = self.statement(large_program(hour_limit=self.LIMIT), claim)
        self.assertEqual(lines[4], "REFERRED FOR REVIEW")
        self.assertRegex(lines[-INVOICES - 1], "At stake$")
        self.assert_payers(lines, credited_row)

    def test_a_review_approves_just_what_was_at_stake(self):
        claim, typos = claim_with_many_meters()
        claim["review"] = review(typos, self.LIMIT)
        lines = self.statement(large_program(hour_limit=self.LIMIT), claim)
        span = f"(from {self.LAST_READING}.0 to {self.LAST_READING + 48}.0)"
        self.assertTrue(lines[1].endswith(span), lines[1])
        found = f"Hours found: {self.LIMIT}.0"
        self.assertEqual(lines[READINGS + 4 : READINGS + 7], [found, "", "APPROVED"])
        self.assert_payers(lines, credited_row)


class Mistakes(LargeTest):
    def test_a_point_for_thousands_is_found_in_the_very_last_number(self):
        claim, typos = claim_with_many_meters()
        claim["review"] = review(typos, "200.000")
        message = self.refusal(large_program(), claim)
        self.assertIn('"review.hours": has three or more digits', message)

    def test_only_the_last_of_many_payers_is_another_spelling_of_the_first(self):
        names = [f"José O’Işık {n}" for n in range(NAMES)] + ["JOSE O'ISIK 0"]
        goodwill = [{"payer": name, "amount": 1} for name in names]
        claim = {"invoices": invoices_without_a_repair(), "goodwill": goodwill}
        message = self.refusal(large_program(), claim)
        self.assertIn('one payer is spelled both "José O’Işık 0" and "JOSE', message)


if __name__ == "__main__":
    unittest.main()
