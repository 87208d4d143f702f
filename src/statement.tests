import ./examples { printed }
import ./filing { Claim }
import ./invoice { Invoice }
import ./meter { Reading }
import ./review { Review }
import ./samples { complete_claim, date, gearbox_program, invoice_for, job, payment }

test "an approval shows each step from the invoice to what's owed" {
  invoice = Invoice {
    ..invoice_for([job("GEARBOX", 4000), job("FILTER", 1000)]),
    goodwill_credit: 1000,
    total: 4000,
    payments: [payment("Ann", 3000)],
  }

  capped = Program { ..gearbox_program(), cap: 3000 }
  expect printed(Claim { ..complete_claim(), invoices: [invoice] }, capped) == """
    Gearbox extension
    Hours at failure: 2000.0
    Hour limit: 3000.0

    APPROVED

    Invoice 7731
      GEARBOX: part GEARBOX                 4,000.00  covered
      FILTER: part FILTER                   1,000.00  routine service
      Eligible, with its tax and discount   4,000.00
      Unpaid, whose share nobody gets       1,000.00

    Eligible in all                         4,000.00
    Over the program's cap                 -1,000.00
    Goodwill credited by the dealer        -1,000.00

    Payer      Paid     Share  Goodwill      Owed
    Ann    3,000.00  1,500.00      0.00  1,500.00

    """
}

test "a referral names the readings that conflict, and what else is needed" {
  readings = complete_claim().readings + [Reading { date: date("2025-07-01"), hours: 12 }]
  expect printed(Claim { ..complete_claim(), readings, serial: none }, gearbox_program()) == """
    Gearbox extension
    Hours at failure: unknown, as no meter could show 2000.0 on 2025-06-11 and 12.0 on 2025-07-01
    Hour limit: 3000.0

    REFERRED FOR REVIEW
    The readings don't show whether the machine was within the hour limit.

    Also needed:
    - the machine's serial number

    """
}

test "a referral with nothing missing ends with all the working, and what's at stake" {
  filed = Claim {
    ..complete_claim(),
    readings: [Reading { date: date("2025-06-10"), hours: 2990 }],
  }

  expect printed(filed, Program { ..gearbox_program(), cap: 3000 }) == """
    Gearbox extension
    Hours at failure: about 2990.0 (from 2990.0 to 3038.0)
    Hour limit: 3000.0

    REFERRED FOR REVIEW
    The readings don't show whether the machine was within the hour limit.
    A reading from 2025-06-11 or later may settle it.

    If it was within the limit:

    Invoice 7731
      GEARBOX: part GEARBOX                 3,400.00  covered
      GEARBOX: labor                          600.00  covered
      FILTER: part FILTER                   1,000.00  routine service
      Eligible, with its tax and discount   4,000.00

    Eligible in all                         4,000.00
    Over the program's cap                 -1,000.00

    Payer      Paid     Share  Goodwill  At stake
    Ann    5,000.00  3,000.00      0.00  3,000.00

    """
}

test "a refusal gives its grounds" {
  readings = [Reading { date: date("2025-06-10"), hours: 3500 }]
  hopeless = Claim {
    ..complete_claim(),
    readings,
    serial: "X",
    invoices: [invoice_for([job("OIL", 9)])],
  }

  expect printed(hopeless, Program { ..gearbox_program(), month_limit: 12 }) == """
    Gearbox extension
    Hours at failure: about 3500.0 (from 3500.0 to 3548.0)
    Hour limit: 3000.0

    DECLINED
    - the serial number isn't in the program
    - the failure came after coverage ended on 2022-04-01
    - the machine was over the hour limit
    - the invoices have no covered repair

    """
}

fn with_review(take review: Review) -> Claim {
  Claim { ..complete_claim(), readings: complete_claim().readings + review.set_aside, review }
}

test "a review is shown under the hour limit, with each reading that it sets aside once" {
  (high, low) = (
    Reading { date: date("2025-01-01"), hours: 9000 },
    Reading { date: date("2025-07-01"), hours: 12 },
  )

  review = Review { reviewer: "Di", reason: "typos", set_aside: [low, high, low], hours: 2000 }
  expect printed(with_review(review), gearbox_program()).starts_with("""
    Gearbox extension
    Hours at failure: 2000.0
    Hour limit: 3000.0
    Reviewed by Di: typos
    Set aside: 12.0 on 2025-07-01
    Set aside: 9000.0 on 2025-01-01
    Hours found: 2000.0

    APPROVED
    """)
}

test "a reviewer or a reason can't add a line, whether or not the review is used" {
  set_aside: List<Reading> = [Reading { date: date("2025-07-01"), hours: 12 }]
  filed = with_review(Review { reviewer: "Di\nDECLINED", reason: "a\nDECLINED", set_aside })
  expect printed(filed, gearbox_program()).lines()[4] == "Set aside: 12.0 on 2025-07-01"
  expect printed(Claim { ..filed, serial: "X" }, gearbox_program()).lines()[4..6]
    == ["", "DECLINED"]
}

test "a name can't add a line to the list of evidence" {
  invoice = Invoice { ..invoice_for([]), number: "7731\nAPPROVED" }
  lines = printed(Claim { ..complete_claim(), invoices: [invoice] }, gearbox_program()).lines()
  expect lines.size == 6 and lines[4] == "EVIDENCE NEEDED"
  expect lines[5].starts_with("- an itemized copy of invoice 7731")
}
