// A claim needs a covered repair. These are the cases where it may have none, or more than one.
import ./examples { claim_with, claim_with_jobs, gearbox, outcome, owed, printed_outcome }
import ./filing { Claim }
import ./invoice { Part }
import ./meter { Reading }
import ./samples { date, gearbox_catalog, invoice_for, job_with, on }

fn may_be_covered(parts: Str, finding: Bool?) -> Bool {
  prospect_of(invoice_for([job_with(parts, finding)]), gearbox_catalog()) == :listed
}

test may_be_covered {
  "GEARBOX", none        => true
  "GEARBOX PUMP", none   => true
  "GEARBOX FILTER", none => true
  "GEARBOX", false       => false
  "PUMP", true           => false
  "PUMP", none           => false
}

// Jobs with no parts

fn lump_sum(finding: Bool?) -> Job {
  Job { name: "Replace gearbox", labor: 6000, caused_by_failure: finding }
}

test "a lump-sum repair is asked for its parts, and paid once it has them" {
  expect printed_outcome(claim_with_jobs([lump_sum(true)])) == """
    EVIDENCE NEEDED
    - the parts used in "Replace gearbox" on invoice 7731, or the invoice for the covered repair

    """
  itemized = Job { ..lump_sum(true), parts: gearbox().parts, labor: 2000 }
  expect owed(claim_with_jobs([itemized])) == "Ann 6000.00"
}

test "a lump-sum repair with no finding is asked for that too" {
  expect printed_outcome(claim_with_jobs([lump_sum(none)])) == """
    EVIDENCE NEEDED
    - the parts used in "Replace gearbox" on invoice 7731, or the invoice for the covered repair
    - the dealer's finding on whether the failure caused "Replace gearbox" on invoice 7731

    """
}

test "a lump-sum repair is still declined on another ground, or if the failure didn't cause it" {
  expect outcome(Claim { ..claim_with_jobs([lump_sum(true)]), serial: "GX-50000" })
    == :declined([:serial_not_covered])
  expect outcome(claim_with_jobs([lump_sum(false)])) == :declined([:no_covered_work])
}

fn towing() -> Job { Job { name: "Tow", labor: 600, caused_by_failure: true } }

test "a tow by itself waits for the repair's invoice" {
  expect printed_outcome(claim_with_jobs([towing()])) == """
    EVIDENCE NEEDED
    - the parts used in "Tow" on invoice 7731, or the invoice for the covered repair

    """
  expect owed(claim_with([invoice_for([towing()]), invoice_for([gearbox()], number: "7802")]))
    == "Ann 4600.00"
}

test "a tow by itself has nothing at stake in a referral" {
  readings: List<Reading> = [on("2025-08-01", 2800), on("2025-10-02", 3010)]
  expect printed_outcome(Claim { ..claim_with_jobs([towing()]), readings }) == """
    REFERRED FOR REVIEW
    The readings don't show whether the machine was within the hour limit.

    Also needed:
    - the parts used in "Tow" on invoice 7731, or the invoice for the covered repair

    """
}

test "a tow by itself is declined once it's entered as having used no parts" {
  no_parts = Job { ..towing(), parts: [Part { number: "NONE", amount: 0 }] }
  expect outcome(claim_with_jobs([no_parts])) == :declined([:no_covered_work])
}

// A second failure

fn second_gearbox(finding: Bool?) -> Invoice {
  invoice = invoice_for([gearbox(finding)], number: "9100")
  Invoice { ..invoice, date: date("2026-12-01") }
}

test "a second gearbox on a later invoice needs the dealer's finding" {
  expect outcome(claim_with([second_gearbox(none), invoice_for([gearbox()])]))
    == :needs_evidence([:dealer_finding("9100", "Gearbox")])
  expect owed(claim_with([second_gearbox(true), invoice_for([gearbox()])])) == "Ann 8000.00"
  expect owed(claim_with([second_gearbox(false), invoice_for([gearbox()])])) == "Ann 4000.00"
}

test "two gearboxes on one date need no finding" {
  same_day = Invoice { ..second_gearbox(none), date: date("2025-10-02") }
  expect owed(claim_with([same_day, invoice_for([gearbox()])])) == "Ann 8000.00"
}

test "an earlier gearbox that the failure didn't cause doesn't count" {
  unrelated = invoice_for([gearbox(false)])
  expect owed(claim_with([second_gearbox(none), unrelated])) == "Ann 4000.00"
}
