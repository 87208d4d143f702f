// What's asked for when a claim isn't complete. The requests about a job are in src/work.tests.
import ./examples {
  assessed, bos_pump, claim_with, gearbox, outcome, owed, printed, printed_outcome, pump, service,
  settled,
}
import ./filing { Claim }
import ./invoice { Invoice, Payment, SharedLabor }
import ./repairs { Assessment }
import ./samples { complete_claim, gearbox_program, goodwill_to, invoice_for, job }

test "an empty claim needs everything" {
  expect assessed(Claim {}, gearbox_program()) == Assessment {
    hours: none,
    outcome: :needs_evidence([:serial_number, :failure_date, :meter_reading, :repair_invoice]),
  }
}

test "the facts about the machine are asked for in order, and then the invoice" {
  expect printed(Claim {}).lines()[1] == "Hours at failure: unknown"
  expect printed_outcome(Claim {}) == """
    EVIDENCE NEEDED
    - the machine's serial number
    - the date of the failure
    - the date when the machine was first delivered
    - a dated hour meter reading, as near to the failure as possible
    - the dealer's invoice for the repair

    """
}

test "who had goodwill is asked about once, and then an invoice's findings, hours and proofs" {
  invoice = invoice_for(
    [gearbox(), pump(700, none)],
    [SharedLabor { name: "Split tractor", amount: 300 }],
    payments: [Payment { payer: "Ann", amount: 5000 }],
  )

  filed = claim_with([invoice], [goodwill_to("Bo", 100), goodwill_to("Bo", 50)])
  expect printed_outcome(filed) == """
    EVIDENCE NEEDED
    - a payment by Bo, who had goodwill but isn't among the payers
    - the dealer's finding on whether the failure caused "Pump" on invoice 7731
    - the hours for "Gearbox" on invoice 7731, to apportion shared labor
    - the hours for "Pump" on invoice 7731, to apportion shared labor
    - proof that Ann paid toward invoice 7731

    """
}

test "a payment needs proof, unless its invoice earns nothing" {
  repair = invoice_for([job("GB-4410", 10)])
  unproved = Payment { payer: "Bo", amount: 5 }
  expect outcome(claim_with([Invoice { ..repair, payments: [unproved, unproved] }]))
    == :needs_evidence([:proof_of_payment("7731", "Bo")])
  expect outcome(claim_with([Invoice { ..repair, jobs: [], payments: [] }]))
    == :needs_evidence([:itemized_invoice("7731"), :who_paid("7731")])

  service = Invoice { ..invoice_for([service(5)]), number: "72", payments: [unproved] }
  expect owed(claim_with([repair, service])) == "Ann 10.00, Bo 0.00"
}

test "goodwill to someone who isn't a payer holds the claim up" {
  goodwill = goodwill_to("Ann's Farm", 750)
  expect outcome(claim_with([invoice_for([gearbox()])], [goodwill]))
    == :needs_evidence([:goodwill_payer("Ann's Farm")])
}

test "who had the excess of a credit is asked for, if there's anyone to pay" {
  all_credited = invoice_for([gearbox(), service(1000)], payments: [], credit: 5000)
  expect printed(claim_with([all_credited, bos_pump()]))
    .ends_with("\nEVIDENCE NEEDED\n- who had the goodwill credit on invoice 7731\n")
  expect settled(claim_with([all_credited])).reimbursements.is_empty()
}

test "who had the excess isn't asked for beside who paid, or before it's known that there is one" {
  part_credited = invoice_for([gearbox(), service(1000)], payments: [], credit: 4500)
  expect outcome(claim_with([part_credited, bos_pump()])) == :needs_evidence([:who_paid("7731")])

  only_service = invoice_for([service(1000)], payments: [], number: "7802", credit: 800)
  expect outcome(claim_with([invoice_for([gearbox()]), only_service]))
    == :needs_evidence([:who_had_credit("7802")])

  not_itemized = Invoice { ..part_credited, jobs: [], goodwill_credit: 5000, total: 0 }
  expect outcome(claim_with([not_itemized, bos_pump()]))
    == :needs_evidence([:itemized_invoice("7731")])
}

test "an invoice with no payments asks who paid it" {
  invoice = Invoice { ..complete_claim().invoices[0], payments: [] }
  expect printed(Claim { ..complete_claim(), invoices: [invoice] }, gearbox_program())
    .ends_with("EVIDENCE NEEDED\n- a record of who paid invoice 7731\n")
}
