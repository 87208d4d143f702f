// These tests run the real main on a simulated machine.
import server/scenarios { CommandResult, run_command }
import ./command { refusal, run_on, with_tool }
import ./examples {
  claim_json, claim_with, example_program, example_statement, gearbox, program_json,
}
import ./invoice { Invoice }
import ./samples { date, invoice_for }

// Runs the example with one piece of text changed, in whichever file has it.
fn changed(from: Str, to: Str) -> CommandResult {
  run_on(claim_json.replace(from, to), program_json.replace(from, to))
}

test "the example" with scenarios {
  with_tool(() => {
    expect run_command("program claim") == CommandResult { stdout: example_statement }
  })
}

test "the README's referral, through to payment" with scenarios {
  with_tool(() => {
    heading = """
      GX gearbox coverage extension
      Hours at failure: about 2962.6 (from 2800.0 to 3010.0)
      Hour limit: 3000.0

      """
    working = example_statement.cut_text("APPROVED\n").1 else panic("the example is approved")
    unclear = claim_json.replace("2310", "2800").replace("2620", "3010")
    expect run_on(unclear).stdout
      == heading
        + "\nREFERRED FOR REVIEW\n"
        + "The readings don't show whether the machine was within the hour limit.\n"
        + "\nIf it was within the limit:\n"
        + working.replace("    Owed", "At stake")

    review = `"review": { "reviewer": "Desk 4", "reason": "fuel log", "hours": 2960 }`
    expect run_on(unclear.replace(`"invoices"`, review + `, "invoices"`)).stdout
      == heading + "Reviewed by Desk 4: fuel log\nHours found: 2960.0\n\nAPPROVED\n" + working
  })
}

test "a claim that isn't approved still exits with 0" with scenarios {
  with_tool(() => {
    referred = changed("2620", "3100")
    expect referred.exit_code == 0 and referred.stdout.contains("\nREFERRED FOR REVIEW\n")
    unproved = changed(`"check 1042"`, "null")
    expect unproved.exit_code == 0
    expect unproved.stdout.ends_with("NEEDED\n- proof that Ann Okafor paid toward invoice 7731\n")
  })
}

test "a mistake in a file exits with 1, and says where it is" with scenarios {
  with_tool(() => {
    expect changed("10500", "10050")
      == refusal("in the claim: invoice 7731: its lines add up to 10500.00, which isn't its total")
    expect changed("OC-75", "gb4410") == refusal("in the program: part gb4410 is on two lists")
    expect changed(`"goodwill"`, `"good_will"`)
      == refusal("in the claim: line 42: good_will isn't allowed here. Did you mean goodwill?")
    expect changed("1500", "-1500")
      == refusal(`in the claim: "goodwill[0].amount": must be at least 0`)
    expect changed("1500", "1500.005")
      == refusal(`in the claim: "goodwill[0].amount": must have at most 2 digits after the point`)
    expect changed("2025-09-18", "2025-09-31")
      == refusal(`in the claim: "failed_on": must be a date, such as 2026-01-02`)
    expect changed("47999", "4799") == refusal(`in the program: "serials[0]": first is above last`)
  })
}

test "a missing file or argument exits with 2" with scenarios {
  with_tool(() => {
    expect run_command("program x")
      == CommandResult { exit_code: 2, stderr: "repairs: \"x\": no such file or folder\n" }
    expect run_command("program").exit_code == 2
  })
}

test "each contradiction is explained" with scenarios {
  with_tool(() => {
    for (from, to, message) in [
      ("2022-03-15", "2026-03-15", "the failure is dated before the delivery"),
      ("2025-09-18", "2025-10-03", "invoice 7731 is dated before the failure"),
      ("5200", "92233720368547758", "the amounts are too large to add up"),
      ("Service", "Pump", `invoice 7731: it has two jobs named "Pump"`),
      (
        `"Clutch"]`,
        `"Hood"]`,
        `invoice 7731: its shared labor names "Hood", which isn't one of its jobs`,
      ),
      (
        "2625",
        "2626",
        "invoice 7731: its payments add up to 10501.00, which is more than its total",
      ),
      ("Prairie Mutual", "ann okafor", `one payer is spelled both "Ann Okafor" and "ann okafor"`),
    ] {
      expect changed(from, to) == refusal("in the claim: {message}")
    }
  })
}

test "only the first mistake is named: the program's, then a date's, then an invoice's"
    with scenarios {
  with_tool(() => {
    var terms = example_program()
    terms.parts.routine.push("GK-44")
    wrong_total = claim_with([Invoice { ..invoice_for([gearbox()]), total: 4100 }])
    wrong_date = Claim { ..wrong_total, delivered_on: date("2026-01-01") }
    expect run_on(json.encode(wrong_date), json.encode(terms))
      == refusal("in the program: part GK-44 is on two lists")
    expect run_on(json.encode(wrong_date))
      == refusal("in the claim: the failure is dated before the delivery")
    expect run_on(json.encode(wrong_total))
      == refusal("in the claim: invoice 7731: its lines add up to 4000.00, which isn't its total")
  })
}

test "a double entry exits with 1" with scenarios {
  with_tool(() => {
    again =
      `{ "dealer": "Valley Ag Inc.", "number": "007731", "date": "2025-10-02", "total": 10500 }`
    expect changed(`"invoices": [`, `"invoices": [` + again + ",")
      == refusal("in the claim: invoice 7731 was entered twice")

    check = `{ "payer": "Ann Okafor", "amount": 7875, "proof": "Check 1042" }`
    expect changed(`"payments": [`, `"payments": [` + check + ",")
      == refusal("in the claim: invoice 7731: a payment by Ann Okafor was entered twice")
  })
}

test "a meter change on the date of a reading or another change exits with 1" with scenarios {
  with_tool(() => {
    change = `{ "date": "2025-10-02", "old_hours": 2620 }`
    expect changed(`"invoices"`, `"meter_changes": [` + change + `], "invoices"`)
      == refusal("in the claim: a reading and a meter change are both dated 2025-10-02")
    expect changed(`"invoices"`, `"meter_changes": [` + change + "," + change + `], "invoices"`)
      == refusal("in the claim: two meter changes are dated 2025-10-02")
  })
}

test "a mistake in a review exits with 1, even if the review wouldn't be used" with scenarios {
  with_tool(() => {
    first = `{ "date": "2025-08-01", "hours": 2310 }`
    second = `{ "date": "2025-10-02", "hours": 2620 }`
    signed = `"reviewer": "Desk 4", "reason": "fuel log"`
    for (fields, message) in [
      (`"reviewer": " ", "reason": "fuel log"`, `"review.reviewer": can't be blank`),
      (`"reviewer": "Desk 4", "reason": ""`, `"review.reason": can't be blank`),
      (signed, "the review: it has no hours and sets nothing aside"),
      (
        signed + `, "set_aside": [{ "date": "2024-04-01", "hours": 9001 }]`,
        "the review: it sets aside 9001.0 on 2024-04-01, which isn't one of the readings",
      ),
      (
        signed + `, "set_aside": [` + first + "," + second + "]",
        "the review: it leaves no reading or meter change",
      ),
    ] {
      expect changed(`"invoices"`, `"review": {` + fields + `}, "invoices"`)
        == refusal("in the claim: {message}")
    }
  })
}

test "a range that needs digits, or has too few, exits with 1" with scenarios {
  with_tool(() => {
    for (prefix, message) in [
      (
        `"M7-"`,
        "\"serials[0]\": its prefix ends in a digit, so give `digits`, the number of digits that follow it",
      ),
      (`"M7-", "digits": 4`, "\"serials[0]\": last has more digits than `digits` allows"),
      (`"M7-", "digits": 0`, `"serials[0].digits": must be at least 1`),
    ] {
      expect changed(`"GX"`, prefix) == refusal("in the program: {message}")
    }
  })
}

test "whole_dollars is true or false, and any other value exits with 1" with scenarios {
  with_tool(() => {
    for value in ["true", "false"] {
      expect changed(`"cap"`, `"whole_dollars": ` + value + `, "cap"`)
        == CommandResult { stdout: example_statement }
    }

    for value in [`"yes"`, `"true"`, "1", "0", "[]"] {
      expect changed(`"cap"`, `"whole_dollars": ` + value + `, "cap"`)
        == refusal(`in the program: "whole_dollars": must be true or false`)
    }

    expect changed(`"cap"`, `"whole_dollars": null, "cap"`)
      == refusal(`in the program: "whole_dollars": is null`)
  })
}

test "missing evidence is named in words that a caller can act on" with scenarios {
  with_tool(() => {
    for (from, to, evidence) in [
      ("true", "null", `the dealer's finding on whether the failure caused "Pump" on invoice 7731`),
      (
        `"hours": 5`,
        `"hours": null`,
        `the hours for "Clutch" on invoice 7731, to apportion shared labor`,
      ),
      (
        `"number": "TO-20L"`,
        `"number": "EF-10"`,
        `the dealer's split of "Gearbox" on invoice 7731 into the repair and other work`,
      ),
    ] {
      expect changed(from, to).stdout.ends_with("\nEVIDENCE NEEDED\n- {evidence}\n")
    }
  })
}
