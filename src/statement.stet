// Writes an assessment out, for hotline staff to read to a caller.
import printf
import unicode
import ./evidence { Evidence }
import ./meter { HoursAtFailure }
import ./money { Money }
import ./program { Program }
import ./repairs { Assessment, Ground, Referral, ReviewUse }
import ./settlement { Bill, Settlement }

pub fn statement(program: Program, assessment: Assessment) -> Text {
  heading = line(program.name)
    + line("Hours at failure: {hours_text(assessment.hours)}")
    + line("Hour limit: {program.hour_limit}")
    + review_text(assessment.review)

  body = match assessment.outcome {
    :approved(settlement) => "APPROVED\n\n" + settlement_text(settlement, "Owed")
    :needs_evidence(needed) => "EVIDENCE NEEDED\n" + evidence_text(needed)
    :declined(grounds) =>
      "DECLINED\n" + grounds.map(ground => line("- {ground_text(ground)}")).join("")
    :referred(referral) => "REFERRED FOR REVIEW\n" + referral_text(referral)
  }

  "{heading}\n{body}"
}

// Names come from outside, and a line break in one could pass for a line of the statement.
fn line(text: Str) -> Text { printf.replace_control_chars(text) + "\n" }

fn hours_text(hours: HoursAtFailure?) -> Text {
  match hours else return "unknown" {
    :no_readings => "unknown"
    :conflicting(first, second) => "unknown, as no meter could show {first} and {second}"
    :known(span, estimate) if span.at_least == span.at_most => "{estimate}"
    :known(span, estimate) => "about {estimate} (from {span.at_least} to {span.at_most})"
  }
}

fn review_text(review_use: ReviewUse?) -> Text {
  match review_use else return "" {
    :not_used(review) =>
      line("Review by {review.reviewer} not used, as the claim wouldn't be referred.")
    :used(review) => {
      var text = line("Reviewed by {review.reviewer}: {review.reason}")
      for reading in Set.of(review.set_aside) { text.add("Set aside: {reading}\n") }
      if review.hours is some(found) { text.add("Hours found: {found}\n") }
      text
    }
  }
}

fn referral_text(referral: Referral) -> Text {
  var text = "The readings don't show whether the machine was within the hour limit.\n"
  if referral.are_hours_ruled_out { text.add("The readings don't allow the hours found.\n") }
  if referral.reading_from is some(date) {
    text.add("A reading from {date} or later may settle it.\n")
  }

  text + match referral.if_within {
    :at_stake(settlement) =>
      "\nIf it was within the limit:\n\n" + settlement_text(settlement, "At stake")
    :also_needed(needed) => "\nAlso needed:\n" + evidence_text(needed)
  }
}

fn ground_text(ground: Ground) -> Text {
  match ground {
    :serial_not_covered => "the serial number isn't in the program"
    :too_old(last_day) => "the failure came after coverage ended on {last_day}"
    :over_hour_limit => "the machine was over the hour limit"
    :no_covered_work => "the invoices have no covered repair"
  }
}

fn evidence_text(needed: [Evidence]) -> Text {
  needed.map(evidence => line("- {evidence}")).join("")
}

fn settlement_text(settlement: Settlement, last_heading: Str) -> Text {
  var rows = settlement.bills.flat_map(bill => bill_rows(bill))
  rows.push(row("Eligible in all", settlement.eligible))
  if settlement.over_cap > 0 {
    rows.push(row("Over the program's cap", -settlement.over_cap))
  }

  if settlement.goodwill_credit > 0 {
    rows.push(row("Goodwill credited by the dealer", -settlement.goodwill_credit))
  }

  var payers: List<List<Text>> = [["Payer", "Paid", "Share", "Goodwill", last_heading]]
  for each in settlement.reimbursements {
    amounts = [each.paid, each.share, each.goodwill, each.owed]
    payers.push([each.payer] + amounts.map(amount => money_text(amount)))
  }

  var text = unicode.format_table(rows, [:left, :right])
    + "\n"
    + unicode.format_table(payers, [:left, :right, :right, :right, :right])
  if settlement.cut > 0 {
    text.add("\nCut by {money_text(settlement.cut)}, as earlier goodwill counts toward the cap.\n")
  }

  if settlement.rounded_up > 0 {
    text.add("\nRounded up by {money_text(settlement.rounded_up)} in all.\n")
  }

  text
}

fn bill_rows(bill: Bill) -> List<List<Text>> {
  var rows: List<List<Text>> = [["Invoice {bill.number}"]]
  for each in bill.lines {
    rows.push(["  {each.description}", money_text(each.amount), each.category.label])
  }

  rows.push(row("  Eligible, with its tax and discount", bill.eligible))
  if bill.unpaid > 0 {
    rows.push(row("  Unpaid, whose share nobody gets", bill.unpaid))
  }

  rows.push([])
  rows
}

fn row(label: Str, amount: Money) -> List<Text> { [label, money_text(amount)] }

fn money_text(amount: Money) -> Text { amount.text().with_commas() }
