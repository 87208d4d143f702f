# Notes

## Open questions

None.

## Rules that must always hold

1. Nobody recovers more than their own outlay, counting the goodwill that they've already had and
   their part of any credit's excess.
2. The money goes to whoever paid, and to nobody else, whoever owns the tractor now.
3. If the readings leave it unclear whether the machine was within the hour limit, the claim is
   paid, or declined for its hours, only by a review, and never against the readings that the review
   keeps. It's never paid or declined on an estimate.
4. The maker pays for covered work and the damage that resulted, never for routine service. If
   anything is owed, then all that's owed, plus all earlier goodwill of both kinds, is within the
   cap.
5. No cent is lost or invented when labor or a reimbursement is shared out.
6. Nothing is paid on a guess. If evidence is missing, the answer names it.
7. When the dealer found that the failure caused a job, adding an unlisted part to it never changes
   how its other charges are counted.
8. The excess of a credit costs someone who isn't a payer on that invoice nothing, except by using
   up room under the cap.
9. A review decides only the hours, and only of a claim that would be referred without it. It never
   excuses missing evidence or alters an amount.
10. The amounts at stake in a referral are exactly those owed if a review then approves it.
11. Rounding never lowers what anyone is owed, and adds less than a dollar to it.
12. Rounding never changes a claim's outcome, and a program without `whole_dollars` rounds nothing.
13. A claim isn't declined for having no covered repair while a job with no parts could be that
    repair, and it's never approved without one.
14. Nobody recovers more than their own outlay under names that differ only in case, spaces,
    punctuation or accents.

## Other rules that a user would notice

- A sure ground to decline comes first, then referral, then missing evidence. Nobody is paid until
  the whole claim is complete.
- The hour limit itself is within the limit, and so is the day that ends the month limit, counted
  from first delivery. The date of delivery is asked for only if there's a month limit.
- A reading on the day of the failure is the reading at the failure.
- Only use above 24 hours a day is ruled out. So a claim is referred even if its estimate is well
  inside the limit, as long as the readings allow more.
- The rules on readings go by the machine's hours, which count what earlier meters ran. A meter
  change is a reading in each of them. So a claim with just a change isn't asked for a reading, and
  a change on the day of the failure gives the hours at the failure.
- Nothing is owed on a referral, though it shows the amounts at stake if no evidence is missing.
- Hours found that the readings left don't allow keep a claim referred, even if those readings
  would have settled it alone. The hours found never change the range or the estimate.
- A reading that a review names twice is shown as set aside once.
- Readings have no time of day, so the meter may gain 24 hours on both the first and the last day.
- A meter that goes backward or gains more than that between any two readings, at any date, gets the
  claim referred.
- The estimate assumes steady use between the readings on each side of the failure, or the average
  use if they're all on one side. With readings from just one day, it's the nearest reading.
- Serial, part and invoice numbers, and dealers' names, match whatever their case, spaces, hyphens
  and invisible marks, in any alphabet. A serial's number may have leading zeros, which count only
  toward its range's `digits`. Only 0 to 9 are digits.
- A job with a covered part is covered, unless the dealer found that the failure didn't cause it, or
  it follows an earlier repair and has no finding yet. That finding is asked for like any other:
  before a split of the job, and with any hours and proofs that its invoice may need.
- A job with a part on the damage list, with no parts (such as towing), or with supplies and no
  covered or routine part, needs the dealer's finding. Any other job with no covered part is unpaid
  unless the dealer found that the failure caused it, and that finding isn't asked for.
- The parts of a job that has none aren't asked for while an invoice isn't itemized, or a split may
  yet show a covered repair. When they are, so is all else that the claim's invoices need.
- Resulting damage may be on a later invoice, but is paid only if the claim has a covered repair.
- Supplies are paid only in a reimbursed job. An unlisted part is never paid, but takes nothing off
  a reimbursed job's labor.
- The dealer has to split a reimbursed job that has a routine part, and a job with both a covered
  and a damage part that the failure didn't cause.
- Shared labor is split by the jobs' hours, which are asked for only if it may have served both
  reimbursed work and other work. Half a cent goes to the reimbursed side.
- The covered work's tax is reimbursed. Staff enter an invoice net of any tax that was reclaimed.
- Tax and discount are spread over an invoice by price. A goodwill credit, less its excess, comes
  off the eligible amount alone, after the cap.
- Who had a credit is asked for only once its invoice's jobs are sorted out, since until then it
  isn't known to have an excess.
- Those who paid one invoice share its reimbursement by what they paid, whatever each meant to pay
  for. An unpaid balance takes a share that nobody gets. A tied spare cent goes to the earlier
  entry.
- Goodwill is deducted in full, even if the maker meant some of it for routine service or downtime.
- A payer's goodwill comes off their own share. Any more than that isn't asked back, and costs the
  others something only by using up room under the cap.
- When the room under the cap is shared out, spare cents go to the largest remainders, and on a tie
  to the payer listed first. Payers are listed in the order of their first payments.
- With `whole_dollars`, the outlay and the cap win over rounding, and an amount is rounded all the
  way up or not at all. It keeps its cents if the whole dollar is more than the payer has proof of
  paying, on any invoice, less their goodwill. A payment without proof makes no room for rounding,
  since that would be paying on a guess.
- The cents that rounding adds count toward the cap. Payers are rounded in the order listed, each if
  their cents fit in the room that's left. So nothing is rounded after a cut.
- The statement doesn't say why an amount kept its cents.
- Each payment needs proof, unless its invoice has nothing eligible. Goodwill to someone who isn't
  a payer holds the claim up.
- Catching one invoice in two claims is the caller's job, since the library keeps no records. An
  earlier reimbursement has to be entered as goodwill.
- These are refused as mistakes: an unknown field, a part on two lists, an invoice that doesn't add
  up, is overpaid, is repeated or is dated before the failure, a repeated payment, a failure before
  delivery, two jobs of one name, shared labor for an unknown job, and payers whose names differ
  only in case, spaces, hyphens, invisible marks, punctuation or accents.
- So are a reading or another change on a meter change's date, even a reading that's set aside, and
  a review that leaves no reading or change, even of a claim that had none.
- In a payer's name, accents are the marks on Latin, Greek and Cyrillic letters, the strokes of ø,
  ł, đ, ħ and ŧ, and the points of Hebrew and Arabic. Other alphabets' marks, such as vowel signs
  in Hindi and Thai, aren't. Punctuation includes & and whatever is typed for an apostrophe, such as
  ´, but not a symbol such as +.
- A repeated payment that also overpays its invoice is reported as a repeat.
