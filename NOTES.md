# Notes

## Rules that must always hold

1. Nobody recovers more than their own outlay, counting the goodwill that they've already had and
   their part of any credit's excess. That holds across names that differ only in case, spaces,
   punctuation or accents.
2. The money goes to whoever paid, and to nobody else, whoever owns the tractor now.
3. If the readings leave it unclear whether the machine was within the hour limit, the claim is
   paid, or declined for its hours, only by a review, and never against the readings that the review
   keeps. It's never paid or declined on an estimate.
4. A review decides only the hours, and only of a claim that would be referred without it. It never
   excuses missing evidence, and what it approves is exactly what was at stake.
5. The maker pays for a covered repair and the damage that resulted, never for routine service, and
   never without a covered repair.
6. Nothing is paid on a guess, and if evidence is missing, the answer names it. Nor is a claim
   declined for having no covered repair while a job with no parts could be that repair.
7. When the dealer found that the failure caused a job, adding an unlisted part to it never changes
   how its other charges are counted.
8. If anything is owed, then all that's owed, plus all earlier goodwill of both kinds, is within the
   cap.
9. No cent is lost or invented when labor or a reimbursement is shared out.
10. The excess of a credit costs someone who isn't a payer on that invoice nothing, except by using
    up room under the cap.
11. Rounding never changes a claim's outcome or lowers what anyone is owed, and adds less than a
    dollar to each amount.

## Other rules that a user would notice

These are the ones that neither SPEC.md nor README.md gives.

Hours:

- Readings have no time of day, so the meter may gain 24 hours on both the first and the last day.
- The estimate follows the readings on each side of the failure, or the average use if they're all
  on one side. With readings from just one day, it's the nearest reading.
- If several pairs of readings conflict, two neighbors are named before any wider pair.
- A claim with just a meter change isn't asked for a reading.
- Hours found that the readings left don't allow keep a claim referred, even if those readings would
  have settled it alone. The hours found never change the range or the estimate.
- A reading that a review names twice is shown as set aside once.

Evidence:

- A job's finding is asked for before its split, and along with any hours and proofs that its
  invoice may need.
- The parts of a job that has none aren't asked for while an invoice isn't itemized, or a split may
  yet show a covered repair. When they are, so is all else that the claim's invoices need.
- Jobs' hours are asked for only if shared labor may have served both reimbursed work and other
  work.
- Who had a credit is asked for only once its invoice's jobs are sorted out, since until then it
  isn't known to have an excess.

Cents:

- Half a cent of shared labor goes to the reimbursed side.
- Spare cents of a reimbursement, of an excess or of the room under the cap go to the largest
  remainders. A tie goes to the earlier entry, or for the room, to the payer listed first.
- Payers are listed in the order of their first payments.

Entries:

- A serial's number may have leading zeros, which count only toward its range's `digits`. Only 0 to
  9 are digits.
- In a payer's name, accents are the marks on Latin, Greek and Cyrillic letters, the strokes of ø,
  ł, đ, ħ and ŧ, and the points of Hebrew and Arabic. Other alphabets' marks, such as vowel signs
  in Hindi and Thai, aren't. Punctuation includes & and whatever is typed for an apostrophe, such as
  ´, but not a symbol such as +.
- A reading on a meter change's date is refused even if it's set aside. A review that leaves no
  reading or change is refused even if the claim had none.
- A repeated payment that also overpays its invoice is reported as a repeat.
