# Notes

## Open questions

SPEC.md is a short brief. These choices move money, so the owner should confirm them.

1. **Is a reading on the day of the failure the reading at the failure?** It's taken to be, since
   that's what a dealer's job card records. The machine could have run a few more hours that day.
2. **How much use is too much to believe?** Only more than 24 hours a day is ruled out. So a claim
   is referred even if its estimate is well inside the limit, as long as the readings allow more.
3. **How does a reviewer's decision come back?** It doesn't yet. A referred claim has no amount until
   its readings are corrected or added to, and it's assessed again.
4. **Is goodwill deducted in full?** It is, and it counts toward the program's cap, even if the
   maker meant some of it for routine service or downtime.
5. **Is sales tax reimbursed?** The covered work's part of it is. For a payer who has reclaimed the
   tax, that's more than their real outlay, unless their invoice is entered net of tax.
6. **Who stops the same invoice being claimed twice?** The library keeps no records, so it sees
   repeats only within one claim. An earlier reimbursement has to be entered as goodwill.

## Rules that must always hold

1. Nobody recovers more than their own outlay, counting the goodwill that they've already had.
2. The money goes to whoever paid, and to nobody else, whoever owns the tractor now.
3. If the readings leave it unclear whether the machine was within the hour limit, the claim is
   referred. It's never paid or declined on an estimate.
4. The maker pays for covered work and the damage that resulted, never for routine service, and
   never more than the program's cap.
5. No cent is lost or invented when labor or a reimbursement is shared out.
6. Nothing is paid on a guess. If evidence is missing, the answer names it.
