# Reviews

## 2027-01-09, at 5de33e5

One bug was found, and it's narrow: it takes Turkish or Azerbaijani text.

**Tried,** through the built command:

- 60,000 drawn claims, against a separate model of the rules in README.md and NOTES.md. They mixed
  jobs, shared labor, credits, goodwill, caps, whole dollars, meter changes and reviews. The outcome
  and the range of hours agreed every time, as did every payer's row in the 10,000 that had amounts.
- The ends of serial ranges, month limits up to the largest number, odd dates and amounts, control
  characters, and names in several alphabets.
- Files that were cut short, doubled, swapped or piped in, and a repeated field.
- 20,000 payers, jobs or invoices, each in under a second, and test/large.py. Nothing panicked.

README.md's sample caller also runs, and pays the right amounts.

Each case below uses the example program, and the example claim's serial number, dates and readings.
Unless it says otherwise, there's one invoice, whose one job is GB-4410 at 4,000, Ann paid it with
proof, and there's no goodwill.

### Bug: Turkish capitals don't match their small letters, so a payer recovers more than their outlay

**Input.** The invoice has two payments: 3,000 by `Aydın Yılmaz`, and 1,000 by `AYDIN YILMAZ`.
`AYDIN YILMAZ` has already had 4,000 of goodwill.

**The right answer** is a refusal, with exit 1. NOTES.md says that payers whose names differ only in
case are refused, and that numbers and dealers' names match whatever their case, "in any alphabet".
`Ann Okafor` beside `ANN OKAFOR` is refused, as are such pairs in Greek, Cyrillic and German.

**The program** approves it with no warning, and owes `Aydın Yılmaz` 3,000.00. So he recovers 7,000
of an outlay of 4,000, which SPEC.md rules out. `İpek Demir` beside `İPEK DEMİR` goes the same way.

The same letters defeat the other matches:

| Input | Right | The program |
|-|-|-|
| Two payments of 2,000 by Ann, with the proofs `fiş 1042` and `FİŞ 1042` | refused as a repeat | owes 4,000.00 |
| Invoice 7731 from `Işık Tarım`, and again from `IŞIK TARIM` with 200 of tax | refused as a repeat | owes 8,200.00 |
| The program covers part `DİŞLİ-44`, and the invoice has `dişli-44` | owes 4,000.00 | declines, for no covered repair |

### For the owner to decide

These look deliberate, or fall outside the stated rules. README.md or NOTES.md names most. Each
was run, and could hurt someone.

**The maker can overpay, with no warning**

1. One payer under two names is two payers. The bug's input pays the same extra 3,000.00 with
   `Pat O'Brien` and `Pat O’Brien` (a curly apostrophe), `José` and `Jose`, or `Ann Okafor` and
   `Ann B. Okafor`. This is far likelier than the bug.
2. One invoice entered as `7731` and `#7731`, or as `INV-7731` and `INV-007731`, is owed 8,000.00,
   even with the same dealer, date, total and check. One check of 2,000 entered as `check 1042` and
   `check #1042` is owed 4,000.00. Nothing stops one invoice from being paid in two claims, either.
3. Any text is proof unless it's blank. With `none`, `-` or just the invisible mark U+200E, Ann is
   owed 4,000.00. An invisible mark also passes for a reviewer and a reason.
4. A job "Gearbox and clutch", with GB-4410, an unlisted clutch and 1,400 of labor, has all its
   labor paid. No split is asked for.
5. A second gearbox on another invoice of the same date is paid with no finding. So is a claim's
   only gearbox, invoiced 15 months after the failure.
6. A meter that shows 2,310 on both 2023-08-01 and 2025-10-02 is taken to be working, and the claim
   is approved. So is one with readings of 300 and 520 whose meter change was left out.
7. With 3,100 on 2025-08-01 and 320 on 2025-10-02, a review that sets the 3,100 aside gets the claim
   approved. Anyone who can edit the claim can add that review.
8. Ann has a second invoice for routine service, with a credit of 1,000. If it lists a payment of
   0.00 by Bo, with no proof, the credit counts as Bo's, and she's owed 4,000.00 and not 3,000.00.
9. A range with prefix `M7-` and 4 digits approves serial M70-123.

**A payer can lose out**

10. One mistyped reading declines a claim, and a review isn't used. That's so for 23,100 hours on a
    machine delivered 139 days earlier, and for 3,010 hours dated 2015, before the delivery in 2022.
    Staff have to notice, and correct the entry.
11. Goodwill of 1,500 that's entered twice comes off twice, so Ann is owed 1,000.00 and not
    2,500.00. A repeated invoice or payment would be refused.
12. Part `GB.4410`, `GB/4410` or `GB-4410R` gets the claim declined for no covered repair, and the
    statement doesn't show the part. Full-width letters in a part or a serial number decline it too.
13. An insurer paid the 4,000 for the gearbox, and Ann paid 1,000 for routine service on the same
    invoice. The insurer is owed 3,200.00, and Ann 800.00.
14. Ann has paid 12,000 of a covered repair of 24,000. She's owed 6,000.00, and half the cap goes
    unused.

**Staff can be stuck**

15. With `whole_dollars`, a wholly covered repair of 4,000.30 is owed 4,000.30, and shares of
    6,000.50 and 5,999.50 at the cap keep their cents. The statement doesn't say why. The ticket
    rounds every amount, but SPEC.md's rule on outlay supports the first. It's the open question in
    NOTES.md. Yet if Ann also paid for routine service, her 4,000.30 does become 4,001.00.
16. README.md says to answer "who had the goodwill credit" with a payment of 0.00. If the invoice
    has eligible work, the answer then asks for proof that Ann paid that 0.00.
17. If two dealers use one invoice number, "proof that Ann paid toward invoice 7731" can be asked
    for twice, in the same words.
18. SPEC.md asks for a library, but another project can't import it, as `stet add` fails.

## 2027-01-09, second review, at 7f3438e

No new bug was found. The Turkish bug above is still there. This review looked where that one didn't.

**Tried:**

- 20,000 drawn claims, answering each request for evidence until none was left. The evidence named,
  and each printed line's amount and category, agreed with a separate model. None took over four
  rounds.
- The 16,952 of those that were approved, run again with one change. With the payout entered as
  goodwill, nothing more was owed. A higher cap cost nobody more than a rounding. Shuffled entries
  moved no more than that either, except as in 29.
- 10,000 machines with known hours and up to three meter changes. The range always held the true
  hours, no verdict went against them, and the estimate was exact under steady use.
- The library, from tests that aren't committed: records built in code, saved as JSON and read back,
  and up to 199 tied payers.
- Nulls, wrong types, exponents, a byte-order mark, UTF-16, deep nesting, a link, and odd serials.
  A full disk under the statement is reported, though with exit 101, which README.md doesn't list.
- 3,000 shared labor charges over 3,000 jobs, 20,000 missing proofs, and 200,000 serial ranges and
  listed parts, each in under a second.

### For the owner to decide

Each was run, with the same defaults as above, and the numbers go on from there. 19 and 20 matter
most, since they take only an ordinary invoice.

**A payer can lose out**

19. An invoice whose one job is "Replace gearbox", for 6,000 with no parts, is declined for no
    covered repair, even with the dealer's finding that the failure caused it. Entered as just a
    total, it gets a request for an itemized copy. A claim with only its towing invoice so far is
    declined too, and isn't asked for the repair's.
20. GB-4410 is in one job, and "Fit gearbox" in another, with 2,000 of labor and a GK-44 gasket at
    20. That job is shown as routine service, and Ann is owed 4,000.00 of 6,020.00, with nothing
    asked. It's also unpaid with an unlisted bolt. With no part, the dealer's finding is asked for.
21. A coupon for all 1,000 of a routine service on the gearbox's invoice, entered as `discount`,
    leaves Ann owed 3,200.00, though she paid 4,000 for the gearbox.
22. A dealer's credit of 1,000 that's also entered under `goodwill` comes off twice. Ann paid 3,000,
    and is owed 2,000.00.

**The maker can overpay**

23. A reading of 2,310 on the day of the failure is a typo, and a review finds 3,210 hours. The
    claim is approved, with a line that the review wasn't used. This is the other side of 10.
24. A meter stops at 2,900 on 2024-01-01, and is replaced on 2025-10-02. The statement gives exactly
    2,900 hours at a failure 20 months after it stopped, and approves. Without the change, the claim
    is referred.
25. Numbers written with a point for thousands are misread if they end in enough zeros. A reading of
    `3.100` is 3.1 hours, and approves the claim. Goodwill of `1.500` is 1.50, so Ann is owed
    3,998.50. But `2.310` hours is refused.
26. Ann paid 500 and an insurer 3,500, and Ann has had 4,000 of goodwill. The insurer is owed
    3,500.00, so the maker spends 7,500 on a repair of 4,000, with no warning.
27. Greek capitals normally drop their accents, so `Νίκος` and `ΝΙΚΟΣ` are two payers, and overpay
    as in 1.

**Staff can be stuck, or get two answers**

28. A claim with no reading, as when the meter is dead, is refused with exit 1 if a review gives its
    hours. Without the review, it's asked for a reading.
29. In 8, if that invoice lists payments of 0.00 by both Ann and Bo, she's owed 3,000.00 if hers is
    entered first, and 4,000.00 if his is.
30. Two real installments of 2,000, each with the proof `bank statement`, are refused as a repeat.
    So are one dealer's invoices `773-11` and `7731-1`, with different dates and totals.
31. A pasted name with a no-break space, an invisible mark or a two-character accent is refused as a
    second spelling, but the message shows two names that look the same.
