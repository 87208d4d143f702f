# Repairs Paid Before Coverage

When a tractor maker extends coverage to repairs that owners have already paid for, this library
works out what it owes, and to whom. Hotline staff enter the maker's *program*, which has its parts
lists and limits, and a *claim* for one failure of one machine. The library estimates the machine's
hours at the failure, picks the covered repair and the resulting damage out of mixed invoices,
apportions shared labor, and deducts earlier goodwill. A small command runs it on two JSON files.

A claim has one of four outcomes:

| Outcome | It comes with |
|-|-|
| approved | what's owed to each payer, and how each charge was counted |
| needs evidence | the evidence to ask for |
| referred | the range of hours or the conflicting readings that need review, and either the amounts at stake or the evidence to ask for |
| declined | each ground: serial number, age, hours, or no covered repair |

## Running it

### The command

Build the command, and give it a program and a claim:

    stet build
    tmp/main examples/program.json examples/claim.json

That prints [examples/statement.txt](examples/statement.txt), which ends:

    Payer               Paid     Share  Goodwill      Owed
    Ann Okafor      7,875.00  6,300.00  1,500.00  4,800.00
    Prairie Mutual  2,625.00  2,100.00      0.00  2,100.00

It exits with 0 for any outcome, 1 for a mistake in a file, and 2 for a file that can't be read or a
wrong command line.

### The library

Call `assess` in src/repairs.stet. It reads no files and no clock, and fails only if the entries
contradict each other. Save this program as src/pay.stet:

```stet
import json
import ./filing { Claim }
import ./program { Program }
import ./repairs { assess }

const program_json: Str = embed "../examples/program.json"
const claim_json: Str = embed "../examples/claim.json"

fn main() {
  terms = json.decode_strict<Program>(program_json)
  filed = json.decode_strict<Claim>(claim_json)
  match assess(terms, filed).outcome {
    :approved(settlement) => for each in settlement.reimbursements {
      Console.print("pay {each.payer} {each.owed}")
    }
    :needs_evidence(needed) => for evidence in needed { Console.print("ask for {evidence}") }
    :referred(_) => Console.print("send it for review")
    :declined(grounds) => Console.print("decline it: {grounds}")
  }
}
```

Then `stet run src/pay.stet` prints:

    pay Ann Okafor 4800.00
    pay Prairie Mutual 2100.00

The types of the answer are in src/outcome.stet, and you import them from `./repairs`. A referral's
`if_within` is `:at_stake(settlement)`, which mustn't be paid, or `:also_needed(evidence)`. An
assessment's `review` is `:used(review)` or `:not_used(review)`, or none if the claim has none.

### What to enter

The files have these fields, and those marked ? may be left out. The records are ordinary types, so
you can also build them in code.

| Record | Fields |
|-|-|
| program | `name`, `serials` (each `prefix`?, `first`, `last`, `digits`?), `hour_limit`, `month_limit`?, `cap`?, `whole_dollars`? (true or false, and false if left out), `parts` |
| parts | the lists `covered`, `resulting_damage`?, `supplies`? and `routine`? |
| claim | `serial`?, `delivered_on`?, `failed_on`?, `readings`? (each `date`, `hours`), `meter_changes`?, `invoices`?, `goodwill`? (each `payer`, `amount`), `review`? |
| meter change | `date`, `old_hours` (the old meter's last reading), `new_hours`? (the new one's first, or 0) |
| review | `reviewer`, `reason`, `set_aside`? (each `date`, `hours`), `hours`? |
| invoice | `dealer`, `number`, `date`, `jobs`?, `shared_labor`?, `tax`?, `discount`?, `goodwill_credit`?, `total`, `payments`? |
| job | `name`, `parts`? (each `number`, `amount`), `labor`?, `hours`?, `caused_by_failure`? |
| shared labor | `name`, `amount`, `jobs`? (the names of those that it served, or all if left out) |
| payment | `payer`, `amount`, `proof`? |

Money and a job's hours have up to two decimal places, and meter readings one. Enter a part net of
any core credit, and an invoice net of any tax that was reclaimed. `caused_by_failure` is the
dealer's *finding* on a job. `goodwill_credit` is goodwill that the dealer took off the invoice, and
`goodwill` is what a payer got directly. If an insurer paid the owner back, enter both as payers,
each for what they bore.

## How a claim is worked out

The figures here are those of the example.

1. **The machine has to be in the program.** Its serial number has to be in one of the ranges, and
   the failure within any month limit, counted from first delivery.
2. **The readings give a range of hours at the failure.** Readings of 2,310 before it and 2,620
   after it put the whole range within the limit of 3,000. A range that's wholly over the limit
   gets the claim declined, and one that lies on both sides gets it referred. The statement also
   has an estimate, which assumes steady use and never decides anything.
3. **Each job is sorted by its parts and the dealer's finding.** The gearbox has a covered part, so
   it's the *covered repair*, which every claim needs. The dealer found that the failure ruined the
   pump, so that's *resulting damage*. Those two jobs are *reimbursed*, and come to 7,200. The
   clutch and the routine service aren't.
4. **Shared labor is split by the jobs' hours.** The reimbursed jobs took 10 of the 15 hours that
   splitting the tractor served, so they take 800 of its 1,200.
5. **Tax and discount are spread over the invoice by price.** The reimbursed 8,000 takes 400 of the
   tax, so 8,400 is *eligible*. What's eligible, up to the cap and less any dealer's goodwill
   credit, is *payable*.
6. **That's shared among those who paid,** by what they paid, whoever owns the tractor now. Ann paid
   three quarters of the invoice, so her *share* is 6,300, and her insurer's is 2,100.
7. **Each payer's earlier goodwill comes off their own share.** Ann has had 1,500, so she's owed
   4,800.

Wherever a step lacks a fact, the answer names the evidence to ask for, and nobody is paid until the
whole claim is complete. A sure ground to decline comes first, then a referral, and then missing
evidence.

## The finer rules

NOTES.md has the smallest details, such as who gets a spare cent.

### The machine

**Serial numbers.** A range covers its prefix followed by a number from `first` to `last`. If it
gives `digits`, a whole number from 1 up, then exactly that many digits must follow the prefix,
leading zeros included. So prefix `M7-` with 4 digits covers M7-0042, but not M7-42 or M70-1234. A
program is refused as a mistake if a range's first number is above its last, if its last has more
digits than `digits`, or if it has no `digits` and its prefix ends in a digit, ignoring spaces,
hyphens and invisible marks. Building such a `SerialRange` in code panics.

This can't catch another model's serial that has the same characters but for its hyphens. With 4
digits, M70-123 still reads as M7-0123. A range with prefix `M` and no `digits` reads M7-12 as M712.

**The limits.** The hour limit itself is within the limit, and so is the day that ends the month
limit. The date of delivery is asked for only if there's a month limit. Both limits are checked only
at the claim's one failure.

### Hours

**What the readings allow.** A meter never runs backward, and gains at most 24 hours a day. Nothing
else is ruled out, so a claim can be referred even though its estimate is well inside the limit. A
reading on the day of the failure is the reading at the failure. If no meter could have shown some
two readings, at any dates, they *conflict*, and the claim is referred.

This can't catch a wrong reading that conflicts with no other.

**A replaced meter.** A claim may list `meter_changes`, in any order. The machine's hours at a
reading are that reading, plus `old_hours` less `new_hours` for every change with an earlier date.
Each change also counts as a reading of `old_hours` on its date. The range and the estimate are the
machine's hours, but a conflict names its two readings as they were entered. A reading or another
change on a change's date is refused as a mistake.

This can't catch a meter that stopped before it was replaced, since the hours that it missed are in
no reading. Nor can it catch a change that was left out, or a wrong `old_hours` or `new_hours`,
unless the readings then conflict.

### Referrals and reviews

Change the readings in examples/claim.json to 2,800 on 2025-08-01 and 3,010 on 2025-10-02. Now the
machine may have been on either side of the limit. Nothing is owed, but since no evidence is
missing, the statement has all the working of an approved claim:

    Hours at failure: about 2962.6 (from 2800.0 to 3010.0)
    Hour limit: 3000.0

    REFERRED FOR REVIEW
    The readings don't show whether the machine was within the hour limit.

    If it was within the limit:
    ...
    Payer               Paid     Share  Goodwill  At stake
    Ann Okafor      7,875.00  6,300.00  1,500.00  4,800.00
    Prairie Mutual  2,625.00  2,100.00      0.00  2,100.00

If the readings agreed and were all from before the failure, it would add `A reading from 2025-09-18
or later may settle it.` Here it takes a reviewer, who finds from the farm's fuel log that the
machine had run 2,960 hours. Add that to the claim, and run it again:

    "review": { "reviewer": "Desk 4", "reason": "fuel log", "hours": 2960 }

The amounts that were at stake are now owed:

    Hours at failure: about 2962.6 (from 2800.0 to 3010.0)
    Hour limit: 3000.0
    Reviewed by Desk 4: fuel log
    Hours found: 2960.0

    APPROVED
    ...
    Payer               Paid     Share  Goodwill      Owed
    Ann Okafor      7,875.00  6,300.00  1,500.00  4,800.00
    Prairie Mutual  2,625.00  2,100.00      0.00  2,100.00

A review is used only if the claim would be referred without it, and otherwise the statement says
that it wasn't used. It decides only the hours, so missing evidence is still asked for. It has one
or both of these:

- `set_aside` lists readings to ignore, as they were entered. Every copy of each is left out, and
  the range, the estimate and any conflict go by the readings left. Without `hours`, those readings
  decide, so the claim may stay referred.
- `hours` is the machine's hours at the failure, earlier meters included. It decides if the readings
  left agree and it's in their range, ends included. Otherwise the claim stays referred, and says
  `The readings don't allow the hours found.`

A review is refused as a mistake, used or not, if its reviewer or reason is blank, if it has neither
of those, if it sets aside a reading that isn't in `readings`, or if it leaves no reading or change.

This can't catch a reviewer who sets aside a true reading, or finds wrong hours that the readings
allow. It doesn't check who entered the review. A meter change can't be set aside, so a typo in one
has to be corrected in the claim.

### Jobs

**Which jobs are reimbursed.** A job with a covered part is a covered repair, unless the dealer
found that the failure didn't cause it. A job with no covered part is resulting damage if the dealer
found that the failure caused it, and is otherwise unpaid. Resulting damage may be on a later
invoice, but is paid only if the claim has a covered repair. A reimbursed job's labor and listed
parts are paid, supplies included. A part that's on no list is never paid, but takes nothing off its
job's labor.

This can't catch labor in a reimbursed job that went on an unlisted part, such as a clutch.

**When the dealer's finding is needed.** The answer asks for a finding on these jobs, and no others:

- A job with a part on the damage list needs one.
- So does a job with no parts, such as towing.
- So does a job with supplies and no covered or routine part, since "Fit gearbox" with a gasket
  looks the same as an oil change. If the failure didn't cause it, it's routine service. It's no
  covered repair either way, so a claim that has nothing else is declined.
- So does a job with a covered part, if an invoice with an earlier date already has a covered
  repair, since it may be for a second failure. The order of entry doesn't matter. With the finding,
  the job is treated like any other.

A finding is taken on trust. This can't catch fitting whose only parts are unlisted, such as a bolt,
or that shares its job with a routine part. Such a job is unpaid with nothing asked, unless it's
entered with the dealer's finding. Nor can it catch a second failure that's on the same invoice or
the same date as the first, or one whose first repair was left out of the claim.

**When a job has to be split.** The answer asks for the dealer's split of a job that would be
reimbursed but has a routine part. It also asks for one if the dealer found that the failure didn't
cause a job that has both a covered part and a damage part.

**A repair that's billed without its parts.** A job with no parts may be the covered repair, billed
as a lump sum, or a tow whose repair is on an invoice that's still to come. So a claim that has such
a job isn't declined for no covered repair, unless the dealer found that the failure didn't cause
that job. If nothing else could be the repair, the answer asks this of each such job:

    - the parts used in "Tow" on invoice 7731, or the invoice for the covered repair

If the dealer says that the job used no parts and there was no covered repair, enter a part like
NONE at 0.00 in that job. Then the claim is declined.

This can't catch a lump sum that lists some other part, even a gasket, or whose covered part is
mistyped. That claim is still declined. Nor does it look into a lump sum beside a covered repair,
which is paid in full if the dealer found that the failure caused it.

### Money

**Payments.** Each payment needs proof, unless its invoice has nothing eligible. Those who paid one
invoice share its reimbursement by what they paid. An unpaid balance takes a share too, which nobody
gets.

This can't tell what each payer meant to pay for, or whether a proof is real. Any text that isn't
blank counts as one.

**Goodwill and the cap.** Goodwill above a payer's share isn't asked back, and goodwill to someone
who isn't a payer holds the claim up. Earlier goodwill also counts toward the cap. The *room* left
is the cap, less all dealer goodwill credits and all goodwill given directly, and never below zero.
If the amounts owed don't fit in it, exactly the room is shared out in proportion to them. The
shares stay as they are, and the statement ends with the total that was cut, which is
`settlement.cut` in the library:

    Cut by 1,000.00, as earlier goodwill counts toward the cap.

This can't tell that the maker meant some goodwill for routine service or downtime. It's all
deducted.

**A credit above its invoice's eligible amount.** The part of a dealer's goodwill credit that's
above its own invoice's eligible amount is the *excess*. Only the rest comes off what's payable, and
shows as "Goodwill credited by the dealer". The excess counts as goodwill given directly to that
invoice's payers, shows in their Goodwill column, and counts toward the cap once. It's shared among
the payments by their amounts, and if they're all 0.00, the first takes it all.

If an invoice with an excess lists no payment, and another invoice lists one, the answer asks who
had the credit, unless it already asks who paid. Answer by entering a payment, which may be 0.00.

This can't catch a credit that was meant for someone other than its invoice's payers, or for work on
another invoice. It goes by the payments as entered, and those need no proof on an invoice with
nothing eligible.

**Whole dollars.** If a program has `"whole_dollars": true`, the last step rounds what each payer is
owed up to the next whole dollar, once for all of their payments. The maker bears the extra cents,
so the invoices' lines, the eligible amounts and the columns Paid, Share and Goodwill stay as they
are. A referral's amounts at stake are rounded in the same way. In the library, each `owed` is the
rounded amount, and `settlement.rounded_up` is the total added. If that's above zero, the statement
ends with it:

    Rounded up by 1.10 in all.

An amount keeps its cents in two cases, and the statement doesn't say which. So read the amount from
the statement before promising a round figure.

- The whole dollar is more than the payer has proof of paying, on any invoice, less their goodwill.
  Someone who paid 4,000.30, all of it for a covered repair, is owed 4,000.30.
- The extra cents don't fit in the room under the cap. Payers are rounded in the order listed, each
  if their cents fit in what's left. So nothing is rounded after a cut.

### Spelling

**Numbers, dealers and proofs.** Serial, part and invoice numbers, dealers' names and proofs match
whatever their case, spaces, hyphens and invisible marks, in any alphabet. Wherever case is ignored,
i, I, ı and İ count as one letter, so `dişli-44` is part `DİŞLİ-44`. Accents still count, and so
does any punctuation but a hyphen.

This can't tell apart two words that differ only in those four letters, such as `kır` and `kir`. Nor
can it catch a letter that's typed without its accent, as in `disli-44`.

**Payers' names.** Goodwill to one name doesn't come off the share of another. So names in payments
and goodwill are refused as two spellings of one payer if they differ only in case, spaces, hyphens,
invisible marks, punctuation or accents, as `José O'Brien` and `JOSE O’BRIEN` do. Enter the payer
one way throughout. If they really are two payers, add something that tells them apart.

Any other difference makes two payers, so this can't catch `Ann B. Okafor` beside `Ann Okafor`,
`Müller` beside `Mueller`, `&` beside `and`, a typo, or a name in another alphabet.

### Mistakes in the entries

**Contradictions.** A file with a mistake gets no outcome, and the message names the first mistake
found. Besides those above, the command refuses an unknown field, a part on two lists, and a failure
before the delivery. It also refuses an invoice that doesn't add up, is overpaid, is dated before
the failure, has two jobs of one name, or has shared labor for an unknown job.

This can't catch a wrong entry that contradicts no other.

**Double entries.** Two invoices with matching numbers are refused if their dealers match, or if
they have the same date and the same total. Zeros at the start of an invoice's number don't count.
Two payments on one invoice are refused if they have the same payer and amount, and matching proofs.
Payments without proof aren't compared, and one proof may serve two invoices.

This can't catch an invoice under another number, even INV-007731 beside INV-7731, or under another
form of its dealer's name with a different date or total. Nor can it catch a payment whose proof is
worded another way, as in "check 1042" and "check #1042".

**Digits after the point.** In either file, the command refuses money or hours written with three or
more digits after the point, even if they're zeros, in quotes or not. So `1.500` is never taken as
1.50, and `2310.00` is still 2,310 hours. Text, such as invoice number "7.731", isn't affected. The
message names the field:

    repairs: in the claim: "goodwill[0].amount": has three or more digits after the point. Write thousands without one

This can't catch a number whose zeros were dropped before it reached the file, as when a spreadsheet
turns 1.500 into 1.5. A caller of the library that reads JSON itself gets the check only by calling
`check_points` in src/points.stet.

## Limits

The maker can overpay in these ways:

- The library keeps no records, so catching one invoice in two claims is the caller's job. Enter an
  earlier reimbursement as goodwill.
- A meter that shows the same hours for years is taken to be working, and a repair may be invoiced
  any time after the failure.
- If one payer has had more goodwill than their share, the others are still paid. Within the cap,
  the maker can then spend more than the repair cost.

A payer can lose out in these ways:

- Goodwill that's entered twice comes off twice. So does a dealer's credit that's also entered under
  `goodwill`.
- A mistyped reading can decline a claim, or approve one, and then a review isn't used. Readings
  aren't checked against the date of delivery. Staff have to notice, and correct the entry.
- A covered part that's typed as `GB.4410`, with a suffix or in full-width letters is unlisted, and
  the statement that declines the claim doesn't show it. Full-width letters in a serial number
  decline it too.
- A coupon for routine service alone, entered as `discount`, also lowers the eligible amount.
- An unpaid balance takes its share of the cap, so part of the cap can go unused.

Staff and callers may also meet these:

- Two real installments with the same amount and proof, such as "bank statement", are refused as a
  repeat. So are one dealer's invoices 773-11 and 7731-1.
- A payment of 0.00 needs proof like any other, if its invoice has anything eligible.
- A name that differs only by an invisible mark or a no-break space is refused as a second spelling,
  and the two names in the message look the same. An invisible mark alone also passes for a proof, a
  reviewer or a reason.
- An answer names an invoice by its number alone. If two dealers use one number, "proof that Ann
  paid toward invoice 7731" doesn't say which is meant.
- Shared labor is labeled only "covered" or "not covered", even if it served only resulting damage
  or only routine service. No amount depends on this.
- If the statement can't be written, as on a full disk, the command exits with 101.
- Another project can't import the library with `stet add`. Its callers have to be in src/.

## What's proved, and what's tested

These are proved of `assess`, for every claim that gets an answer, going by what was entered. That
function lists its claims by subject, and src/promises/ spells them out. src/rules.stet states the
rules for jobs, invoices and months apart from the code.

Nothing is proved about whether the entries are true. In particular, any text that isn't blank
counts as proof of a payment, and names that differ by more than case, spaces, punctuation and
accents count as two payers. **So someone who's entered under two such names can recover more than
they paid,** as goodwill to one name doesn't come off the other's share.

Below, *the readings* are in the machine's hours. They include each meter change, and leave out what
a review set aside if it was used.

### The outcome

- A claim is approved only if its serial number is in the program, it's within any month limit, it
  has a covered repair, and no evidence is missing. So each payment has proof, unless its invoice
  has nothing eligible.
- If covered repairs are on invoices of different dates, it's approved only if the later ones have
  the dealer's finding.
- The machine's hours at each reading and change are what the meter showed, plus `old_hours` less
  `new_hours` for every earlier change.
- A claim is approved only if all the hours that the readings allow are within the limit, and is
  declined for its hours only if they're all over it. It's referred only if they lie on both sides,
  or the readings conflict. The exception is a review that gives hours, below.
- Once the failure has a date, the readings conflict just when there are two that no meter could
  have shown. Then two such readings are named as they were entered, and the claim is referred,
  unless there's another ground to decline it.
- Whatever the outcome, the range of hours is just what the readings allow, and the estimate is in
  it.
- A declined claim has a ground. A claim is declined for its serial number, its age, its hours or
  the lack of a covered repair just when that ground applies.
- A claim is declined for the lack of a covered repair only if each invoice is itemized, and each
  job either lists parts of which none is covered, or has the dealer's finding that the failure
  didn't cause it. So a job with no parts that could be the repair always prevents it.
- Evidence is asked for just when some is missing, unless the claim is declined. So a complete claim
  that's within the limits, with readings that agree and a covered repair, is approved.

### Referred claims

- A referral has amounts at stake just when no evidence is missing. It suggests a later reading just
  when the readings agree and are all from before the failure.
- A review is used just when the claim is referred without it.
- If a review that gives hours is used, they decide just when the readings agree and allow them.
  Otherwise the claim stays referred, and the answer says that they aren't allowed.
- Even with a review, a claim is approved only if the readings agree and allow some hours within the
  limit, and is declined for its hours only if they agree and allow some over it.
- A claim that's approved with a review has exactly the amounts that were at stake, or owed, without
  it. No reading, meter change or review alters an amount.

### What's eligible

- The lines given for each invoice add up to its parts and labor, shared labor included.
- The reimbursed jobs are the covered repairs, and those that the dealer found the failure caused.
  The reimbursed lines come to exactly their labor and listed parts, plus their side of shared labor
  by hours, to the nearest cent. That's all of such a job's labor, even if some of it went on an
  unlisted part.
- In an approved claim, a job goes unpaid only if the dealer found that the failure didn't cause it,
  it has a routine part, or it has parts and all of them are unlisted.
- What isn't reimbursed is at least all that was charged for routine jobs: their parts, supplies and
  labor, and their side of shared labor rounded down to a cent. A routine job has a routine part, or
  has supplies with no covered part and no finding that the failure caused it.
- Adding an unlisted part to a job that the dealer found the failure caused doesn't change whether
  it's covered, resulting damage or needs a split.
- An invoice's eligible amount is its reimbursed lines, with their part of its tax and discount, to
  the nearest cent. A goodwill credit doesn't lower it.

### What's owed

- The payable amount is exactly what's eligible, up to the cap, less the dealers' goodwill credits
  without their excess, and never below zero. If the invoices are paid in full, the payers' shares
  add up to it exactly.
- All of a credit's excess goes to its own invoice's payments, each within a cent of its proportion,
  or to the first if they're all 0.00. It goes to nobody only if the claim has no payment at all.
- The payable amount is shared among the invoices, by their eligible amounts less their credits.
  Each invoice's part is then shared among its payments and any unpaid balance, by their amounts.
  Each step is in proportion, to within a cent.
- While what's eligible is within the cap, credits on other invoices take nothing from a payer's
  share, apart from a spare cent for each payment.
- Before rounding to whole dollars, each payer is owed their share less their goodwill, or nothing
  if the goodwill is more. If those amounts don't fit in the room under the cap, they're cut to
  exactly that room, each in proportion to within a cent. The cut that's shown is what came off.
- Before rounding to whole dollars, all that's owed is at most the payable amount. It falls short by
  no more than the goodwill given directly, the credits' excess and the unpaid balances.
- If anything is owed, it and all earlier goodwill of both kinds are within the cap, even in whole
  dollars.
- Even in whole dollars, nobody is owed more than they have proof of paying, less their goodwill. So
  someone who paid nothing gets nothing. Nobody's share is more than they have proof of paying
  toward invoices with something eligible.
- A claim gets no answer if two names in its payments and goodwill are spellings of one payer. So
  those limits hold for all that's entered under any spelling of a name. Which names are spellings
  of one payer is only tested.
- Everyone who paid is listed once, with just the payments that were entered for them. Their
  goodwill is what was entered for them and their part of any excess. Nobody is owed a negative
  amount.

### Rounding to whole dollars

- A claim has the same one of the four outcomes with `whole_dollars` as without it, and without it
  nothing is rounded.
- Each amount that's owed or at stake is the same as without it, or else the next whole dollar. So
  it's never lower, and gains less than a dollar. The total given is just what was added, and
  nothing else in the settlement changes.
- An amount that's owed keeps its cents only if the next dollar would be more than its payer has
  proof of paying, less their goodwill, or wouldn't fit under the cap beside all else that's owed.

### Where the proofs stop

The proofs rely on these, which are only tested:

- the checks on entries, double entries and the dates of meter changes included, and on the parts
  lists. It's proved that nothing else refuses a claim.
- the checks on a program's serial ranges, and matching a serial number to one
- ignoring case, spaces, hyphens and invisible marks in numbers and names, and taking i, I, ı and İ
  for one letter
- ignoring punctuation and accents too in payers' names. No other difference is ignored.

These are only tested too:

- which pieces of evidence are named and in what order, with or without a review or rounding
- which mistake or which two conflicting readings are named when there are several, and the last day
  that's given with a decline for age
- each single line's category and wording, as the proofs are about an invoice's sums. That includes
  that no other line changes when an unlisted part is added.
- that an excess changes nobody's share when the work is over the cap, as a comparison of a claim
  with it and without it
- who gets a spare cent, who is rounded when the cap has room for only some, and where the estimate
  falls among the hours allowed
- reading the files, the check on a point for thousands, the statement and the command
- that nothing panics. Overflow, and that no more is shared out than the parts allow, are checked as
  the program runs.

Generated claims are compared with a plain model, for the evidence that their invoices need and for
each amount to the cent, with and without rounding. Their invoices fall on up to three dates, and
may have any credit and no payment. Their jobs have up to four parts and may need a finding, a split
or hours, and their shared labor may serve only some jobs. Generated readings, meter changes and
reviews are compared with another model, for the range and the verdict on hours. A script runs a
claim with 2,000 invoices and 100,000 readings, and one with 100,000 meter changes and a review that
sets as many readings aside. It also runs one with 20,000 jobs that have no parts, and 100,000
payers' names.
