# Repairs Paid Before Coverage

When a tractor maker extends coverage to repairs that owners have already paid for, this library
works out what it owes. It estimates the machine's hours at the failure, picks the covered work and
resulting damage out of mixed invoices, apportions shared labor, and deducts earlier goodwill.

A claim is for one failure of one machine, and has one of four outcomes:

| Outcome | It comes with |
|-|-|
| approved | what's owed to each payer, and how each charge was counted |
| needs evidence | the evidence to ask for |
| referred | the range of hours or the conflicting readings that need review, and any evidence to ask for |
| declined | each ground: serial number, age, hours, or no covered repair |

When the dealer found that the failure caused a job with no covered part:

- With no routine part, the job is resulting damage. Its labor, supplies and damage parts are paid,
  and it counts as reimbursed work for shared labor. Its unlisted parts are never paid.
- With a routine part, the answer asks for the dealer's split of that job.

Earlier goodwill counts toward the cap. The room left is the cap, less all dealer goodwill credits
and all goodwill given directly, and never below zero. If the amounts owed don't fit in it, exactly
the room is shared out in proportion to them. The shares stay as they are, and the statement ends
with the total that was cut, which is `settlement.cut` in the library:

    Cut by 1,000.00, as earlier goodwill counts toward the cap.

NOTES.md has the finer rules, and what the library leaves to its caller.

## The command

    stet build
    tmp/main examples/program.json examples/claim.json

That prints [examples/statement.txt](examples/statement.txt), which ends:

    Payer               Paid     Share  Goodwill      Owed
    Ann Okafor      7,875.00  6,300.00  1,500.00  4,800.00
    Prairie Mutual  2,625.00  2,100.00      0.00  2,100.00

It exits with 0 for any outcome, 1 for a mistake in a file, and 2 for a file that can't be read or a
wrong command line. The files are JSON, with these fields. Those marked ? may be left out.

| Record | Fields |
|-|-|
| program | `name`, `serials` (each `prefix`?, `first`, `last`), `hour_limit`, `month_limit`?, `cap`?, `parts` |
| parts | the lists `covered`, `resulting_damage`?, `supplies`? and `routine`? |
| claim | `serial`?, `delivered_on`?, `failed_on`?, `readings`? (each `date`, `hours`), `invoices`?, `goodwill`? (each `payer`, `amount`) |
| invoice | `dealer`, `number`, `date`, `jobs`?, `shared_labor`?, `tax`?, `discount`?, `goodwill_credit`?, `total`, `payments`? |
| job | `name`, `parts`? (each `number`, `amount`), `labor`?, `hours`?, `caused_by_failure`? |
| shared labor | `name`, `amount`, `jobs`? (the names of those that it served, or all if left out) |
| payment | `payer`, `amount`, `proof`? |

Money has up to two decimal places, and meter readings one. Enter a part net of any core credit,
and an invoice net of any tax that was reclaimed. `goodwill_credit` is goodwill that the dealer took
off the invoice, and `goodwill` is what a payer got directly. If an insurer paid the owner back,
enter both as payers, each for what they bore.

## The library

Call `assess` in src/repairs.stet. It reads no files and no clock, and fails only if the entries
contradict each other. The records above are ordinary types, so you can also build them in code.
This program goes in src/:

```stet
import json
import ./filing { Claim }
import ./program { Program }
import ./repairs { assess }

const program_json: Str = embed "../examples/program.json"
const claim_json: Str = embed "../examples/claim.json"

fn main() {
  terms = json.decode_strict<Program>(program_json)
  filed = json.decode_strict<Claim>(claim_json)
  match assess(terms, filed).outcome {
    :approved(settlement) => for each in settlement.reimbursements {
      Console.print("pay {each.payer} {each.owed}")
    }
    :needs_evidence(needed) => for evidence in needed { Console.print("ask for {evidence}") }
    :referred(_) => Console.print("send it for review")
    :declined(grounds) => Console.print("decline it: {grounds}")
  }
}
```

## What's proved, and what's tested

These are proved for every claim that gets an answer, going by what was entered:

- Nobody is owed more than they paid less the goodwill that they've had, so someone who paid nothing
  gets nothing. No payer is listed twice, or owed a negative amount. Payers are told apart by name,
  and noticing two spellings of one is only tested.
- If anything is owed, then all that's owed, plus all earlier goodwill of both kinds, is within the
  program's cap. All that's owed is also within what was found eligible.
- A claim is approved only if all the hours that the readings allow are within the limit, and is
  declined for its hours only if they're all over it. It's referred only if they lie on both sides,
  or the readings were found to conflict. Finding conflicts is only tested.
- The estimate is among the hours that the readings allow.
- An invoice's separated lines add up to its parts and labor, shared labor included. Those that
  aren't reimbursed come to at least the price of its routine and unlisted parts.
- Its reimbursed lines come to at least the labor and listed parts of the jobs that the dealer found
  the failure caused. Adding an unlisted part to such a job doesn't change whether it's covered,
  resulting damage or needs a split. That every other line then stays the same is only tested.
- If the invoices are paid in full, the payers' shares add up to the payable amount exactly.
- Each payer is owed their share less their goodwill, or else nothing, unless those amounts don't
  fit in the room under the cap. Then nobody's goes up, they come to exactly the room, and the cut
  is the difference.

The rest is only tested: which list a part is on and which other jobs count, the proportions for
shared labor and tax, the payable amount, each payer's part of it and of a cut, serial ranges, the
month limit, which evidence is asked for, the checks on entries, and the command. Generated claims
are compared with a plain model, and a script runs one with 2,000 invoices and 100,000 readings.
That nothing panics is tested too, and not proved.
