// Rounds what's owed up to whole dollars, as the last step of a settlement.
import ./money { Amount, Money }
import ./settlement { Bill, Goodwill, Settlement, room_under }

// An amount keeps its cents if rounding it would take its payer past their outlay, or the maker
// past its cap. Those listed first have the first call on the room under the cap.
pub fn round_up(exact: Settlement, goodwill: [Goodwill], cap: Amount?) -> Settlement {
  outlays = shown_outlays(exact.bills)
  owed = exact.reimbursements.sum(each => each.owed)
  spare = cap.map(most => room_under(most, exact.bills, goodwill) - owed)

  var reimbursements = copy exact.reimbursements, rounded_up = Money(0)
  for i, each in exact.reimbursements {
    extra = to_next_dollar(each.owed)
    if each.owed + extra > (outlays.get(each.payer) else 0) - each.goodwill { continue }
    if spare is some(room) and rounded_up + extra > room { continue }

    reimbursements[i].owed += extra
    rounded_up += extra
  }

  Settlement { ..exact, reimbursements, rounded_up }
}

fn to_next_dollar(amount: Money) -> Money { Money.units((-amount.units).floor_mod(100)) }

// What each payer has proof of paying.
fn shown_outlays(bills: [Bill]) -> Map<Text, Money> {
  var outlays = Map<Text, Money>()
  for bill in bills {
    for payment in bill.payments {
      if payment.proof is not none { outlays.get_or_insert(payment.payer, 0) += payment.amount }
    }
  }

  outlays
}
