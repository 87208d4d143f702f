// Exact money, in whatever one currency the program and the invoices use.

pub type Money = Decimal(2)
pub type Amount = Money where it >= 0

// Shares an amount in proportion to the parts of a whole that's at least as large. Spare cents go
// to the shares that rounding took the most from.
pub fn share_out(amount: Amount, parts: [Amount]) -> List<Money> {
  require amount <= parts.sum()

  claim result.size == parts.size and result.sum() == amount
  claim every i in 0..parts.size { 0 <= result[i] <= parts[i] }

  // Each share is within a cent of its exact proportion.
  spec whole = parts.sum().units
  claim every i in 0..parts.size {
    whole == 0 or (result[i].units * whole - amount.units * parts[i].units).abs() < whole
  }

  if amount == 0 { return List.filled(parts.size, Money(0)) }
  amount.split_by_weights(parts.map(part => part.units)) else panic("some part is above zero")
}
