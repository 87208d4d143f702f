// Exact money, in whatever one currency the program and the invoices use.

pub type Money = Decimal(2)
pub type Amount = Money where it >= 0
