import ./samples { invoice_for, job, payment }

fn sample() -> Invoice {
  invoice_for(
    [job("GEARBOX", 4000, labor: 600), job("FILTER", 50)],
    [SharedLabor { name: "Travel", amount: 350 }],
  )
}

test "the lines have to add up to the total" {
  expect sample().total == 5000
  expect sample().mistake() is none
  expect Invoice { ..sample(), tax: 400, discount: 100, goodwill_credit: 300 }.mistake() is none
  expect Invoice { ..sample(), tax: 0.01 }.mistake() == :wrong_total(5000.01)
  expect Invoice { ..sample(), discount: 6000 }.mistake() == :wrong_total(-1000)
}

test "an invoice with only a total isn't a mistake" {
  expect Invoice { ..sample(), jobs: [], shared_labor: [] }.mistake() is none
}

test "payments may fall short of the total, but not exceed it" {
  expect Invoice { ..sample(), payments: [payment("Ann", 10)] }.mistake() is none
  expect Invoice { ..sample(), payments: [payment("Ann", 5000), payment("Bo", 0.01)] }.mistake()
    == :overpaid(5000.01)
}

test "a repeated payment is named, even if it also overpays the invoice" {
  expect Invoice { ..sample(), payments: sample().payments + sample().payments }.mistake()
    == :repeated_payment("Ann")
}

test "each name in shared labor is one job's" {
  expect invoice_for([job("OIL", 1), job("OIL", 2)]).mistake() == :repeated_job("OIL")
  travel = SharedLabor { name: "Travel", amount: 1, jobs: ["OIL", "PUMP"] }
  expect invoice_for([job("OIL", 1)], [travel]).mistake() == :unknown_job("PUMP")
}
