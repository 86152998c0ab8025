import ./helpers { prepaid }

// Divides a $10 plan of 10 hours, which Media bought.
fn portions_for(search: Size, kubernetes: Size) -> List<Portion> {
  prepaid(0, :team(:media), 10_00, [(:team(:search), search), (:platform(:kubernetes), kubernetes)])
    .portions()
}

test "a plan's users pay for what they drew, and its buyer for the rest" {
  expect portions_for(5, 2) == [
    Portion { owner: :team(:search), cents: 500 },
    Portion { owner: :platform(:kubernetes), cents: 200 },
    Portion { owner: :team(:media), cents: 300, is_unused: true },
  ]
}

test "a plan can be wholly unused, and one that's overdrawn costs no more" {
  expect portions_for(0, 0).map(it => it.cents) == [0, 0, 1000]
  expect portions_for(30, 10).map(it => it.cents) == [750, 250, 0]
}

test "a plan's days differ by a cent at most" {
  days = daily_installments(100_000)
  expect days.min() == 273 and days.max() == 274
}
