fn plan(search: Size, kubernetes: Size) -> Charge {
  draws: List<Reading> = [
    Reading { user: :team(:search), units: search },
    Reading { user: :platform(:kubernetes), units: kubernetes },
  ]
  Charge {
    origin: Origin { day: 0, item: "Plan", service: :gpu_plan },
    cents: 1000,
    owner: :team(:media),
    coverage: Coverage { yearly_price: 365_000, capacity: 10, draws },
  }
}

test "a plan's users pay for what they drew, and its buyer for the rest" {
  expect plan(5, 2).portions() == [
    Portion { owner: :team(:search), cents: 500 },
    Portion { owner: :platform(:kubernetes), cents: 200 },
    Portion { owner: :team(:media), cents: 300, is_unused: true },
  ]
}

test "a plan can be wholly unused, and one that's overdrawn costs no more" {
  expect plan(0, 0).portions().map(it => it.cents) == [0, 0, 1000]
  expect plan(30, 10).portions().map(it => it.cents) == [750, 250, 0]
}

test "a plan's days differ by a cent at most" {
  days = daily_installments(100_000)
  expect days.min() == 273 and days.max() == 274
}
