import ./rules/bill { Charge, Coverage, Origin, Reading }
import ./rules/helpers { meters_of }
import ./rules/ledger { Ledger }

test "used and idle hours that take the same route are worked out apart" {
  draws: List<Reading> = [Reading { user: :platform(:kubernetes), units: 6 }]
  charge = Charge {
    origin: Origin { day: 0, item: "Plan", service: :compute_plan },
    cents: 1000,
    owner: :platform(:kubernetes),
    coverage: Coverage { yearly_price: 365_000, capacity: 10, draws },
  }

  var original = Bill { charges: [charge], meters: Map() }
  original.meters[0] = meters_of([(:kubernetes, :team(:search), 3)])
  entries = Ledger(original).entries
  expect entries[0].shares.map(it => "{route_label(it)}: {working(it, entries, original)}") == [
    "Kubernetes: $6.00 × 3 of the teams’ 3 core-hours",
    "Kubernetes (idle hours): $4.00 × 3 of the teams’ 3 core-hours",
  ]
}
