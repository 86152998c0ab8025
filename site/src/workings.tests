import ./rules/helpers { kubernetes_plan, meters_of }
import ./rules/ledger { Ledger }

test "used and idle hours that take the same route are worked out apart" {
  var original = Bill { charges: [kubernetes_plan], meters: Map() }
  original.meters[0] = meters_of([(:kubernetes, :team(:search), 3)])
  entries = Ledger(original).entries
  expect entries[0].shares.map(it => "{route_label(it)}: {working(it, entries, original)}") == [
    "Kubernetes: $6.00 × 3 of the teams’ 3 core-hours",
    "Kubernetes (idle hours): $4.00 × 3 of the teams’ 3 core-hours",
  ]
}
