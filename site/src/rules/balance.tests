import ./helpers { meters_of }

// Kubernetes has these weights, in billionths, and every other platform keeps its own cost.
fn accepts(by_kubernetes: Size, by_vpn: Size) -> Bool {
  var exits = List.filled(5, List.filled(5, Size(0)))
  for at in 1..5 { exits[at][at] = parts_in_whole }
  exits[0] = [by_kubernetes, 0, 0, 0, by_vpn]
  is_balanced(exits, meters_of([
    (:kubernetes, :team(:search), 30_000),
    (:kubernetes, :platform(:legacy_vpn), 10_000),
  ]))
}

test "weights may be rounded, but no further off" {
  expect accepts(750_000_000, 250_000_000) and accepts(750_000_002, 249_999_998)
  expect not accepts(750_000_003, 249_999_997) and not accepts(750_000_002, 250_000_002)
}

test "an unmetered platform's part can't be spread over the teams, nor theirs left with it" {
  expect not accepts(1_000_000_000, 0) and not accepts(0, 1_000_000_000)
}
