import ./company { Owner, Team }
import ./helpers { meters_of }
import ./model { final_moves, place }

type FewUnits = Int where 0 <= it <= 5

// Kubernetes lets out 1/2 at once, and 1/4 comes back to it. So it lets out 1/2 ÷ 3/4 in all.
test "two platforms that serve each other" {
  exchange = Exchange(meters_of([
    (:kubernetes, :team(:search), 1), (:kubernetes, :platform(:monitoring), 1),
    (:monitoring, :team(:media), 8), (:monitoring, :platform(:kubernetes), 8),
  ]))
  expect exchange.exit_weights(:kubernetes) == [666_666_667, 0, 333_333_333, 0, 0]
  expect exchange.exit_weights(:monitoring) == [333_333_333, 0, 666_666_667, 0, 0]
}

test "a circle that no team uses keeps its costs inside it" {
  exchange = Exchange(meters_of([
    (:kubernetes, :platform(:data_lake), 3), (:data_lake, :platform(:kubernetes), 4),
    (:monitoring, :team(:media), 8),
  ]))
  expect exchange.exit_weights(:kubernetes)[..2].sum() == parts_in_whole
}

fn reaches_team(meters: Meters, first: Platform) -> Bool {
  var reached: List<Platform> = [first], at = 0
  while at < reached.size {
    for reading in (meters.get(reached[at]) else []).filter(it => it.units > 0) {
      :platform(user) = reading.user else return true
      if not reached.has(user) { reached.push(user) }
    }

    at += 1
  }

  false
}

fn expect_same_as_model(
  to_teams: [(Platform, FewUnits)],
  between: [(Platform, Platform, Size)],
  first: Platform,
) {
  // Each platform has a team of its own, so what that team gets is what left by the platform.
  var rows = List<(Platform, Owner, Size)>()
  for (platform, units) in to_teams { rows.push((platform, :team(Team.all[Int(platform)]), units)) }
  for (platform, user, units) in between { rows.push((platform, :platform(user), units)) }
  meters = meters_of(rows)
  exchange = Exchange(meters)
  weights = exchange.exit_weights(first)
  expected = final_moves(meters)[Int(first)]

  expect (weights.sum() - parts_in_whole).abs() <= 3
  for (last, _) in to_teams.filter(it => it.1 > 0) {
    expect (F64(weights[Int(last)]) / 1e9 - expected[place(:team(Team.all[Int(last)]))]).abs()
      < 1e-7
  }
}

test "agrees with passing costs round and round" (
  to_teams: List<(Platform, FewUnits)>,
  between: List<(Platform, Platform, FewUnits)>,
  first: Platform,
) {
  expect_same_as_model(to_teams, between.map(it => (it.0, it.1, Size(it.2))), first)
}

test "a circle that takes over 200,000 rounds to empty" {
  expect_same_as_model(
    [(:legacy_vpn, 1)],
    [
      (:kubernetes, :data_lake, 1),
      (:data_lake, :data_lake, 2), (:data_lake, :kubernetes, 3), (:data_lake, :monitoring, 1),
      (:monitoring, :kubernetes, 3), (:monitoring, :build_farm, 1),
      (:build_farm, :data_lake, 8), (:build_farm, :kubernetes, 17), (:build_farm, :legacy_vpn, 1),
      (:legacy_vpn, :monitoring, 5), (:legacy_vpn, :build_farm, 5),
    ],
    :build_farm,
  )
}

type Shift = Int where 0 <= it <= 48

test "the weights pass their check, however lopsided the readings" (
  rows: List<(Platform, Platform?, Shift)>,
) {
  meters = meters_of(rows.map(((platform, user, shift)) => {
    (platform, if user is some(it) { Owner.platform(it) } else { :team(:search) }, Size(1 << shift))
  }))

  exits = solve_exits(meters)
  expect is_balanced(exits, meters)

  // Nothing is left at a platform whose costs could still get to a team through other platforms.
  for last, readings in meters {
    if reaches_team(meters, last) and readings.all(it => it.user is :platform(_)) {
      expect exits.all(weights => weights[Int(last)] == 0)
    }
  }
}

// Here the run-time check would pass any division between the two teams.
test "a circle that barely leaks is still shared evenly" {
  exchange = Exchange(meters_of([
    (:kubernetes, :team(:search), 1),
    (:kubernetes, :platform(:monitoring), 1_000_000_000_000),
    (:monitoring, :team(:media), 1),
    (:monitoring, :platform(:kubernetes), 1_000_000_000_000),
  ]))
  expect exchange.exit_weights(:kubernetes) == [500_000_000, 0, 500_000_000, 0, 0]
}

test "agrees with passing costs round and round, however little leaks to the teams" (
  to_teams: List<(Platform, FewUnits)>,
  between: List<(Platform, Platform, Shift)>,
  first: Platform,
) {
  expect_same_as_model(to_teams, between.map(it => (it.0, it.1, Size(1 << it.2))), first)
}
