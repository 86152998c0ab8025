import ./company { Owner }
import ./helpers { meters_of }

type FewUnits = Int where 0 <= it <= 5

// Kubernetes lets out 1/2 at once, and 1/4 comes back to it. So it lets out 1/2 ÷ 3/4 in all.
test "two platforms that serve each other" {
  exchange = Exchange(meters_of([
    (:kubernetes, :team(:search), 1), (:kubernetes, :platform(:monitoring), 1),
    (:monitoring, :team(:media), 8), (:monitoring, :platform(:kubernetes), 8),
  ]))
  expect exchange.exit_weights(:kubernetes) == [666_666_667, 0, 333_333_333, 0, 0]
  expect exchange.exit_weights(:monitoring) == [333_333_333, 0, 666_666_667, 0, 0]
}

test "a circle that no team uses keeps its costs inside it" {
  exchange = Exchange(meters_of([
    (:kubernetes, :platform(:data_lake), 3), (:data_lake, :platform(:kubernetes), 4),
    (:monitoring, :team(:media), 8),
  ]))
  expect exchange.exit_weights(:kubernetes)[..2].sum() == parts_in_whole
}

// The slow model: every platform passes on what it holds, again and again. Returns the fraction
// that each one has handed to teams.
fn pass_round_and_round(meters: Meters, first: Platform) -> List<F64> {
  var held = List.filled(5, 0.0), delivered = List.filled(5, 0.0)
  held[Int(first)] = 1.0
  for _ in 0..200_000 {
    var next = List.filled(5, 0.0)
    for platform, readings in meters {
      total = readings.sum(it => it.units)
      for reading in readings.filter(it => it.units > 0) {
        part = held[Int(platform)] * F64(reading.units) / F64(total)
        match reading.user {
          :team(_) => delivered[Int(platform)] += part
          :platform(user) => next[Int(user)] += part
        }
      }
    }

    held = next
    if Platform.all.all(it => held[Int(it)] < 1e-9 or not reaches_team(meters, it)) { break }
  }

  delivered
}

fn reaches_team(meters: Meters, first: Platform) -> Bool {
  var reached: List<Platform> = [first], at = 0
  while at < reached.size {
    for reading in (meters.get(reached[at]) else []).filter(it => it.units > 0) {
      :platform(user) = reading.user else return true
      if not reached.has(user) { reached.push(user) }
    }

    at += 1
  }

  false
}

test "agrees with passing costs round and round" (
  to_teams: List<(Platform, FewUnits)>,
  between: List<(Platform, Platform, FewUnits)>,
  first: Platform,
) {
  var rows = List<(Platform, Owner, Size)>()
  for (platform, units) in to_teams { rows.push((platform, :team(:search), units)) }
  for (platform, user, units) in between { rows.push((platform, :platform(user), units)) }
  meters = meters_of(rows)
  exchange = Exchange(meters)
  weights = exchange.exit_weights(first)
  expected = pass_round_and_round(meters, first)

  expect (weights.sum() - parts_in_whole).abs() <= 3
  for (last, _) in to_teams.filter(it => it.1 > 0) {
    expect (F64(weights[Int(last)]) / 1e9 - expected[Int(last)]).abs() < 1e-7
  }
}
