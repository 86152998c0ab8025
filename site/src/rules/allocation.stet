// Divides one charge among those who pay for it.
import ./bill { Charge, Meters, Origin, Portion, total_usage, usage }
import ./company { Platform, Team }
import ./exchange { Exchange }
import ./money { split }
import ./share { Route, Share }

// A team inherits a cost only from a platform that it was measured using, and never a cost that was
// billed to a platform with no recorded usage.
pub spec fn is_measured(route: Route, meters: Meters) -> Bool {
  :shared(first, last, some(team)) = route else return true
  at_first = meters.get(first) else return false
  at_last = meters.get(last) else return false
  at_first.any(it => it.units > 0) and at_last.any(it => it.user == :team(team) and it.units > 0)
}

pub fn allocate(charge: Charge, exchange: Exchange) -> List<Share> {
  claim result.sum(share => share.cents) == charge.cents
  claim every share in result {
    share.origin == charge.origin and is_measured(share.route, exchange.meters)
  }

  var shares = List<Share>()
  for portion in charge.portions() { shares.append(deliver(charge.origin, portion, exchange)) }
  shares
}

fn deliver(origin: Origin, portion: Portion, exchange: Exchange) -> List<Share> {
  claim result.sum(share => share.cents) == portion.cents
  claim every share in result {
    share.origin == origin and is_measured(share.route, exchange.meters)
  }

  claim if portion.owner is some(:team(team)) { result.all(share => share.route == :direct(team)) }
  claim if portion.owner is none { result.all(share => share.route.team() is none) }

  if portion.cents == 0 { return [] }
  whole = Share { origin, route: :untagged, is_unused: portion.is_unused, cents: portion.cents }
  match portion.owner {
    none => [whole]
    some(:team(team)) => [Share { ..whole, route: :direct(team) }]
    some(:platform(first)) => pass_along(whole, first, exchange)
  }
}

// Divides a platform's cost by where it leaves the platforms, and then among the teams there.
fn pass_along(whole: Share, first: Platform, exchange: Exchange) -> List<Share> {
  claim result.sum(share => share.cents) == whole.cents
  claim every share in result {
    share.origin == whole.origin and is_measured(share.route, exchange.meters)
  }

  if total_usage(exchange.meters, first) == 0 {
    return [Share { ..whole, route: :shared(first, first, none) }]
  }

  var shares = List<Share>()
  for at, cents in split(whole.cents, exchange.exit_weights(first)) {
    if cents == 0 { continue }
    shares.append(hand_to_teams(Share { ..whole, cents }, first, Platform.all[at], exchange.meters))
  }

  shares
}

fn hand_to_teams(whole: Share, first: Platform, last: Platform, meters: Meters) -> List<Share> {
  proved require total_usage(meters, first) > 0
  claim result.sum(share => share.cents) == whole.cents
  claim every share in result {
    share.origin == whole.origin and is_measured(share.route, meters)
  }

  weights = Team.all.map(team => usage(meters, last, :team(team)))
  if weights.sum() == 0 {
    return [Share { ..whole, route: :shared(first, last, none) }]
  }

  var shares = List<Share>()
  for at, cents in split(whole.cents, weights) {
    if cents == 0 { continue }
    shares.push(Share { ..whole, route: :shared(first, last, Team.all[at]), cents })
  }

  shares
}
