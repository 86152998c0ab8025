// Divides one charge among those who pay for it.
import ./bill { Charge, Meters, Origin, Portion, total_usage, usage }
import ./company { Platform, Team }
import ./exchange { Exchange }
import ./fairness {
  Passage, cents_in, cents_inherited, follows_exits, follows_plan, follows_readings, follows_usage,
  is_billed_to, is_in, may_be_billed, reaches, roundings, spares_no_user, units_used,
  units_used_by_teams,
}
import ./money { split }
import ./share { Route, Share }

part proofs/allocation

// A team inherits a cost only from a platform that it was measured using, and never a cost that was
// billed to a platform with no recorded usage.
pub spec fn is_measured(route: Route, meters: Meters) -> Bool {
  :shared(first, last, some(team)) = route else return true
  at_first = meters.get(first) else return false
  at_last = meters.get(last) else return false
  at_first.any(it => it.units > 0) and at_last.any(it => it.user == :team(team) and it.units > 0)
}

pub fn allocate(charge: Charge, exchange: Exchange) -> List<Share> {
  claim result.sum(share => share.cents) == charge.cents
  claim every share in result {
    share.origin == charge.origin and is_measured(share.route, exchange.meters)
  }

  claim follows_usage(result, exchange.meters, roundings(charge))
  claim follows_exits(result, exchange.exits, roundings(charge))
  claim follows_plan(result, charge)
  claim every share in result {
    may_be_billed(share, charge)
      and spares_no_user(share.route, exchange.meters)
      and follows_readings(share.route, exchange.meters)
  }

  portions = charge.portions()
  var shares = List<Share>()
  for at, portion in portions {
    // Each portion is rounded by itself, so each can put a share out by one more cent.
    invariant follows_usage(shares, exchange.meters, at)
      and follows_exits(shares, exchange.exits, at)

    more = deliver(charge.origin, portion, exchange)
    proof usage_slack_adds_up(shares, more, exchange.meters, at)
    proof exit_slack_adds_up(shares, more, exchange.exits, at)
    proof portion_is_added(shares, more, portions, at)
    shares.append(more)
  }

  proof portions_follow_plan(shares, portions, charge)
  shares
}

fn deliver(origin: Origin, portion: Portion, exchange: Exchange) -> List<Share> {
  claim result.sum(share => share.cents) == portion.cents
  claim every share in result {
    share.origin == origin and is_measured(share.route, exchange.meters)
  }

  claim follows_usage(result, exchange.meters, 1) and follows_exits(result, exchange.exits, 1)
  claim every share in result {
    is_billed_to(share, portion.owner, portion.is_unused)
      and spares_no_user(share.route, exchange.meters)
      and follows_readings(share.route, exchange.meters)
  }

  claim if portion.owner is some(:team(team)) { result.all(share => share.route == :direct(team)) }
  claim if portion.owner is none { result.all(share => share.route.team() is none) }

  if portion.cents == 0 { return [] }
  whole = Share { origin, route: :untagged, is_unused: portion.is_unused, cents: portion.cents }
  match portion.owner {
    none => [whole]
    some(:team(team)) => [Share { ..whole, route: :direct(team) }]
    some(:platform(first)) => pass_along(whole, first, exchange)
  }
}

// Divides a platform's cost by where it leaves the platforms, and then among the teams there.
fn pass_along(whole: Share, first: Platform, exchange: Exchange) -> List<Share> {
  claim result.sum(share => share.cents) == whole.cents
  claim every share in result {
    share.origin == whole.origin and is_measured(share.route, exchange.meters)
  }

  claim follows_usage(result, exchange.meters, 1) and follows_exits(result, exchange.exits, 1)
  claim every share in result {
    is_billed_to(share, :platform(first), whole.is_unused)
      and spares_no_user(share.route, exchange.meters)
      and follows_readings(share.route, exchange.meters)
  }

  if total_usage(exchange.meters, first) == 0 {
    proof unmetered_platform_keeps_all(whole, first, exchange)
    return [Share { ..whole, route: :shared(first, first, none) }]
  }

  var shares = List<Share>()
  parts = split(whole.cents, exchange.exit_weights(first))
  for at, cents in parts {
    invariant every last: Platform {
      cents_in(shares, Passage { first, last, is_unused: whole.is_unused })
        == if Int(last) < at { parts[Int(last)] } else { 0 }
    }

    invariant follows_usage(shares, exchange.meters, 1)
    invariant every share in shares { share.route is :shared(_, last, _) and Int(last) < at }

    if cents == 0 { continue }
    more = hand_to_teams(Share { ..whole, cents }, first, Platform.all[at], exchange.meters)
    spec passage = Passage { first, last: Platform.all[at], is_unused: whole.is_unused }
    proof new_passage_adds_no_slack(shares, more, exchange.meters, passage)
    proof passages_add_up(shares, more)
    proof one_passage_only(more, passage)
    shares.append(more)
  }

  proof one_platform_follows_exits(shares, exchange.exits, first, whole.is_unused, parts)
  shares
}

fn hand_to_teams(whole: Share, first: Platform, last: Platform, meters: Meters) -> List<Share> {
  proved require total_usage(meters, first) > 0, reaches(meters, first, last)
  spec passage = Passage { first, last, is_unused: whole.is_unused }
  claim result.sum(share => share.cents) == whole.cents
  claim every share in result {
    share.origin == whole.origin and is_measured(share.route, meters)
  }

  claim every share in result {
    is_in(share, passage)
      and spares_no_user(share.route, meters)
      and follows_readings(share.route, meters)
  }

  claim follows_usage(result, meters, 1)

  weights = Team.all.map(team => usage(meters, last, :team(team)))
  prove weights.sum() == units_used_by_teams(meters, last)
  prove every team: Team { weights[Int(team)] == units_used(meters, last, :team(team)) }
  if weights.sum() == 0 {
    proof one_passage_follows_usage(
      [Share { ..whole, route: :shared(first, last, none) }],
      meters,
      passage,
    )
    return [Share { ..whole, route: :shared(first, last, none) }]
  }

  var shares = List<Share>()
  parts = split(whole.cents, weights)
  for at, cents in parts {
    invariant every share in shares { is_in(share, passage) and is_measured(share.route, meters) }
    invariant shares.sum(share => share.cents) == parts[..at].sum()
    invariant every team: Team {
      cents_inherited(shares, passage, team) == if Int(team) < at { parts[Int(team)] } else { 0 }
    }

    if cents == 0 { continue }
    proof use_is_measured(meters, first, last, Team.all[at])
    shares.push(Share { ..whole, route: :shared(first, last, Team.all[at]), cents })
  }

  proof one_passage_follows_usage(shares, meters, passage)
  shares
}
