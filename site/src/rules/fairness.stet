// What it means for a charge to be divided fairly. The allocation is proved to do so. This reads
// the meters and the plans for itself, so that a slip in the code can't also change what's asked of
// it.
import ./balance { is_square }
import ./bill { Charge, Coverage, Meters, idle_hours, paid_hours }
import ./company { Owner, Platform, Team }
import ./share { Route, Share }

pub spec fn units_used(meters: Meters, platform: Platform, user: Owner) -> Int {
  readings = meters.get(platform) else return 0
  readings.sum(reading => if reading.user == user { reading.units } else { 0 })
}

pub spec fn units_used_by_teams(meters: Meters, platform: Platform) -> Int {
  Team.all.sum(team => units_used(meters, platform, :team(team)))
}

// Whether `part` is `weight / whole` of the amount, give or take `slack` cents.
pub spec fn is_near(part: Int, amount: Int, weight: Int, whole: Int, slack: Int) -> Bool {
  -(slack * whole) <= part * whole - amount * weight <= slack * whole
}

// Each of a plan's draws is rounded by itself, and so are its idle hours.
pub spec fn roundings(charge: Charge) -> Int {
  if charge.coverage is some(plan) { plan.draws.size + 1 } else { 1 }
}

// The used or unused money that was billed to the platform `first`, and got as far as `last`.
pub data Passage { first: Platform, last: Platform, is_unused: Bool }

pub spec fn is_in(share: Share, passage: Passage) -> Bool {
  share.route is :shared(first, last, _)
    and Passage { first, last, is_unused: share.is_unused } == passage
}

pub spec fn cents_in(shares: [Share], passage: Passage) -> Int {
  shares.sum(share => if is_in(share, passage) { share.cents } else { 0 })
}

pub spec fn cents_inherited(shares: [Share], passage: Passage, team: Team) -> Int {
  shares.sum(
    share => if is_in(share, passage) and share.route is :shared(_, _, payer) and payer == team {
      share.cents
    } else {
      0
    }
  )
}

// Of what a platform hands out, each team pays the same part as it had of the teams' usage.
pub spec fn follows_usage(shares: [Share], meters: Meters, slack: Int) -> Bool {
  opaque

  every passage: Passage {
    every team: Team { pays_by_usage(shares, meters, passage, team, slack) }
  }
}

pub spec fn pays_by_usage(
  shares: [Share],
  meters: Meters,
  passage: Passage,
  team: Team,
  slack: Int,
) -> Bool {
  own = units_used(meters, passage.last, :team(team))
  all = units_used_by_teams(meters, passage.last)
  is_near(cents_inherited(shares, passage, team), cents_in(shares, passage), own, all, slack)
}

// A shared cost is left unassigned only at a platform that no team was measured using.
pub spec fn spares_no_user(route: Route, meters: Meters) -> Bool {
  :shared(_, last, none) = route else return true
  units_used_by_teams(meters, last) == 0
}

// Whose cost a share was, before any platform passed it on.
pub spec fn billed_to(route: Route) -> Owner? {
  match route {
    :direct(team) => :team(team)
    :shared(first, _, _) => :platform(first)
    :untagged => none
  }
}

pub spec fn is_billed_to(share: Share, owner: Owner?, is_unused: Bool) -> Bool {
  billed_to(share.route) == owner and share.is_unused == is_unused
}

pub spec fn cents_billed_to(shares: [Share], owner: Owner?, is_unused: Bool) -> Int {
  shares.sum(share => if is_billed_to(share, owner, is_unused) { share.cents } else { 0 })
}

// An ordinary charge is all its owner's. Only a plan has unused hours, and they're all its buyer's.
pub spec fn may_be_billed(share: Share, charge: Charge) -> Bool {
  if charge.coverage is none { return is_billed_to(share, charge.owner, false) }
  if share.is_unused { billed_to(share.route) == charge.owner } else { share.route != :untagged }
}

// A plan's users are billed for the hours that they drew, and its buyer for the idle ones.
pub spec fn follows_plan(shares: [Share], charge: Charge) -> Bool {
  opaque

  plan = charge.coverage else return true
  idle = cents_billed_to(shares, charge.owner, true)
  is_near(idle, charge.cents, idle_hours(plan), paid_hours(plan), 1)
    and every user: Owner { pays_for_draws(shares, charge.cents, plan, user) }
}

pub spec fn pays_for_draws(shares: [Share], price: Int, plan: Coverage, user: Owner) -> Bool {
  hours = plan.draws.sum(draw => if draw.user == user { draw.units } else { 0 })
  slack = plan.draws.count(draw => draw.user == user)
  is_near(cents_billed_to(shares, user, false), price, hours, paid_hours(plan), slack)
}

pub spec fn serves(meters: Meters, platform: Platform, user: Platform) -> Bool {
  readings = meters.get(platform) else return false
  readings.any(reading => reading.user == :platform(user) and reading.units > 0)
}

// Whether no platform outside the group was measured using one that's inside it.
pub spec fn is_closed(group: [Platform], meters: Meters) -> Bool {
  every platform in group {
    every user: Platform {
      if serves(meters, platform, user) { group.has(user) }
    }
  }
}

// Whether a chain of readings leads from `first` to `last`. A platform that recorded nothing serves
// nobody, so no chain goes through it.
pub spec fn reaches(meters: Meters, first: Platform, last: Platform) -> Bool {
  opaque

  every group: List<Platform> {
    if is_closed(group, meters) and group.has(first) { group.has(last) }
  }
}

pub spec fn follows_readings(route: Route, meters: Meters) -> Bool {
  :shared(first, last, _) = route else return true
  reaches(meters, first, last)
}

// A platform's cost leaves by each platform in proportion to the day's exit weights.
pub spec fn follows_exits(shares: [Share], exits: [List<Size>], slack: Int) -> Bool {
  opaque

  is_square(exits) and every passage: Passage { leaves_by_weight(shares, exits, passage, slack) }
}

pub spec fn leaves_by_weight(
  shares: [Share],
  exits: [List<Size>],
  passage: Passage,
  slack: Int,
) -> Bool {
  require is_square(exits)

  weights = exits[Int(passage.first)]
  billed = cents_billed_to(shares, :platform(passage.first), passage.is_unused)
  is_near(cents_in(shares, passage), billed, weights[Int(passage.last)], weights.sum(), slack)
}
