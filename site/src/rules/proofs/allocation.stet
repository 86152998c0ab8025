part of allocation

import ../balance { is_square, keeps_equation }
import ../bill { Reading, divides_plan, paid_hours }
import ../company { Owner }
import ../fairness { cents_billed_to, is_near, leaves_by_weight, pays_by_usage, pays_for_draws }
import ../money { Cents, is_in_proportion }

proof fn use_is_measured(meters: Meters, first: Platform, last: Platform, team: Team) {
  require total_usage(meters, first) > 0, units_used(meters, last, :team(team)) > 0
  claim is_measured(:shared(first, last, team), meters)
}

// Shares that are all in one passage count toward no other.
proof fn one_passage_only(shares: [Share], passage: Passage) {
  require every share in shares { is_in(share, passage) }
  claim cents_in(shares, passage) == shares.sum(share => share.cents)
  claim every other: Passage { other == passage or has_nothing_in(shares, other) }
}

spec fn has_nothing_in(shares: [Share], passage: Passage) -> Bool {
  cents_in(shares, passage) == 0
    and every team: Team { cents_inherited(shares, passage, team) == 0 }
}

proof fn nothing_in(shares: [Share], passage: Passage) {
  require every share in shares { not is_in(share, passage) }
  claim has_nothing_in(shares, passage)
}

proof fn one_passage_follows_usage(shares: [Share], meters: Meters, passage: Passage) {
  require every share in shares { is_in(share, passage) }
  require every team: Team { pays_by_usage(shares, meters, passage, team, 1) }
  claim follows_usage(shares, meters, 1)

  one_passage_only(shares, passage)
}

proof fn passages_add_up(shares: [Share], more: [Share]) {
  claim every passage: Passage {
    cents_in(shares + more, passage) == cents_in(shares, passage) + cents_in(more, passage)
  }

  claim every passage: Passage {
    every team: Team {
      cents_inherited(shares + more, passage, team)
        == cents_inherited(shares, passage, team) + cents_inherited(more, passage, team)
    }
  }
}

proof fn new_passage_adds_no_slack(
  shares: [Share],
  more: [Share],
  meters: Meters,
  passage: Passage,
) {
  require follows_usage(shares, meters, 1), follows_usage(more, meters, 1)
  require every share in shares { not is_in(share, passage) }
  require every share in more { is_in(share, passage) }
  claim follows_usage(shares + more, meters, 1)

  passages_add_up(shares, more)
  nothing_in(shares, passage)
  one_passage_only(more, passage)
}

proof fn usage_slack_adds_up(shares: [Share], more: [Share], meters: Meters, slack: Int) {
  require follows_usage(shares, meters, slack), follows_usage(more, meters, 1)
  claim follows_usage(shares + more, meters, slack + 1)

  passages_add_up(shares, more)
}

spec fn cents_held(portions: [Portion], owner: Owner?, is_unused: Bool) -> Int {
  portions.sum(it => if it.owner == owner and it.is_unused == is_unused { it.cents } else { 0 })
}

// Each owner's shares add up to its portions, and each share comes from one of them.
spec fn come_from(shares: [Share], portions: [Portion]) -> Bool {
  opaque

  every owner: Owner? {
    every is_unused: Bool {
      cents_billed_to(shares, owner, is_unused) == cents_held(portions, owner, is_unused)
    }
  }
}

proof fn one_owner_only(shares: [Share], portion: Portion, owner: Owner?, is_unused: Bool) {
  require every share in shares { is_billed_to(share, portion.owner, portion.is_unused) }
  claim cents_billed_to(shares, owner, is_unused)
    == if portion.owner == owner and portion.is_unused == is_unused {
      shares.sum(share => share.cents)
    } else {
      0
    }
}

proof fn portion_is_added(shares: [Share], more: [Share], portions: [Portion], at: Int) {
  require 0 <= at < portions.size, come_from(shares, portions[..at])
  require more.sum(share => share.cents) == portions[at].cents
  require every share in more {
    is_billed_to(share, portions[at].owner, portions[at].is_unused)
  }

  claim come_from(shares + more, portions[..at + 1])

  prove every owner: Owner? {
    every is_unused: Bool {
      cents_billed_to(shares + more, owner, is_unused)
        == cents_held(portions[..at + 1], owner, is_unused)
    }
  }
}

proof fn draws_add_up(portions: [Portion], draws: [Reading], price: Int, hours: Int, user: Owner) {
  require portions.size == draws.size + 1, portions[draws.size].is_unused
  require every at, draw in draws {
    portions[at].owner == draw.user
      and not portions[at].is_unused
      and is_in_proportion(portions[at].cents, price, draw.units, hours)
  }

  claim is_near(
    cents_held(portions, user, false),
    price,
    draws.sum(draw => if draw.user == user { draw.units } else { 0 }),
    hours,
    draws.count(draw => draw.user == user),
  )

  if draws.size > 0 { draws_add_up(portions[1..], draws[1..], price, hours, user) }
}

proof fn portions_follow_plan(shares: [Share], portions: [Portion], charge: Charge) {
  require if charge.coverage is some(plan) { divides_plan(portions, charge, plan) }
  require come_from(shares, portions)
  claim follows_plan(shares, charge)

  if charge.coverage is some(plan) {
    prove every user: Owner { pays_for_draws(shares, charge.cents, plan, user) } by {
      draws_add_up(portions, plan.draws, charge.cents, paid_hours(plan), user)
    }

    prove cents_held(portions, charge.owner, true) == portions[plan.draws.size].cents
  }
}

proof fn one_platform_follows_exits(
  shares: [Share],
  exits: [List<Size>],
  first: Platform,
  is_unused: Bool,
  parts: [Cents],
) {
  require is_square(exits), parts.size == Platform.all.size

  spec weights = exits[Int(first)]
  spec amount = shares.sum(share => share.cents)

  require every at, part in parts { is_in_proportion(part, amount, weights[at], weights.sum()) }
  require every share in shares { is_billed_to(share, :platform(first), is_unused) }
  require every last: Platform {
    cents_in(shares, Passage { first, last, is_unused }) == parts[Int(last)]
  }

  claim follows_exits(shares, exits, 1)

  prove every passage: Passage { leaves_by_weight(shares, exits, passage, 1) } by {
    one_owner_only(
      shares,
      Portion { owner: :platform(first), cents: 0, is_unused },
      :platform(passage.first),
      passage.is_unused,
    )
    if passage.first != first or passage.is_unused != is_unused { nothing_in(shares, passage) }
  }
}

proof fn exit_slack_adds_up(shares: [Share], more: [Share], exits: [List<Size>], slack: Int) {
  require follows_exits(shares, exits, slack), follows_exits(more, exits, 1)
  claim follows_exits(shares + more, exits, slack + 1)
}

proof fn unmetered_platform_keeps_all(whole: Share, first: Platform, exchange: Exchange) {
  require total_usage(exchange.meters, first) == 0

  spec kept = [Share { ..whole, route: :shared(first, first, none) }]
  claim follows_usage(kept, exchange.meters, 1) and follows_exits(kept, exchange.exits, 1)

  // With no readings, its equations put all of its weight on itself.
  prove every last: Platform {
    exchange.exits[Int(first)][Int(last)] == if last == first { 1_000_000_000 } else { 0 }
  } by {
    prove keeps_equation(exchange.exits, exchange.meters.get(first) else [], first, last)
  }

  prove exchange.exits[Int(first)].sum() == 1_000_000_000 by { cases first }
  prove units_used_by_teams(exchange.meters, first) == 0
  one_passage_follows_usage(kept, exchange.meters, Passage {
    first,
    last: first,
    is_unused: whole.is_unused,
  })
}
