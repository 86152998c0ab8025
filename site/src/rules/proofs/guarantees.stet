part of guarantees

import ../balance { is_square, keeps_equation, weight_by_users }
import ../bill { Reading }
import ../exchange { Exchange }
import ../share { Share }

// This is worded as `Bill.total` is, so that the prover can match the two.
spec fn cents_billed(entries: [Entry], period: Period) -> Int {
  entries
    .map(entry => entry.charge)
    .sum(charge => if period.has(charge.origin.day) { charge.cents } else { 0 })
}

proof fn each_share_has_one_payer(shares: [Share]) {
  claim Team.all.sum(team => cents_among(shares, it => it.route.team() == team))
      + cents_among(shares, it => it.route.team() is none)
    == shares.sum(share => share.cents)

  if shares.size > 0 { each_share_has_one_payer(shares[1..]) }
}

proof fn routes_have_every_cent(entries: [Entry], period: Period) {
  claim Team.all.sum(team => cents_in_period(entries, period, it => it.route.team() == team))
      + cents_in_period(entries, period, it => it.route.team() is none)
    == cents_billed(entries, period)

  if entries.size > 0 {
    each_share_has_one_payer(entries[0].shares)
    routes_have_every_cent(entries[1..], period)
  }
}

proof fn each_entry_is_paid_in_full(entries: [Entry], period: Period) {
  claim Team.all.sum(team => cents_where(entries, period, only(:team(team))))
      + cents_where(entries, period, only(:nobody))
    == cents_billed(entries, period)

  // Going from filters to routes first keeps the search short.
  prove every team: Team {
    cents_where(entries, period, only(:team(team)))
      == cents_in_period(entries, period, it => it.route.team() == team)
  }

  prove cents_where(entries, period, only(:nobody))
    == cents_in_period(entries, period, it => it.route.team() is none)

  routes_have_every_cent(entries, period)
}

proof fn no_filter_keeps_every_cent(entries: [Entry], period: Period) {
  claim cents_where(entries, period, Filter {}) == cents_billed(entries, period)

  if entries.size > 0 { no_filter_keeps_every_cent(entries[1..], period) }
}

proof fn payers_rows_have_every_cent(rows: [FacetTotal], entries: [Entry], period: Period) {
  require rows.size == Team.all.size + 1
  require every team: Team {
    cents_of_all_kinds(rows[Int(team)].amount) == cents_where(entries, period, only(:team(team)))
  }

  require cents_of_all_kinds(rows[Team.all.size].amount)
    == cents_where(entries, period, only(:nobody))
  claim rows.sum(it => cents_of_all_kinds(it.amount)) == cents_where(entries, period, Filter {})

  teams_and_one_more_row(rows)
  each_entry_is_paid_in_full(entries, period)
  no_filter_keeps_every_cent(entries, period)
}

proof fn teams_and_one_more_row(rows: [FacetTotal]) {
  require rows.size == Team.all.size + 1
  claim rows.sum(it => cents_of_all_kinds(it.amount))
    == Team.all.sum(team => cents_of_all_kinds(rows[Int(team)].amount))
      + cents_of_all_kinds(rows[Team.all.size].amount)

  prove every at in 0..rows.size {
    rows[..at + 1].sum(it => cents_of_all_kinds(it.amount))
      == rows[..at].sum(it => cents_of_all_kinds(it.amount)) + cents_of_all_kinds(rows[at].amount)
  }
}

proof fn unmetered_user_has_its_weight(
  exchange: Exchange,
  platform: Platform,
  unmetered: Platform,
) {
  require recorded_nothing(exchange.meters, unmetered)

  spec weights = exchange.exits[Int(platform)]
  spec used = units_used(exchange.meters, platform, :platform(unmetered))
  spec total = all_units(exchange.meters, platform)
  claim 0 <= used <= total and 0 < weights.sum() <= 1_000_000_003
  claim (weights[Int(unmetered)] + 2) * total >= used * 1_000_000_000

  spec readings = exchange.meters.get(platform) else []
  prove keeps_equation(exchange.exits, exchange.meters.get(unmetered) else [], unmetered, unmetered)
  prove keeps_equation(exchange.exits, readings, platform, unmetered)
  one_user_is_part_of_all(exchange.exits, readings, platform, unmetered)
}

proof fn one_user_is_part_of_all(
  exits: [List<Size>],
  readings: [Reading],
  first: Platform,
  last: Platform,
) {
  require is_square(exits), exits[Int(last)][Int(last)] == 1_000_000_000
  claim weight_by_users(exits, readings, first, last)
    >= 1_000_000_000 * readings.sum(it => if it.user == :platform(last) { it.units } else { 0 })

  if readings.size > 0 { one_user_is_part_of_all(exits, readings[1..], first, last) }
}

proof fn roundings_are_small(
  unassigned: Int,
  stopped: Int,
  amount: Int,
  weight: Int,
  whole: Int,
  used: Int,
  total: Int,
) {
  require 0 <= stopped <= unassigned, 0 <= amount, 0 <= used <= total, 0 < whole <= 1_000_000_003
  require is_near(stopped, amount, weight, whole, 1), (weight + 2) * total >= used * 1_000_000_000
  claim (unassigned + 2 + amount / 2_000_000_00) * total >= amount * used

  prove (unassigned + 2 + amount / 2_000_000_00) * 1_000_000_003 * total
    >= amount * (weight + 5) * total
}
