part of guarantees

import ../balance { is_square, keeps_equation, weight_by_users }
import ../bill { Reading }
import ../exchange { Exchange }
import ../share { Share }

proof fn each_share_has_one_payer(shares: [Share]) {
  claim Team.all.sum(team => matching_cents(shares, only(:team(team))))
      + matching_cents(shares, only(:nobody))
    == shares.sum(share => share.cents)

  // Going from filters to routes first keeps the search short.
  prove every team: Team {
    matching_cents(shares, only(:team(team))) == cents_paid_by(shares, team)
  }

  prove matching_cents(shares, only(:nobody)) == cents_paid_by(shares, none)

  each_route_has_one_payer(shares)
}

spec fn cents_paid_by(shares: [Share], payer: Team?) -> Int {
  shares.sum(share => if share.route.team() == payer { share.cents } else { 0 })
}

proof fn each_route_has_one_payer(shares: [Share]) {
  claim Team.all.sum(team => cents_paid_by(shares, team)) + cents_paid_by(shares, none)
    == shares.sum(share => share.cents)

  if shares.size > 0 { each_route_has_one_payer(shares[1..]) }
}

proof fn each_entry_is_paid_in_full(entries: [Entry], period: Period) {
  claim Team.all.sum(team => cents_where(entries, period, only(:team(team))))
      + cents_where(entries, period, only(:nobody))
    == entries
      .map(entry => entry.charge)
      .sum(charge => if period.has(charge.origin.day) { charge.cents } else { 0 })

  if entries.size > 0 {
    each_share_has_one_payer(entries[0].shares)
    each_entry_is_paid_in_full(entries[1..], period)

    // Without these two steps, the search is long and can fail.
    prove every team: Team { splits_at_first(entries, period, only(:team(team))) }

    first_entry_and_the_rest(entries, period, only(:nobody))
  }
}

proof fn no_filter_keeps_every_cent(entries: [Entry], period: Period) {
  claim cents_where(entries, period, Filter {})
    == entries
      .map(entry => entry.charge)
      .sum(charge => if period.has(charge.origin.day) { charge.cents } else { 0 })

  if entries.size > 0 { no_filter_keeps_every_cent(entries[1..], period) }
}

proof fn payers_rows_have_every_cent(rows: [FacetTotal], entries: [Entry], period: Period) {
  require rows.size == Team.all.size + 1
  require every team: Team {
    row_cents(rows[Int(team)]) == cents_where(entries, period, only(:team(team)))
  }

  require row_cents(rows[Team.all.size]) == cents_where(entries, period, only(:nobody))
  claim rows.sum(row_cents) == cents_where(entries, period, Filter {})

  teams_and_one_more_row(rows)
  each_entry_is_paid_in_full(entries, period)
  no_filter_keeps_every_cent(entries, period)
}

proof fn teams_and_one_more_row(rows: [FacetTotal]) {
  require rows.size == Team.all.size + 1
  claim rows.sum(row_cents)
    == Team.all.sum(team => row_cents(rows[Int(team)])) + row_cents(rows[Team.all.size])

  prove every at in 0..rows.size {
    rows[..at + 1].sum(row_cents) == rows[..at].sum(row_cents) + row_cents(rows[at])
  }
}

spec fn splits_at_first(entries: [Entry], period: Period, filter: Filter) -> Bool {
  first = entries.first() else return true
  own = if period.has(first.charge.origin.day) { matching_cents(first.shares, filter) } else { 0 }
  cents_where(entries, period, filter) == own + cents_where(entries[1..], period, filter)
}

proof fn first_entry_and_the_rest(entries: [Entry], period: Period, filter: Filter) {
  claim splits_at_first(entries, period, filter)
}

proof fn unmetered_user_has_its_weight(
  exchange: Exchange,
  platform: Platform,
  unmetered: Platform,
) {
  require recorded_nothing(exchange.meters, unmetered)

  spec weights = exchange.exits[Int(platform)]
  spec used = units_used(exchange.meters, platform, :platform(unmetered))
  spec total = all_units(exchange.meters, platform)
  claim 0 <= used <= total and 0 < weights.sum() <= 1_000_000_003
  claim (weights[Int(unmetered)] + 2) * total >= used * 1_000_000_000

  spec readings = exchange.meters.get(platform) else []
  prove keeps_equation(exchange.exits, exchange.meters.get(unmetered) else [], unmetered, unmetered)
  prove keeps_equation(exchange.exits, readings, platform, unmetered)
  one_user_is_part_of_all(exchange.exits, readings, platform, unmetered)
}

proof fn one_user_is_part_of_all(
  exits: [List<Size>],
  readings: [Reading],
  first: Platform,
  last: Platform,
) {
  require is_square(exits), exits[Int(last)][Int(last)] == 1_000_000_000
  claim weight_by_users(exits, readings, first, last)
    >= 1_000_000_000 * readings.sum(it => if it.user == :platform(last) { it.units } else { 0 })

  if readings.size > 0 { one_user_is_part_of_all(exits, readings[1..], first, last) }
}

proof fn roundings_are_small(
  unassigned: Int,
  stopped: Int,
  amount: Int,
  weight: Int,
  whole: Int,
  used: Int,
  total: Int,
) {
  require 0 <= stopped <= unassigned, 0 <= amount, 0 <= used <= total, 0 < whole <= 1_000_000_003
  require is_near(stopped, amount, weight, whole, 1), (weight + 2) * total >= used * 1_000_000_000
  claim (unassigned + 2 + amount / 2_000_000_00) * total >= amount * used

  prove (unassigned + 2 + amount / 2_000_000_00) * 1_000_000_003 * total
    >= amount * (weight + 5) * total
}
