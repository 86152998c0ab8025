// The specification's rules, for any bill at all.
import ./bill { Meters }
import ./calendar { Period }
import ./company { Platform, Team }
import ./fairness { is_closed, reaches, serves, units_used_by_teams }
import ./filter { Facet, Filter, Payer }
import ./ledger { Entry, Ledger, Subtotal, cents_where, matching_cents, matching_cents_of_kind }
import ./share { Share }

pub proof fn teams_and_unassigned_equal_the_bill(books: Ledger, period: Period) {
  spec sums = books.reconcile(period)
  claim sums.teams + sums.unassigned == sums.billed

  each_entry_is_paid_in_full(books.entries, period)
}

// The total that's shown once a team is chosen is the one that its row had before, and no team's
// row changes.
pub proof fn choosing_a_team_changes_no_charge(
  books: Ledger,
  period: Period,
  before: Filter,
  team: Team,
) {
  spec after = before.choosing(:payer(:team(team)))
  spec rows = books.subtotals(period, before, :payer)
  claim rows.get(Int(team))
    == Subtotal { facet: :payer(:team(team)), amount: books.breakdown(period, after) }
  claim books.subtotals(period, after, :payer) == rows

  prove identical(after.without(:payer).facets, before.without(:payer).facets)
}

pub proof fn unmeasured_costs_stay_unassigned(books: Ledger, platform: Platform) {
  claim every entry in books.entries {
    every share in entry.shares {
      is_unmeasured = recorded_nothing(books.bill.meters_on(share.origin.day), platform)
      if is_unmeasured
          and share.route is :shared(first, last, _)
          and (first == platform or last == platform) {
        share.kind() == :unassigned
      }
    }
  }
}

// Suppose that the `upstream` platforms serve no platform but each other and one that recorded
// nothing. Then a cost of theirs leaves by one of them, or else it's unassigned at that one.
pub proof fn a_cost_stops_at_an_unmetered_platform(
  books: Ledger,
  at: Int,
  upstream: List<Platform>,
  unmetered: Platform,
) {
  require 0 <= at < books.entries.size

  spec entry = books.entries[at]
  spec meters = books.bill.meters_on(entry.charge.origin.day)

  require recorded_nothing(meters, unmetered)
  require every platform in upstream {
    every user: Platform {
      if serves(meters, platform, user) { upstream.has(user) or user == unmetered }
    }
  }

  claim every share in entry.shares {
    if share.route is :shared(first, last, _) and upstream.has(first) and not upstream.has(last) {
      share.route == :shared(first, unmetered, none)
    }
  }

  prove is_closed(Platform.all.filter(it => upstream.has(it) or it == unmetered), meters)
}

pub proof fn a_cost_with_measured_users_is_assigned(books: Ledger, at: Int, platform: Platform) {
  require 0 <= at < books.entries.size

  spec entry = books.entries[at]
  spec meters = books.bill.meters_on(entry.charge.origin.day)

  require every last: Platform {
    if reaches(meters, platform, last) { units_used_by_teams(meters, last) > 0 }
  }

  claim every share in entry.shares {
    if share.route is :shared(first, _, _) and first == platform { share.kind() != :unassigned }
  }
}

// Nobody else pays any of it, and none of it is unassigned.
pub proof fn a_tagged_charge_goes_to_its_team(entry: Entry, team: Team) {
  require entry.charge.owner == :team(team), entry.charge.coverage is none
  claim matching_cents_of_kind(entry.shares, only(:team(team)), :direct) == entry.charge.cents
  claim every share in entry.shares { share.route.team() == team }
}

pub proof fn an_untagged_charge_goes_to_no_team(entry: Entry) {
  require entry.charge.owner is none, entry.charge.coverage is none
  claim every share in entry.shares { share.kind() == :unassigned }
}

spec fn recorded_nothing(meters: Meters, platform: Platform) -> Bool {
  readings = meters.get(platform) else return true
  readings.all(reading => reading.units == 0)
}

spec fn only(payer: Payer) -> Filter { Filter.only(:payer(payer)) }

proof fn each_share_has_one_payer(shares: [Share]) {
  claim Team.all.sum(team => matching_cents(shares, only(:team(team))))
      + matching_cents(shares, only(:nobody))
    == shares.sum(share => share.cents)

  if shares.size > 0 { each_share_has_one_payer(shares[1..]) }
}

proof fn each_entry_is_paid_in_full(entries: [Entry], period: Period) {
  claim Team.all.sum(team => cents_where(entries, period, only(:team(team))))
      + cents_where(entries, period, only(:nobody))
    == entries
      .map(entry => entry.charge)
      .sum(charge => if period.has(charge.origin.day) { charge.cents } else { 0 })

  if entries.size > 0 {
    each_share_has_one_payer(entries[0].shares)
    each_entry_is_paid_in_full(entries[1..], period)
  }
}
