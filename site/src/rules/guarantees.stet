// The specification's rules, for any bill at all.
import ./bill { Meters }
import ./calendar { Period }
import ./company { Platform, Team }
import ./filter { Facet, Filter, Payer }
import ./ledger { Entry, Ledger, Subtotal, cents_where, matching_cents, matching_cents_of_kind }
import ./share { Share }

pub proof fn teams_and_unassigned_equal_the_bill(books: Ledger, period: Period) {
  spec sums = books.reconcile(period)
  claim sums.teams + sums.unassigned == sums.billed

  each_entry_is_paid_in_full(books.entries, period)
}

// The total that's shown once a team is chosen is the one that its row had before, and no team's
// row changes.
pub proof fn choosing_a_team_changes_no_charge(
  books: Ledger,
  period: Period,
  before: Filter,
  team: Team,
) {
  spec after = before.choosing(:payer(:team(team)))
  spec rows = books.subtotals(period, before, :payer)
  claim rows.get(Int(team))
    == Subtotal { facet: :payer(:team(team)), amount: books.breakdown(period, after) }
  claim books.subtotals(period, after, :payer) == rows

  prove identical(after.without(:payer).facets, before.without(:payer).facets)
}

pub proof fn unmeasured_costs_stay_unassigned(books: Ledger, platform: Platform) {
  claim every entry in books.entries {
    every share in entry.shares {
      is_unmeasured = recorded_nothing(books.bill.meters_on(share.origin.day), platform)
      if is_unmeasured
          and share.route is :shared(first, last, _)
          and (first == platform or last == platform) {
        share.kind() == :unassigned
      }
    }
  }
}

// Nobody else pays any of it, and none of it is unassigned.
pub proof fn a_tagged_charge_goes_to_its_team(entry: Entry, team: Team) {
  require entry.charge.owner == :team(team), entry.charge.coverage is none
  claim matching_cents_of_kind(entry.shares, only(:team(team)), :direct) == entry.charge.cents
  claim every share in entry.shares { share.route.team() == team }
}

pub proof fn an_untagged_charge_goes_to_no_team(entry: Entry) {
  require entry.charge.owner is none, entry.charge.coverage is none
  claim every share in entry.shares { share.kind() == :unassigned }
}

spec fn recorded_nothing(meters: Meters, platform: Platform) -> Bool {
  readings = meters.get(platform) else return true
  readings.all(reading => reading.units == 0)
}

spec fn only(payer: Payer) -> Filter { Filter.only(:payer(payer)) }

proof fn each_share_has_one_payer(shares: [Share]) {
  claim Team.all.sum(team => matching_cents(shares, only(:team(team))))
      + matching_cents(shares, only(:nobody))
    == shares.sum(share => share.cents)

  if shares.size > 0 { each_share_has_one_payer(shares[1..]) }
}

proof fn each_entry_is_paid_in_full(entries: [Entry], period: Period) {
  claim Team.all.sum(team => cents_where(entries, period, only(:team(team))))
      + cents_where(entries, period, only(:nobody))
    == entries
      .map(entry => entry.charge)
      .sum(charge => if period.has(charge.origin.day) { charge.cents } else { 0 })

  if entries.size > 0 {
    each_share_has_one_payer(entries[0].shares)
    each_entry_is_paid_in_full(entries[1..], period)
  }
}
