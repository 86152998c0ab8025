// The specification's rules, for any bill at all.
import ./bill { Meters }
import ./breakdown { cents_of_all_kinds }
import ./calendar { Day, Period, months, weeks }
import ./company { Platform, Team }
import ./fairness {
  Passage, cents_billed_to, cents_in, cents_inherited, is_closed, is_in, is_near, pays_by_usage,
  reaches, serves, units_used, units_used_by_teams,
}
import ./filter { Filter, Payer }
import ./ledger { Entry, Ledger, FacetTotal, cents_among, cents_in_period, cents_where, only }

part proofs/guarantees

pub proof fn teams_and_unassigned_equal_the_bill(books: Ledger, period: Period) {
  spec sums = books.reconcile(period)
  claim sums.teams + sums.unassigned == sums.billed and sums.billed == books.bill.total(period)
  claim sums.unassigned == cents_where(books.entries, period, only(:nobody))

  each_entry_is_paid_in_full(books.entries, period)
}

// With no filter on, the total is the bill, and so are the teams' rows with the one for unassigned
// costs.
pub proof fn the_whole_bill_is_listed(books: Ledger, period: Period) {
  spec rows = books.facet_totals(period, Filter {}, :payer)
  claim books.breakdown(period, Filter {}).total() == books.bill.total(period)
  claim rows.sum(it => cents_of_all_kinds(it.amount)) == books.bill.total(period)

  no_filter_keeps_every_cent(books.entries, period)
  prove every payer: Payer { identical(Filter {}.choosing(:payer(payer)), only(payer)) }
  prove rows.size == Team.all.size + 1
  prove every team: Team {
    cents_of_all_kinds(rows[Int(team)].amount)
      == cents_where(books.entries, period, only(:team(team)))
  }

  prove cents_of_all_kinds(rows[Team.all.size].amount)
    == cents_where(books.entries, period, only(:nobody))
  payers_rows_have_every_cent(rows, books.entries, period)
  prove books.bill.total(period) == cents_where(books.entries, period, Filter {})
}

// Both sides of the balance would agree on a calendar that dropped a day, or counted one twice.
pub proof fn each_day_is_billed_once(day: Day) {
  claim months.count(month => month.has(day)) == 1
  claim weeks.count(week => week.has(day)) == 1
}

// The total that's shown once a team is chosen is the one that its row had before, and no team's
// row changes.
pub proof fn choosing_a_team_changes_no_charge(
  books: Ledger,
  period: Period,
  before: Filter,
  team: Team,
) {
  spec after = before.choosing(:payer(:team(team)))
  spec rows = books.facet_totals(period, before, :payer)
  claim rows.get(Int(team))
    == FacetTotal { facet: :payer(:team(team)), amount: books.breakdown(period, after) }
  claim books.facet_totals(period, after, :payer) == rows

  prove identical(after.without(:payer).facets, before.without(:payer).facets)
}

pub proof fn unmeasured_costs_stay_unassigned(books: Ledger, platform: Platform) {
  claim every entry in books.entries {
    every share in entry.shares {
      is_unmeasured = recorded_nothing(books.bill.meters_on(share.origin.day), platform)
      if is_unmeasured
          and share.route is :shared(first, last, _)
          and (first == platform or last == platform) {
        share.kind() == :unassigned
      }
    }
  }
}

// Suppose that the `upstream` platforms serve no platform but each other and one that recorded
// nothing. Then a cost of theirs leaves by one of them, or else it's unassigned at that one.
pub proof fn a_cost_stops_at_an_unmetered_platform(
  books: Ledger,
  at: Int,
  upstream: List<Platform>,
  unmetered: Platform,
) {
  require 0 <= at < books.entries.size

  spec entry = books.entries[at]
  spec meters = books.bill.meters_on(entry.charge.origin.day)

  require recorded_nothing(meters, unmetered)
  require every platform in upstream {
    every user: Platform {
      if serves(meters, platform, user) { upstream.has(user) or user == unmetered }
    }
  }

  claim every share in entry.shares {
    if share.route is :shared(first, last, _) and upstream.has(first) and not upstream.has(last) {
      share.route == :shared(first, unmetered, none)
    }
  }

  prove is_closed(Platform.all.filter(it => upstream.has(it) or it == unmetered), meters)
}

pub proof fn a_cost_with_measured_users_is_assigned(books: Ledger, at: Int, platform: Platform) {
  require 0 <= at < books.entries.size

  spec entry = books.entries[at]
  spec meters = books.bill.meters_on(entry.charge.origin.day)

  require every last: Platform {
    if reaches(meters, platform, last) { units_used_by_teams(meters, last) > 0 }
  }

  claim every share in entry.shares {
    if share.route is :shared(first, _, _) and first == platform { share.kind() != :unassigned }
  }
}

// If a platform serves only teams, each of them pays its part of the usage, to within a cent.
pub proof fn a_team_pays_for_what_it_used(books: Ledger, at: Int, platform: Platform, team: Team) {
  require 0 <= at < books.entries.size

  spec entry = books.entries[at]
  spec meters = books.bill.meters_on(entry.charge.origin.day)

  require entry.charge.owner == :platform(platform), entry.charge.coverage is none
  require every user: Platform { not serves(meters, platform, user) }

  spec paid = cents_among(entry.shares, it => it.route.team() == team)
  spec used = units_used(meters, platform, :team(team))
  claim is_near(paid, entry.charge.cents, used, units_used_by_teams(meters, platform), 1)

  spec passage = Passage { first: platform, last: platform, is_unused: false }
  prove is_closed(Platform.all.filter(it => it == platform), meters)
  prove every share in entry.shares { is_in(share, passage) }
  prove cents_in(entry.shares, passage) == entry.charge.cents
  prove paid == cents_inherited(entry.shares, passage, team)
  prove pays_by_usage(entry.shares, meters, passage, team, 1)
}

// What an unmetered platform used of another is never spread over the teams. At least that part is
// unassigned, but for two cents of rounding, and another for each $2,000,000.
pub proof fn an_unmetered_users_part_stays_unassigned(
  books: Ledger,
  at: Int,
  platform: Platform,
  unmetered: Platform,
) {
  require 0 <= at < books.entries.size

  spec entry = books.entries[at]
  spec meters = books.bill.meters_on(entry.charge.origin.day)

  require entry.charge.owner == :platform(platform), entry.charge.coverage is none
  require recorded_nothing(meters, unmetered)

  spec unassigned = cents_among(entry.shares, it => it.route.team() is none)
  spec used = units_used(meters, platform, :platform(unmetered))
  spec total = all_units(meters, platform)
  claim (unassigned + 2 + entry.charge.cents / 2_000_000_00) * total >= entry.charge.cents * used

  spec passage = Passage { first: platform, last: unmetered, is_unused: false }
  spec exchange = books.exchanges[entry.charge.origin.day]
  spec weights = exchange.exits[Int(platform)]

  prove cents_billed_to(entry.shares, :platform(platform), false) == entry.charge.cents
  unmetered_user_has_its_weight(exchange, platform, unmetered)
  roundings_are_small(
    unassigned,
    cents_in(entry.shares, passage),
    entry.charge.cents,
    weights[Int(unmetered)],
    weights.sum(),
    used,
    total,
  )
}

// Nobody else pays any of it, and none of it is unassigned.
pub proof fn a_tagged_charge_goes_to_its_team(entry: Entry, team: Team) {
  require entry.charge.owner == :team(team), entry.charge.coverage is none
  claim cents_among(entry.shares, it => it.route.team() == team and it.kind() == :direct)
    == entry.charge.cents
  claim every share in entry.shares { share.route.team() == team }
}

pub proof fn an_untagged_charge_goes_to_no_team(entry: Entry) {
  require entry.charge.owner is none, entry.charge.coverage is none
  claim every share in entry.shares { share.kind() == :unassigned }
}

spec fn recorded_nothing(meters: Meters, platform: Platform) -> Bool {
  readings = meters.get(platform) else return true
  readings.all(reading => reading.units == 0)
}

spec fn all_units(meters: Meters, platform: Platform) -> Int {
  readings = meters.get(platform) else return 0
  readings.sum(reading => reading.units)
}
