// The whole bill, allocated once. Every allocated amount on the page is a sum of its shares.
import ./allocation { allocate, is_measured }
import ./bill { Bill, Charge, Meters }
import ./breakdown { Breakdown }
import ./calendar { Day, Period, day_count }
import ./company { Team }
import ./exchange { Exchange }
import ./fairness {
  follows_exits, follows_plan, follows_readings, follows_usage, may_be_billed, roundings,
  spares_no_user,
}
import ./filter { Dimension, Facet, Filter, Payer }
import ./share { Kind, Share }

pub type Entry { pub readonly charge: Charge, pub readonly shares: List<Share> }
  claim @shares.sum(share => share.cents) == @charge.cents
  claim every share in @shares {
    share.origin == @charge.origin and may_be_billed(share, @charge)
  }
  claim follows_plan(@shares, @charge)

pub type Ledger {
  pub readonly bill: Bill,
  pub readonly entries: List<Entry>,
  pub readonly exchanges: List<Exchange>,
}
  claim @exchanges.size == day_count
  claim every day: Day { identical(@exchanges[day].meters, @bill.meters_on(day)) }
  claim identical(@entries.map(entry => entry.charge), @bill.charges)
  claim every entry in @entries {
    every share in entry.shares {
      meters = @bill.meters_on(entry.charge.origin.day)
      is_measured(share.route, meters)
        and spares_no_user(share.route, meters)
        and follows_readings(share.route, meters)
    }
  }
  claim every entry in @entries {
    follows_usage(entry.shares, @bill.meters_on(entry.charge.origin.day), roundings(entry.charge))
      and follows_exits(
        entry.shares,
        @exchanges[entry.charge.origin.day].exits,
        roundings(entry.charge),
      )
  }

pub fn Ledger.new(take bill: Bill) -> Ledger {
  claim identical(result.bill, bill)
  claim every entry in result.entries {
    is_allocated(entry, bill.meters_on(entry.charge.origin.day))
  }

  exchanges = List.filled_by(day_count, day => Exchange(bill.meters_on(day)))
  entries = bill.charges.map(charge => Entry {
    charge,
    shares: allocate(charge, exchanges[charge.origin.day]),
  })

  Ledger { bill, entries, exchanges }
}

// A charge's shares depend on nothing but the charge and these readings.
pub spec fn is_allocated(entry: Entry, meters: Meters) -> Bool {
  identical(entry.shares, allocate(entry.charge, Exchange(meters)))
}

// The cents of the shares that count. The ledger's totals are all claimed in terms of this.
pub spec fn cents_among(shares: [Share], counts: fn(Share) -> Bool) -> Int {
  shares.sum(share => if counts(share) { share.cents } else { 0 })
}

pub spec fn cents_in_period(entries: [Entry], period: Period, counts: fn(Share) -> Bool) -> Int {
  entries.sum(entry => if period.has(entry.charge.origin.day) {
    cents_among(entry.shares, counts)
  } else {
    0
  })
}

// A filter's total has a name, since the prover sees that two filters are equal far more easily
// than that two closures are.
pub spec fn cents_where(entries: [Entry], period: Period, filter: Filter) -> Int {
  cents_in_period(entries, period, it => filter.matches(it))
}

// The claims make this filter for themselves, apart from the code that they check.
pub spec fn only(payer: Payer) -> Filter { Filter.only(:payer(payer)) }

pub fn Ledger.breakdown(self, period: Period, filter: Filter) -> Breakdown {
  claim result.total() == cents_where(@entries, period, filter)
  claim every kind: Kind {
    result.part(kind)
      == cents_in_period(@entries, period, it => filter.matches(it) and it.kind() == kind)
  }

  var found = Breakdown {}
  for entry in @entries {
    if period.has(entry.charge.origin.day) { entry.add_to(edit found, filter) }
  }

  found
}

pub fn Entry.add_to(self, edit found: Breakdown, filter: Filter) {
  claim found.total() == old found.total() + cents_among(@shares, it => filter.matches(it))
  claim every kind: Kind {
    found.part(kind)
      == (old found).part(kind)
        + cents_among(@shares, it => filter.matches(it) and it.kind() == kind)
  }

  for share in @shares {
    if filter.matches(share) { found.add(share) }
  }
}

// Adds up the matching shares in groups, which come in the order that they're first met.
pub fn Ledger.totals_by<K: Key + Owned + Copy>(
  self,
  period: Period,
  filter: Filter,
  group_of: fn(Share) -> K,
) -> Map<K, Int> {
  claim result.values().sum() == cents_where(@entries, period, filter)
  claim every group: K {
    (result.get(group) else 0)
      == cents_in_period(@entries, period, it => filter.matches(it) and group_of(it) == group)
  }

  var totals = Map<K, Int>()
  for entry in @entries {
    if period.has(entry.charge.origin.day) { entry.add_to_groups(edit totals, filter, group_of) }
  }

  totals
}

fn Entry.add_to_groups<K: Key + Owned + Copy>(
  self,
  edit totals: Map<K, Int>,
  filter: Filter,
  group_of: fn(Share) -> K,
) {
  claim grows_by(old totals, totals, @shares, filter, group_of)

  spec before = totals
  for at, share in @shares {
    invariant grows_by(before, totals, @shares[..at], filter, group_of)

    if filter.matches(share) { totals.get_or_insert(group_of(share), 0) += share.cents }
  }
}

// Each matching share is added to its own group, and nothing else is.
spec fn grows_by<K: Key + Owned + Copy>(
  before: Map<K, Int>,
  after: Map<K, Int>,
  shares: [Share],
  filter: Filter,
  group_of: fn(Share) -> K,
) -> Bool {
  after.values().sum() == before.values().sum() + cents_among(shares, it => filter.matches(it))
    and every group: K {
      added = cents_among(shares, it => filter.matches(it) and group_of(it) == group)
      (after.get(group) else 0) == (before.get(group) else 0) + added
    }
}

// Choosing unused prepaid asks for idle cost, so it rules none out.
spec fn is_unassigned_idle(share: Share, filter: Filter) -> Bool {
  share.is_unused
    and share.route.team() is none
    and every facet in filter.facets { facet == :kind(:unused) or facet.matches(share) }
}

// Idle hours that no team pays for are of the kind `unassigned`, and not `unused`.
pub fn Ledger.unassigned_idle(self, period: Period, filter: Filter) -> Int {
  claim result == cents_in_period(@entries, period, it => is_unassigned_idle(it, filter))

  others = Filter { facets: filter.facets.filter(facet => facet != :kind(:unused)) }
  proof same_shares_count(
    @entries,
    period,
    it => others.matches(it) and it.is_unused and it.kind() == :unassigned,
    it => is_unassigned_idle(it, filter),
  )

  @totals_by(period, others, it => it.is_unused and it.kind() == :unassigned).get(true) else 0
}

// Two wordings of which shares count give the same total.
proof fn same_shares_count(
  entries: [Entry],
  period: Period,
  one: fn(Share) -> Bool,
  other: fn(Share) -> Bool,
) {
  require every share: Share { one(share) == other(share) }
  claim cents_in_period(entries, period, one) == cents_in_period(entries, period, other)

  if entries.size > 0 { same_shares_count(entries[1..], period, one, other) }
}

pub data FacetTotal { key facet: Facet, amount: Breakdown }

// Returns a row for each facet of a dimension. The filter's own choice in that dimension is set
// aside, so the list of teams still shows the others while one of them is chosen.
pub fn Ledger.facet_totals(
  self,
  period: Period,
  filter: Filter,
  dimension: Dimension,
) -> List<FacetTotal> {
  dimension.facets()
    .map(facet => FacetTotal { facet, amount: @breakdown(period, filter.choosing(facet)) })
}

pub data Reconciliation { teams: Int, unassigned: Int, billed: Int }

// Adds up the teams' shares, the unassigned shares and the original charges, each separately.
pub fn Ledger.reconcile(self, period: Period) -> Reconciliation {
  Reconciliation {
    teams: Team.all.sum(team => @charged_to(:team(team), period)),
    unassigned: @charged_to(:nobody, period),
    billed: @bill.total(period),
  }
}

pub fn Ledger.charged_to(self, payer: Payer, period: Period) -> Int {
  @breakdown(period, Filter.only(:payer(payer))).total()
}
