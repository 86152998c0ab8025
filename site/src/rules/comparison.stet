// Compares some costs in two periods, charge by charge.
import ./calendar { Period }
import ./money { is_in_proportion, prorate }

pub data Periods { earlier: Period, later: Period }

// The first month and the first week have nothing to be compared with.
pub fn Periods.ending_with(later: Period) -> Periods? {
  Periods { earlier: try later.previous(), later }
}

pub fn Periods.both(self) -> List<Period> { [@earlier, @later] }

// A figure for each of the two periods.
pub data Pair { before: Int = 0, now: Int = 0 }

// An earlier total over the later period's days, to the nearest cent.
pub spec fn stretched(periods: Periods, cents: Int) -> Int {
  opaque

  claim is_in_proportion(
    result - cents,
    cents,
    periods.later.length() - periods.earlier.length(),
    periods.earlier.length(),
  )
  claim if cents == 0 { result == 0 }

  (cents * periods.later.length() + periods.earlier.length() / 2).floor_div(
    periods.earlier.length()
  )
}

// Returns what an earlier cost comes to over the later period's days. `carried` is the sum of the
// costs that were stretched before it, whose rounding it takes up. So a run of costs comes to the
// same cents as their total does, however they're grouped.
pub fn Periods.stretch(self, cents: Int, carried: Int) -> Int {
  claim result == stretched(self, carried + cents) - stretched(self, carried)
  claim is_in_proportion(result, cents, @later.length(), @earlier.length())

  (days, earlier_days) = (@later.length(), @earlier.length())
  prorate(carried + cents, days, earlier_days) - prorate(carried, days, earlier_days)
}

// What some shares of one original charge came to in each period.
pub data Cost { item: Text, cents: Pair = Pair {} }

// One original charge's part of a change.
pub data Contribution { key item: Text, cents: Int }

// A rise or a fall, with the charges behind it. Those come largest first, whichever way they went.
pub type Change { pub readonly cents: Int, pub readonly charges: List<Contribution> }
  claim @charges.sum(charge => charge.cents) == @cents
  claim every at in 1..@charges.size { @charges[at - 1].cents.abs() >= @charges[at].cents.abs() }

fn Change.new(take charges: List<Contribution>) -> Change {
  claim result.cents == old charges.sum(charge => charge.cents)

  charges.sort_by(charge => -charge.cents.abs())
  Change { cents: charges.sum(charge => charge.cents), charges }
}

spec fn excess(periods: Periods, costs: [Cost], carried: Int) -> Int {
  before = costs.sum(it => it.cents.before)
  costs.sum(it => it.cents.now)
    - (stretched(periods, carried + before) - stretched(periods, carried))
}

// How much more the costs came to than they would have at their earlier daily rates.
pub fn Periods.change_of_rate(self, costs: [Cost], carried: Int) -> Change {
  claim result.cents == excess(self, costs, carried)
  claim is_in_proportion(
    costs.sum(it => it.cents.now) - result.cents,
    costs.sum(it => it.cents.before),
    @later.length(),
    @earlier.length(),
  )

  charges = by_charge(costs)
  var contributions = List<Contribution>(), so_far = carried
  for at, cost in charges {
    invariant so_far == carried + charges[..at].sum(it => it.cents.before)
    invariant contributions.sum(it => it.cents) == excess(self, charges[..at], carried)

    cents = cost.cents.now - @stretch(cost.cents.before, so_far)
    contributions.push(Contribution { item: cost.item, cents })
    so_far += cost.cents.before
  }

  Change(contributions)
}

// What the extra or missing days cost, at the earlier daily rates.
pub fn Periods.extra_days(self, costs: [Cost]) -> Change {
  spec before = costs.sum(it => it.cents.before)
  claim result.cents == stretched(self, before) - before

  charges = by_charge(costs)
  var contributions = List<Contribution>(), so_far = 0
  for at, cost in charges {
    invariant so_far == charges[..at].sum(it => it.cents.before)
    invariant contributions.sum(it => it.cents) == stretched(self, so_far) - so_far

    cents = @stretch(cost.cents.before, so_far) - cost.cents.before
    if cents != 0 { contributions.push(Contribution { item: cost.item, cents }) }
    so_far += cost.cents.before
  }

  Change(contributions)
}

// The part of the real costs' change of rate that the estimated ones don't account for.
pub fn Periods.beyond_estimate(self, real: [Cost], estimated: [Cost]) -> Change {
  claim result.cents == excess(self, real, 0) - excess(self, estimated, 0)

  // Only the differences are rounded, so a charge that's the same in both gets no stray cent.
  gaps = real + estimated.map(it => Cost {
    item: it.item,
    cents: Pair { before: -it.cents.before, now: -it.cents.now },
  })

  found = @change_of_rate(gaps, estimated.sum(it => it.cents.before))
  Change(found.charges.filter(charge => charge.cents != 0))
}

// Adds together the costs that are shares of the same charge.
fn by_charge(costs: [Cost]) -> List<Cost> {
  claim result.sum(it => it.cents.before) == costs.sum(it => it.cents.before)
  claim result.sum(it => it.cents.now) == costs.sum(it => it.cents.now)

  var totals = Map<Text, Cost>()
  for at, cost in costs {
    invariant totals.values().sum(it => it.cents.before) == costs[..at].sum(it => it.cents.before)
    invariant totals.values().sum(it => it.cents.now) == costs[..at].sum(it => it.cents.now)

    edit total = totals.get_or_insert(cost.item, Cost { item: cost.item })
    total.cents.before += cost.cents.before
    total.cents.now += cost.cents.now
  }

  totals.values()
}
