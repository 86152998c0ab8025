// Explains the difference between two periods, as reasons that add up to it exactly.
import ./calendar { Period }
import ./company { Platform }
import ./filter { Filter }
import ./ledger { Ledger, cents_where }
import ./money { is_in_proportion, scale }
import ./share { Kind, Share }

// A team knows an inherited cost by the platform that it came from, and any other by its own name.
pub type Source = item(Text) | platform(Platform)
pub data Cause { kind: Kind?, source: Source }

// `change` leaves out what's due only to the periods' lengths.
pub data Driver { key cause: Cause, before: Int = 0, now: Int = 0, change: Int = 0 }

// `extra_days_cost` is what the extra or missing days cost, at the earlier period's daily rates.
pub data Explanation { extra_days_cost: Int = 0, drivers: List<Driver> = [] }

fn cause_of(part: Share, filters: Filter) -> Cause {
  // A cost that moves between kinds or teams doesn't change the company's bill, so it's no reason.
  if filters.choice(:payer) is none { return Cause { kind: none, source: :item(part.origin.item) } }

  kind = part.kind()
  match part.route {
    :shared(_, last, _) if kind != :unused => Cause { kind, source: :platform(last) }
    else => Cause { kind, source: :item(part.origin.item) }
  }
}

pub fn Explanation.total(self) -> Int { @extra_days_cost + @drivers.sum(driver => driver.change) }

// The drivers come largest first, whether they rose or fell.
pub fn explain(books: Ledger, earlier: Period, later: Period, filters: Filter) -> Explanation {
  claim result.total()
    == cents_where(books.entries, later, filters) - cents_where(books.entries, earlier, filters)
  claim is_in_proportion(
    result.extra_days_cost,
    cents_where(books.entries, earlier, filters),
    later.length() - earlier.length(),
    earlier.length(),
  )
  claim every driver in result.drivers { is_change_of_rate(driver, earlier, later) }

  pairs = pair_up(
    books.totals_by(earlier, filters, it => cause_of(it, filters)),
    books.totals_by(later, filters, it => cause_of(it, filters)),
  )

  // This is what each cause would have cost at its earlier daily rate.
  expected = scale(pairs.map(it => Size(it.before)), later.length(), earlier.length())
  extra_days_cost = expected.sum() - pairs.sum(it => it.before)

  var drivers = List<Driver>()
  for at, pair in pairs {
    invariant drivers.sum(it => it.change) == pairs[..at].sum(it => it.now) - expected[..at].sum()

    change = pair.now - expected[at]
    if change != 0 { drivers.push(Driver { ..pair, change }) }
  }

  drivers.sort_by(driver => -driver.change.abs())
  Explanation { extra_days_cost, drivers }
}

// Without its change, a cause would have cost the same each day as it did before.
spec fn is_change_of_rate(driver: Driver, earlier: Period, later: Period) -> Bool {
  is_in_proportion(driver.now - driver.change, driver.before, later.length(), earlier.length())
}

fn pair_up(before: Map<Cause, Int>, now: Map<Cause, Int>) -> List<Driver> {
  claim result.sum(it => it.before) == before.values().sum()
  claim result.sum(it => it.now) == now.values().sum()

  var pairs = Map<Cause, Driver>()
  for cause, cents in before {
    invariant pairs.values().sum(it => it.before) + _rest.entry_list().sum(it => it.value)
      == before.values().sum()
    invariant pairs.values().sum(it => it.now) == 0

    pairs.get_or_insert(cause, Driver { cause }).before += cents
  }

  for cause, cents in now {
    invariant pairs.values().sum(it => it.before) == before.values().sum()
    invariant pairs.values().sum(it => it.now) + _rest.entry_list().sum(it => it.value)
      == now.values().sum()

    pairs.get_or_insert(cause, Driver { cause }).now += cents
  }

  pairs.values()
}

pub data Outage { platform: Platform, period: Period, days: Int }

// Returns the outages that can have moved the matching costs between these periods. Platforms serve
// each other, so that includes those of a platform that no matching share names.
pub fn outages_behind(books: Ledger, periods: [Period], filters: Filter) -> List<Outage> {
  // A meter decides only where a shared cost goes, once it has been billed.
  if filters.facets.all(it => it is :service(_) | :intake(_)) { return [] }
  if not periods.any(period => has_shared_costs(books, period, filters)) { return [] }

  var found = List<Outage>()
  for platform in Platform.all {
    outages = periods.map(period => Outage {
      platform,
      period,
      days: books.bill.unmetered_days(platform, period).size,
    })

    // A platform that's never metered is no reason for a change.
    if outages.all(it => it.days == it.period.length()) { continue }
    found.append(outages.filter(it => it.days > 0))
  }

  found
}

fn has_shared_costs(books: Ledger, period: Period, filters: Filter) -> Bool {
  books.totals_by(period, filters, it => it.route is :shared(_, _, _)).has(true)
}
