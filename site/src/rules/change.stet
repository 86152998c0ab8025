// Explains the difference between two periods, as reasons that add up to it exactly.
import ./bill { Bill }
import ./company { Team }
import ./comparison { Change, Periods, stretched }
import ./driver { Driver, divides_by_use, is_change_of_rate }
import ./filter { Filter }
import ./ledger { Ledger, cents_where }
import ./lines { Cause, Line, before_for, cents_for, list_lines, now_for, really_paid }
import ./money { is_in_proportion }

// `calendar` is what the extra or missing days cost, at the earlier period's daily rates. If the
// drivers compare an estimate, then `outages` is the rest of the real change.
pub data Explanation {
  periods: Periods,
  calendar: Change,
  drivers: List<Driver>,
  outages: Change? = none,
}

pub fn Explanation.total(self) -> Int {
  @calendar.cents + @drivers.sum(driver => driver.change.cents) + (@outages?.cents else 0)
}

// This is for filters that choose no team.
pub fn explain(books: Ledger, periods: Periods, filters: Filter) -> Explanation {
  claim accounts_for(result, books, periods, filters)

  lines = list_lines(books, periods, filters)
  Explanation {
    periods,
    calendar: periods.extra_days(lines.map(line => line.cost)),
    drivers: find_drivers(lines, lines, periods, books.bill, none),
  }
}

// A team's drivers compare `estimate`, which is the same bill without its outages.
pub fn explain_to_team(
  books: Ledger,
  estimate: Ledger,
  periods: Periods,
  filters: Filter,
) -> Explanation {
  claim accounts_for(result, books, periods, filters)
  claim every driver in result.drivers {
    divides_by_use(driver, periods, estimate.bill, filters.team())
  }

  claim every driver in result.drivers {
    before = really_paid(books, periods.earlier, filters, driver.cause)
    now = really_paid(books, periods.later, filters, driver.cause)
    driver.paid.before == before
      and driver.paid.now == now
      and driver.is_estimate() == (driver.compared.before != before or driver.compared.now != now)
  }

  claim result.outages is some(rest)
    and rest.cents
      == beyond_calendar(books, periods, filters) - beyond_calendar(estimate, periods, filters)

  (real, estimated) = (list_lines(books, periods, filters), list_lines(estimate, periods, filters))
  real_costs = real.map(line => line.cost)
  Explanation {
    periods,
    calendar: periods.extra_days(real_costs),
    drivers: find_drivers(estimated, real, periods, estimate.bill, filters.team()),
    outages: periods.beyond_estimate(real_costs, estimated.map(line => line.cost)),
  }
}

spec fn accounts_for(found: Explanation, books: Ledger, periods: Periods, filters: Filter) -> Bool {
  before = cents_where(books.entries, periods.earlier, filters)
  found.total() == cents_where(books.entries, periods.later, filters) - before
    and is_in_proportion(
      found.calendar.cents,
      before,
      periods.later.length() - periods.earlier.length(),
      periods.earlier.length(),
    )
    and every driver in found.drivers { is_change_of_rate(driver, periods) }
}

// A ledger's change, without what's due to the periods' lengths.
spec fn beyond_calendar(books: Ledger, periods: Periods, filters: Filter) -> Int {
  cents_where(books.entries, periods.later, filters)
    - stretched(periods, cents_where(books.entries, periods.earlier, filters))
}

// The drivers compare `lines`, and `real` has what was paid. They come heaviest first.
fn find_drivers(
  lines: [Line],
  real: [Line],
  periods: Periods,
  metered: Bill,
  team: Team?,
) -> List<Driver> {
  claim every driver in result {
    driver.paid.before == before_for(real, driver.cause)
      and driver.paid.now == now_for(real, driver.cause)
  }

  claim result.sum(it => it.change.cents)
    == lines.sum(it => it.cost.cents.now)
      - stretched(periods, lines.sum(it => it.cost.cents.before))
  claim every driver in result {
    is_change_of_rate(driver, periods) and divides_by_use(driver, periods, metered, team)
  }

  groups = by_cause(lines)
  var drivers = List<Driver>(), carried = 0
  for at, group in groups {
    invariant carried == cost_before(groups[..at])
    invariant drivers.sum(it => it.change.cents)
      == cost_now(groups[..at]) - stretched(periods, carried)

    paid = cents_for(real, group.cause)
    driver = Driver(group.cause, group.lines, paid, carried, periods, metered, team)
    carried += driver.compared.before
    if driver.weight() != 0 { drivers.push(driver) }
  }

  drivers.sort_by(driver => -driver.weight())
  drivers
}

data Group { cause: Cause, lines: List<Line> = [] }

spec fn cost_before(groups: [Group]) -> Int {
  groups.sum(group => group.lines.sum(it => it.cost.cents.before))
}

spec fn cost_now(groups: [Group]) -> Int {
  groups.sum(group => group.lines.sum(it => it.cost.cents.now))
}

fn by_cause(lines: [Line]) -> List<Group> {
  claim cost_before(result) == lines.sum(it => it.cost.cents.before)
  claim cost_now(result) == lines.sum(it => it.cost.cents.now)

  var groups = Map<Cause, Group>()
  for at, line in lines {
    invariant cost_before(groups.values()) == lines[..at].sum(it => it.cost.cents.before)
    invariant cost_now(groups.values()) == lines[..at].sum(it => it.cost.cents.now)

    groups.get_or_insert(line.cause, Group { cause: line.cause }).lines.push(line)
  }

  groups.values()
}
