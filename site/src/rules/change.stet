// Explains the difference between two periods, as reasons that add up to it exactly.
import ./bill { Bill }
import ./calendar { Period }
import ./company { Team }
import ./comparison { Change, Cost, Pair, Periods, stretched }
import ./driver { Cause, Driver, Line, divides_by_use, is_change_of_rate }
import ./filter { Filter }
import ./ledger { Ledger, cents_in_period, cents_where }
import ./money { is_in_proportion }
import ./share { Share }

// `calendar` is what the extra or missing days cost, at the earlier period's daily rates. If the
// drivers compare an estimate, then `outages` is the rest of the real change.
pub data Explanation {
  periods: Periods,
  calendar: Change,
  drivers: List<Driver>,
  outages: Change? = none,
}

fn cause_of(part: Share, filters: Filter, own_plans: Set<Text>) -> Cause {
  item = part.origin.item

  // A cost that moves between kinds or teams doesn't change the company's bill, so it's no reason.
  if filters.choice(:payer) is none { return :charge(item) }

  match part.route {
    :untagged => :no_owner(item)
    :shared(_, last, none) => :unassigned_at(last)
    :direct(_) if own_plans.has(item) => :own_plan(item)
    _ if part.is_unused => :left_idle(item)
    :direct(_) => :direct(item)
    :shared(_, last, some(_)) => :inherited(last)
  }
}

pub fn Explanation.total(self) -> Int {
  @calendar.cents + @drivers.sum(driver => driver.change.cents) + (@outages?.cents else 0)
}

// This is for filters that choose no team.
pub fn explain(books: Ledger, periods: Periods, filters: Filter) -> Explanation {
  claim accounts_for(result, books, periods, filters)

  lines = list_lines(books, periods, filters)
  Explanation {
    periods,
    calendar: periods.extra_days(lines.map(line => line.cost)),
    drivers: find_drivers(lines, periods, books.bill, none),
  }
}

// A team's drivers compare `estimate`, which is the same bill without its outages.
pub fn explain_to_team(
  books: Ledger,
  estimate: Ledger,
  periods: Periods,
  filters: Filter,
) -> Explanation {
  claim accounts_for(result, books, periods, filters)
  claim every driver in result.drivers {
    divides_by_use(driver, periods, estimate.bill, filters.team())
  }

  claim every driver in result.drivers {
    before = really_paid(books, periods.earlier, filters, driver.cause)
    now = really_paid(books, periods.later, filters, driver.cause)
    driver.paid.before == before
      and driver.paid.now == now
      and driver.is_estimate() == (driver.compared.before != before or driver.compared.now != now)
  }

  claim result.outages is some(rest)
    and rest.cents
      == beyond_calendar(books, periods, filters) - beyond_calendar(estimate, periods, filters)

  real = list_lines(books, periods, filters).map(line => line.cost)
  estimated = list_lines(estimate, periods, filters)
  (paid_before, paid_now) =
    (paid_by_cause(books, periods.earlier, filters), paid_by_cause(books, periods.later, filters))
  drivers = find_drivers(estimated, periods, estimate.bill, filters.team())
    .map(it => it.beside(Pair {
      before: paid_before.get(it.cause) else 0,
      now: paid_now.get(it.cause) else 0,
    }))

  Explanation {
    periods,
    calendar: periods.extra_days(real),
    drivers,
    outages: periods.beyond_estimate(real, estimated.map(line => line.cost)),
  }
}

spec fn accounts_for(found: Explanation, books: Ledger, periods: Periods, filters: Filter) -> Bool {
  before = cents_where(books.entries, periods.earlier, filters)
  found.total() == cents_where(books.entries, periods.later, filters) - before
    and is_in_proportion(
      found.calendar.cents,
      before,
      periods.later.length() - periods.earlier.length(),
      periods.earlier.length(),
    )
    and every driver in found.drivers { is_change_of_rate(driver, periods) }
}

// A ledger's change, without what's due to the periods' lengths.
spec fn beyond_calendar(books: Ledger, periods: Periods, filters: Filter) -> Int {
  cents_where(books.entries, periods.later, filters)
    - stretched(periods, cents_where(books.entries, periods.earlier, filters))
}

spec fn really_paid(books: Ledger, period: Period, filters: Filter, cause: Cause) -> Int {
  own_plans = plans_of_team(books, filters)
  cents_in_period(
    books.entries,
    period,
    it => filters.matches(it) and cause_of(it, filters, own_plans) == cause,
  )
}

fn paid_by_cause(books: Ledger, period: Period, filters: Filter) -> Map<Cause, Int> {
  claim every cause: Cause {
    (result.get(cause) else 0) == really_paid(books, period, filters, cause)
  }

  own_plans = plans_of_team(books, filters)
  books.totals_by(period, filters, it => cause_of(it, filters, own_plans))
}

fn plans_of_team(books: Ledger, filters: Filter) -> Set<Text> {
  filters.team().map(team => books.bill.plans_bought_by(:team(team))) else Set()
}

// Each line has the cost of just one of the periods.
fn list_lines(books: Ledger, periods: Periods, filters: Filter) -> List<Line> {
  claim result.sum(it => it.cost.cents.before)
    == cents_where(books.entries, periods.earlier, filters)
  claim result.sum(it => it.cost.cents.now) == cents_where(books.entries, periods.later, filters)

  own_plans = plans_of_team(books, filters)
  before = books.totals_by(periods.earlier, filters, it => blank_line(it, filters, own_plans))
  now = books.totals_by(periods.later, filters, it => blank_line(it, filters, own_plans))
  before.map((line, cents) => Line {
    ..line,
    cost: Cost { item: line.cost.item, cents: Pair { before: cents } },
  })
    + now.map((line, cents) => Line {
      ..line,
      cost: Cost { item: line.cost.item, cents: Pair { now: cents } },
    })
}

// The line that a share belongs in, with no amount yet.
fn blank_line(part: Share, filters: Filter, own_plans: Set<Text>) -> Line {
  cause = cause_of(part, filters, own_plans)
  Line { cause, is_unused: part.is_unused, cost: Cost { item: part.origin.item } }
}

// The drivers come heaviest first.
fn find_drivers(lines: [Line], periods: Periods, metered: Bill, team: Team?) -> List<Driver> {
  claim result.sum(it => it.change.cents)
    == lines.sum(it => it.cost.cents.now)
      - stretched(periods, lines.sum(it => it.cost.cents.before))
  claim every driver in result {
    is_change_of_rate(driver, periods) and divides_by_use(driver, periods, metered, team)
  }

  groups = by_cause(lines)
  var drivers = List<Driver>(), carried = 0
  for at, group in groups {
    invariant carried == cost_before(groups[..at])
    invariant drivers.sum(it => it.change.cents)
      == cost_now(groups[..at]) - stretched(periods, carried)

    driver = Driver(group.cause, group.lines, carried, periods, metered, team)
    carried += driver.compared.before
    if driver.weight() != 0 { drivers.push(driver) }
  }

  drivers.sort_by(driver => -driver.weight())
  drivers
}

data Group { cause: Cause, lines: List<Line> = [] }

spec fn cost_before(groups: [Group]) -> Int {
  groups.sum(group => group.lines.sum(it => it.cost.cents.before))
}

spec fn cost_now(groups: [Group]) -> Int {
  groups.sum(group => group.lines.sum(it => it.cost.cents.now))
}

fn by_cause(lines: [Line]) -> List<Group> {
  claim cost_before(result) == lines.sum(it => it.cost.cents.before)
  claim cost_now(result) == lines.sum(it => it.cost.cents.now)

  var groups = Map<Cause, Group>()
  for at, line in lines {
    invariant cost_before(groups.values()) == lines[..at].sum(it => it.cost.cents.before)
    invariant cost_now(groups.values()) == lines[..at].sum(it => it.cost.cents.now)

    groups.get_or_insert(line.cause, Group { cause: line.cause }).lines.push(line)
  }

  groups.values()
}
