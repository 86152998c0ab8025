// Explains the difference between two periods, as reasons that add up to it exactly.
import ./bill { Bill }
import ./calendar { Period }
import ./company { Platform, Team }
import ./comparison { Change, Cost, Periods }
import ./filter { Filter }
import ./ledger { Ledger, cents_where }
import ./money { is_in_proportion, prorate }
import ./share { Kind, Share }

// A team knows an inherited cost by the platform that it came from, and any other by its own name.
pub type Source = item(Text) | platform(Platform) | own_plan(Text)
pub data Cause { kind: Kind?, source: Source }

// What a team used of a platform in each period.
pub data Units { before: Int, now: Int }

// How a team's reason divides, if it does.
pub type Parts =
  | whole
  | usage(own_use: Int, price: Int, units: Units)
  | hours(drawn: Int, idle: Int)

// `change` leaves out what's due only to the periods' lengths.
pub type Driver {
  pub readonly cause: Cause,
  pub readonly before: Int,
  pub readonly now: Int,
  pub readonly change: Change,
  pub readonly parts: Parts,
}
  claim if @parts is :usage(own_use, price, _) { own_use + price == @change.cents }
  claim if @parts is :hours(drawn, idle) { drawn + idle == @change.cents }

// `calendar` is what the extra or missing days cost, at the earlier period's daily rates. If the
// drivers compare an estimate, then `outages` is the rest of the real change.
pub data Explanation {
  periods: Periods,
  calendar: Change,
  drivers: List<Driver>,
  outages: Change? = none,
}

// What one charge cost for one cause.
data Line { cause: Cause, is_unused: Bool, cost: Cost }

fn cause_of(part: Share, filters: Filter, own_plans: Set<Text>) -> Cause {
  // A cost that moves between kinds or teams doesn't change the company's bill, so it's no reason.
  if filters.choice(:payer) is none { return Cause { kind: none, source: :item(part.origin.item) } }

  kind = part.kind()
  match part.route {
    :shared(_, last, _) if kind != :unused => Cause { kind, source: :platform(last) }
    :direct(_) if own_plans.has(part.origin.item) => Cause {
      kind: none,
      source: :own_plan(part.origin.item),
    }
    else => Cause { kind, source: :item(part.origin.item) }
  }
}

pub fn Explanation.total(self) -> Int {
  @calendar.cents + @drivers.sum(driver => driver.change.cents) + (@outages?.cents else 0)
}

// This is for filters that choose no team.
pub fn explain(books: Ledger, earlier: Period, later: Period, filters: Filter) -> Explanation {
  claim accounts_for(result, books, earlier, later, filters)

  periods = Periods { earlier, later }
  lines = list_lines(books, periods, filters)
  Explanation {
    periods,
    calendar: periods.extra_days(lines.map(line => line.cost)),
    drivers: find_drivers(lines, periods, books.bill, none),
  }
}

// A team's drivers compare `estimate`, which is the same bill without its outages.
pub fn explain_to_team(
  books: Ledger,
  estimate: Ledger,
  earlier: Period,
  later: Period,
  filters: Filter,
) -> Explanation {
  claim accounts_for(result, books, earlier, later, filters)

  periods = Periods { earlier, later }
  real = list_lines(books, periods, filters).map(line => line.cost)
  estimated = list_lines(estimate, periods, filters)
  Explanation {
    periods,
    calendar: periods.extra_days(real),
    drivers: find_drivers(estimated, periods, estimate.bill, filters.team()),
    outages: periods.beyond_estimate(real, estimated.map(line => line.cost)),
  }
}

spec fn accounts_for(
  found: Explanation,
  books: Ledger,
  earlier: Period,
  later: Period,
  filters: Filter,
) -> Bool {
  before = cents_where(books.entries, earlier, filters)
  found.total() == cents_where(books.entries, later, filters) - before
    and is_in_proportion(
      found.calendar.cents,
      before,
      later.length() - earlier.length(),
      earlier.length(),
    )
    and every driver in found.drivers { is_change_of_rate(driver, earlier, later) }
}

// Without its change, a cause would have cost the same each day as it did before.
spec fn is_change_of_rate(driver: Driver, earlier: Period, later: Period) -> Bool {
  is_in_proportion(
    driver.now - driver.change.cents,
    driver.before,
    later.length(),
    earlier.length(),
  )
}

// Each line has the cost of just one of the periods.
fn list_lines(books: Ledger, periods: Periods, filters: Filter) -> List<Line> {
  claim result.sum(it => it.cost.before) == cents_where(books.entries, periods.earlier, filters)
  claim result.sum(it => it.cost.now) == cents_where(books.entries, periods.later, filters)

  own_plans = filters.team().map(team => books.bill.plans_bought_by(:team(team))) else Set()
  before = line_totals(books, periods.earlier, filters, own_plans)
  now = line_totals(books, periods.later, filters, own_plans)
  before.map(((cause, is_unused, item), cents) => Line {
    cause,
    is_unused,
    cost: Cost { item, before: cents },
  })
    + now.map(((cause, is_unused, item), cents) => Line {
      cause,
      is_unused,
      cost: Cost { item, now: cents },
    })
}

fn line_totals(
  books: Ledger,
  period: Period,
  filters: Filter,
  own_plans: Set<Text>,
) -> Map<(Cause, Bool, Text), Int> {
  books.totals_by(
    period,
    filters,
    it => (cause_of(it, filters, own_plans), it.is_unused, it.origin.item),
  )
}

// The drivers come heaviest first.
fn find_drivers(lines: [Line], periods: Periods, metered: Bill, team: Team?) -> List<Driver> {
  var by_cause = Map<Cause, List<Line>>()
  for line in lines { by_cause.get_or_insert(line.cause, []).push(line) }

  var drivers = List<Driver>(), carried = 0
  for cause, own_lines in by_cause {
    costs = own_lines.map(line => line.cost)
    (before, now) = (costs.sum(it => it.before), costs.sum(it => it.now))
    change = periods.change_of_rate(costs, carried)
    parts: Parts = match (cause.source, team) {
      (:platform(platform), some(user)) =>
        use_and_price(change.cents, before, units_used(metered, platform, user, periods), periods)
      (:own_plan(_), _) => drawn_and_idle(change.cents, own_lines, carried, periods)
      else => :whole
    }

    driver = Driver { cause, before, now, change, parts }
    if driver.weight() != 0 { drivers.push(driver) }
    carried += before
  }

  drivers.sort_by(driver => -driver.weight())
  drivers
}

// Parts that cancel still matter, so a driver weighs as much as its whole or its largest part.
fn Driver.weight(self) -> Int {
  largest_part = match @parts {
    :whole => 0
    :usage(own_use, price, _) => max(own_use.abs(), price.abs())
    :hours(drawn, idle) => max(drawn.abs(), idle.abs())
  }

  max(@change.cents.abs(), largest_part)
}

fn units_used(metered: Bill, platform: Platform, team: Team, periods: Periods) -> Units {
  Units {
    before: metered.usage_in(platform, :team(team), periods.earlier),
    now: metered.usage_in(platform, :team(team), periods.later),
  }
}

fn use_and_price(change: Int, earlier_cost: Int, units: Units, periods: Periods) -> Parts {
  if units.before == 0 { return :usage(change, 0, units) }

  // The extra units are kept multiplied by the earlier days, so that there's only one rounding.
  (days, earlier_days) = (periods.later.length(), periods.earlier.length())
  extra_units = units.now * earlier_days - units.before * days
  own_use = prorate(earlier_cost, extra_units, units.before * earlier_days)
  :usage(own_use, change - own_use, units)
}

fn drawn_and_idle(change: Int, lines: [Line], carried: Int, periods: Periods) -> Parts {
  idle_costs = lines.filter(line => line.is_unused).map(line => line.cost)
  idle = periods.change_of_rate(idle_costs, carried).cents
  :hours(change - idle, idle)
}

// Whose doing a change was.
pub data Answer { own_spending: Int, platform_prices: Int, meter_outages: Int, calendar: Int }

// Only a team's explanation has an answer.
pub fn Explanation.answer(self) -> Answer? {
  claim (result is none) == (@outages is none)
  claim if result is some(sums) {
    sums.own_spending + sums.platform_prices + sums.meter_outages + sums.calendar == @total()
      and sums.meter_outages == @outages?.cents
      and sums.calendar == @calendar.cents
  }

  Answer {
    own_spending: @drivers.sum(driver => driver.own_spending()),
    platform_prices: @drivers.sum(driver => driver.platform_price()),
    meter_outages: (try @outages).cents,
    calendar: @calendar.cents,
  }
}

fn Driver.own_spending(self) -> Int {
  match @parts {
    :usage(own_use, _, _) => own_use
    :hours(drawn, idle) => drawn + idle
    :whole => if @cause.kind == :unused { 0 } else { @change.cents }
  }
}

// A team's own idle hours are part of its plan, so any others were passed on by a platform.
fn Driver.platform_price(self) -> Int {
  match @parts {
    :usage(_, price, _) => price
    :hours(_, _) => 0
    :whole => if @cause.kind == :unused { @change.cents } else { 0 }
  }
}

pub data Outage { platform: Platform, period: Period, days: Int }

// Returns the outages that can have moved the matching costs between these periods. Platforms serve
// each other, so that includes those of a platform that no matching share names.
pub fn outages_behind(books: Ledger, periods: [Period], filters: Filter) -> List<Outage> {
  // A meter decides only where a shared cost goes, once it has been billed.
  if filters.facets.all(it => it is :service(_) | :intake(_)) { return [] }
  if not periods.any(period => has_shared_costs(books, period, filters)) { return [] }

  var found = List<Outage>()
  for platform in Platform.all {
    outages = periods.map(period => Outage {
      platform,
      period,
      days: books.bill.unmetered_days(platform, period).size,
    })

    // A platform that's never metered is no reason for a change.
    if outages.all(it => it.days == it.period.length()) { continue }
    found.append(outages.filter(it => it.days > 0))
  }

  found
}

fn has_shared_costs(books: Ledger, period: Period, filters: Filter) -> Bool {
  books.totals_by(period, filters, it => it.route is :shared(_, _, _)).has(true)
}
