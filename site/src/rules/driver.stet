// One cause's part in a change, and how that divides.
import ./bill { Bill }
import ./company { Platform, Team }
import ./comparison { Change, Pair, Periods, stretched }
import ./lines { Cause, Line }
import ./money { is_in_proportion, prorate }

// How a team's reason divides, if it does. `units` is what the team used of the platform.
pub type Parts = whole | usage(own_use: Int, price: Int, units: Pair) | hours(drawn: Int, idle: Int)

// `change` leaves out what's due only to the periods' lengths. It's worked out from the costs in
// `compared`, which for a team are estimates, and `paid` has the real ones.
pub type Driver {
  pub readonly cause: Cause,
  pub readonly compared: Pair,
  pub readonly paid: Pair,
  pub readonly change: Change,
  pub readonly parts: Parts,
}
  claim if @parts is :usage(own_use, price, _) { own_use + price == @change.cents }
  claim if @parts is :hours(drawn, idle) { drawn + idle == @change.cents }

// Without its change, a cause would have cost the same each day as it did before.
pub spec fn is_change_of_rate(driver: Driver, periods: Periods) -> Bool {
  is_in_proportion(
    driver.compared.now - driver.change.cents,
    driver.compared.before,
    periods.later.length(),
    periods.earlier.length(),
  )
}

// A team's own use of a platform is its extra units at the earlier price, to within a cent.
pub spec fn divides_by_use(driver: Driver, periods: Periods, metered: Bill, team: Team?) -> Bool {
  (:inherited(platform), some(user)) = (driver.cause, team) else return true
  :usage(own_use, _, units) = driver.parts else return false
  units.before == metered.usage_in(platform, :team(user), periods.earlier)
    and units.now == metered.usage_in(platform, :team(user), periods.later)
    and is_own_use(own_use, driver.change.cents, driver.compared.before, units, periods)
}

spec fn is_own_use(
  cents: Int,
  change: Int,
  earlier_cost: Int,
  units: Pair,
  periods: Periods,
) -> Bool {
  if units.before == 0 { return cents == change }
  (days, earlier_days) = (periods.later.length(), periods.earlier.length())

  // A team whose units a day held steady isn't blamed for even a cent.
  if units.now * earlier_days == units.before * days { return cents == 0 }
  is_in_proportion(
    cents,
    earlier_cost,
    units.now * earlier_days - units.before * days,
    units.before * earlier_days,
  )
}

// `carried` is the earlier cost of the drivers before this one, whose rounding it takes up.
pub fn Driver.new(
  cause: Cause,
  lines: [Line],
  paid: Pair,
  carried: Int,
  periods: Periods,
  metered: Bill,
  team: Team?,
) -> Driver {
  claim result.cause == cause and result.paid == paid
  claim result.compared.before == lines.sum(it => it.cost.cents.before)
    and result.compared.now == lines.sum(it => it.cost.cents.now)
  claim result.compared.now - result.change.cents
    == stretched(periods, carried + result.compared.before) - stretched(periods, carried)
  claim is_change_of_rate(result, periods) and divides_by_use(result, periods, metered, team)

  costs = lines.map(line => line.cost)
  compared = Pair { before: costs.sum(it => it.cents.before), now: costs.sum(it => it.cents.now) }
  change = periods.change_of_rate(costs, carried)
  parts: Parts = match (cause, team) {
    (:inherited(platform), some(user)) => use_and_price(
      change.cents,
      compared.before,
      units_used(metered, platform, user, periods),
      periods,
    )
    (:own_plan(_), _) => drawn_and_idle(change.cents, lines, carried, periods)
    else => :whole
  }

  Driver { cause, compared, paid, change, parts }
}

pub fn Driver.is_estimate(self) -> Bool { @paid != @compared }

fn units_used(metered: Bill, platform: Platform, team: Team, periods: Periods) -> Pair {
  Pair {
    before: metered.usage_in(platform, :team(team), periods.earlier),
    now: metered.usage_in(platform, :team(team), periods.later),
  }
}

fn use_and_price(change: Int, earlier_cost: Int, units: Pair, periods: Periods) -> Parts {
  claim result is :usage(own, price, used)
    and own + price == change
    and used == units
    and is_own_use(own, change, earlier_cost, units, periods)

  if units.before == 0 { return :usage(change, 0, units) }

  // The extra units are kept multiplied by the earlier days, so that there's only one rounding.
  (days, earlier_days) = (periods.later.length(), periods.earlier.length())
  extra_units = units.now * earlier_days - units.before * days
  own_use = prorate(earlier_cost, extra_units, units.before * earlier_days)
  :usage(own_use, change - own_use, units)
}

fn drawn_and_idle(change: Int, lines: [Line], carried: Int, periods: Periods) -> Parts {
  idle_costs = lines.filter(line => line.is_unused).map(line => line.cost)
  idle = periods.change_of_rate(idle_costs, carried).cents
  :hours(change - idle, idle)
}

// Parts that cancel still matter, so a driver weighs as much as its whole or its largest part.
pub fn Driver.weight(self) -> Int {
  largest_part = match @parts {
    :whole => 0
    :usage(own_use, price, _) => max(own_use.abs(), price.abs())
    :hours(drawn, idle) => max(drawn.abs(), idle.abs())
  }

  max(@change.cents.abs(), largest_part)
}
