// One cause's part in a change, and whose doing that was.
import ./bill { Bill }
import ./company { Platform, Team }
import ./comparison { Change, Cost, Periods }
import ./money { prorate }
import ./share { Kind }

// A team knows an inherited cost by the platform that it came from, and any other by its own name.
pub type Source = item(Text) | platform(Platform) | own_plan(Text)
pub data Cause { kind: Kind?, source: Source }

// What a team used of a platform in each period.
pub data Units { before: Int, now: Int }

// How a team's reason divides, if it does.
pub type Parts =
  | whole
  | usage(own_use: Int, price: Int, units: Units)
  | hours(drawn: Int, idle: Int)

// `change` leaves out what's due only to the periods' lengths.
pub type Driver {
  pub readonly cause: Cause,
  pub readonly before: Int,
  pub readonly now: Int,
  pub readonly change: Change,
  pub readonly parts: Parts,
}
  claim if @parts is :usage(own_use, price, _) { own_use + price == @change.cents }
  claim if @parts is :hours(drawn, idle) { drawn + idle == @change.cents }

// What one charge cost for one cause.
pub data Line { cause: Cause, is_unused: Bool, cost: Cost }

// `carried` is the earlier cost of the drivers before this one, whose rounding it takes up.
pub fn Driver.new(
  cause: Cause,
  lines: [Line],
  carried: Int,
  periods: Periods,
  metered: Bill,
  team: Team?,
) -> Driver {
  costs = lines.map(line => line.cost)
  (before, now) = (costs.sum(it => it.before), costs.sum(it => it.now))
  change = periods.change_of_rate(costs, carried)
  parts: Parts = match (cause.source, team) {
    (:platform(platform), some(user)) =>
      use_and_price(change.cents, before, units_used(metered, platform, user, periods), periods)
    (:own_plan(_), _) => drawn_and_idle(change.cents, lines, carried, periods)
    else => :whole
  }

  Driver { cause, before, now, change, parts }
}

fn units_used(metered: Bill, platform: Platform, team: Team, periods: Periods) -> Units {
  Units {
    before: metered.usage_in(platform, :team(team), periods.earlier),
    now: metered.usage_in(platform, :team(team), periods.later),
  }
}

fn use_and_price(change: Int, earlier_cost: Int, units: Units, periods: Periods) -> Parts {
  if units.before == 0 { return :usage(change, 0, units) }

  // The extra units are kept multiplied by the earlier days, so that there's only one rounding.
  (days, earlier_days) = (periods.later.length(), periods.earlier.length())
  extra_units = units.now * earlier_days - units.before * days
  own_use = prorate(earlier_cost, extra_units, units.before * earlier_days)
  :usage(own_use, change - own_use, units)
}

fn drawn_and_idle(change: Int, lines: [Line], carried: Int, periods: Periods) -> Parts {
  idle_costs = lines.filter(line => line.is_unused).map(line => line.cost)
  idle = periods.change_of_rate(idle_costs, carried).cents
  :hours(change - idle, idle)
}

// Parts that cancel still matter, so a driver weighs as much as its whole or its largest part.
pub fn Driver.weight(self) -> Int {
  largest_part = match @parts {
    :whole => 0
    :usage(own_use, price, _) => max(own_use.abs(), price.abs())
    :hours(drawn, idle) => max(drawn.abs(), idle.abs())
  }

  max(@change.cents.abs(), largest_part)
}

pub fn Driver.own_spending(self) -> Int {
  match @parts {
    :usage(own_use, _, _) => own_use
    :hours(drawn, idle) => drawn + idle
    :whole => if @cause.kind == :unused { 0 } else { @change.cents }
  }
}

// A team's own idle hours are part of its plan, so any others were passed on by a platform.
pub fn Driver.platform_price(self) -> Int {
  match @parts {
    :usage(_, price, _) => price
    :hours(_, _) => 0
    :whole => if @cause.kind == :unused { @change.cents } else { 0 }
  }
}
