// Invents half a year of charges and meter readings. The same seed always gives the same bill.
import random { Rng }
import ../rules/bill {
  Bill, Charge, Coverage, Meters, Origin, Reading, daily_installments, total_usage,
}
import ../rules/calendar { Day, day_count }
import ../rules/company { Owner, Platform }
import ./catalog { Item, Plan, usual_usage }
import ./trend { Shift, Trend }

type Series = cost(Item) | usage(Platform, Owner) | draw(Plan, Owner)
data Outage { platform: Platform, start: Int, length: Int }
type Inventor { rng: Rng, trends: Map<Series, Trend> = Map() }

pub fn invent_bill(seed: Int) -> Bill {
  var inventor = Inventor { rng: random.new(seed) }
  inventor.abandon_reserved_gpus()
  outages = [inventor.outage(40, 110), inventor.outage(154, 172)]

  var charges = List<Charge>(), meters = Map<Day, Meters>()
  for day in 0..day_count {
    var used = inventor.usage(day)
    for item in Item.all { charges.push(inventor.charge(item, day, used)) }
    for plan in Plan.all { charges.push(inventor.prepaid_charge(plan, day)) }

    // A platform goes on costing money while its meter is out.
    used.retain((platform, _) => not outages.any(outage => outage.covers(platform, day)))
    meters[day] = used
  }

  Bill { charges, meters }
}

// Every bill has this story: Discovery moves to newer GPUs, which the plan it bought doesn't cover.
fn Inventor.abandon_reserved_gpus(edit self) {
  start = 145 + @rng.below(12)
  usual = Trend.steady(edit @rng)
  @trends[:draw(:gpus, :team(:discovery))] = Trend { ..usual, shift: Shift { start, factor: 0.3 } }
  @trends[:cost(:model_training)] = Trend { ..usual, shift: Shift { start, factor: 2.3 } }
}

fn Inventor.outage(edit self, earliest: Day, latest: Day) -> Outage {
  metered = Platform.all.filter(platform => not usual_usage(platform).is_empty())
  Outage {
    platform: metered[@rng.below(metered.size)],
    start: earliest + @rng.below(latest - earliest),
    length: 3 + @rng.below(3),
  }
}

fn Outage.covers(self, platform: Platform, day: Day) -> Bool {
  @platform == platform and @start <= day < @start + @length
}

fn Inventor.sample(edit self, series: Series, usual: F64, day: Day) -> Size {
  if not @trends.has(series) {
    @trends[series] = match series {
      :draw(_, _) => Trend.steady(edit @rng)
      :cost(_) | :usage(_, _) => Trend.eventful(edit @rng)
    }
  }

  @trends[series].sample(usual, day, edit @rng)
}

fn Inventor.usage(edit self, day: Day) -> Meters {
  var meters: Meters = Map()
  for platform in Platform.all {
    for (user, usual) in usual_usage(platform) {
      units = @sample(:usage(platform, user), F64(usual), day)
      meters.get_or_insert(platform, []).push(Reading { user, units })
    }
  }

  meters
}

fn Inventor.charge(edit self, item: Item, day: Day, used: Meters) -> Charge {
  usual = F64(item.daily_dollars * 100) * load_factor(item.owner, used)
  Charge {
    origin: Origin { day, item: item.label, service: item.service },
    cents: @sample(:cost(item), usual, day),
    owner: item.owner,
  }
}

// Half of a platform's cost is fixed, and half follows how much it's used.
fn load_factor(owner: Owner?, used: Meters) -> F64 {
  some(:platform(platform)) = owner else return 1.0
  usual = usual_usage(platform).sum(((_, units)) => units)
  if usual == 0 { 1.0 } else { 0.5 + 0.5 * F64(total_usage(used, platform)) / F64(usual) }
}

fn Inventor.prepaid_charge(edit self, plan: Plan, day: Day) -> Charge {
  var draws = List<Reading>(), left = plan.capacity
  for (user, usual) in plan.usual_draws() {
    units = min(left, @sample(:draw(plan, user), F64(usual), day))
    draws.push(Reading { user, units })
    left -= units
  }

  yearly_price = plan.yearly_dollars * 100
  Charge {
    origin: Origin { day, item: plan.label, service: plan.service },
    cents: daily_installments(yearly_price)[plan.days_run + day],
    owner: plan.buyer,
    coverage: Coverage { yearly_price, capacity: plan.capacity, draws },
  }
}
