// The bill as the cloud provider sends it, and the usage that the platforms measured.
import ./calendar { Day, Period }
import ./company { Owner, Platform, Service }
import ./money { Cents, is_in_proportion, split }

pub const days_in_term = 365

pub data Reading { user: Owner, units: Size }

// One day's readings. A platform that recorded nothing may be missing, or have only zeros.
pub type Meters = Map<Platform, List<Reading>>

// What a prepaid plan offered on one day, and who drew on it.
pub data Coverage { yearly_price: Cents, capacity: Size, draws: List<Reading> } where capacity > 0

// Identifies a line of the bill, so that any share of it can be traced back.
pub data Origin { day: Day, item: Text, service: Service }

// The owner of a prepaid charge is whoever bought the plan.
pub data Charge { origin: Origin, cents: Cents, owner: Owner?, coverage: Coverage? = none }

pub data Bill { charges: List<Charge>, meters: Map<Day, Meters> }

// The part of a charge that falls to one owner, before any platform passes its costs along.
pub data Portion { owner: Owner?, cents: Cents, is_unused: Bool = false }

pub fn Bill.total(self, period: Period) -> Int {
  @charges.sum(charge => if period.has(charge.origin.day) { charge.cents } else { 0 })
}

pub fn Bill.meters_on(self, day: Day) -> Meters {
  // No other day's readings are borrowed.
  claim if @meters.get(day) is some(own) { identical(result, own) } else { result.size == 0 }

  @meters.get(day) else Map()
}

// Returns what one user took from a platform in a period.
pub fn Bill.usage_in(self, platform: Platform, user: Owner, period: Period) -> Int {
  period.days().sum(day => usage(@meters_on(day), platform, user))
}

pub fn Bill.plans_bought_by(self, buyer: Owner) -> Set<Text> {
  var names = Set<Text>()
  for charge in @charges {
    if charge.coverage is not none and charge.owner == buyer { names.add(charge.origin.item) }
  }

  names
}

pub fn Bill.unmetered_days(self, platform: Platform, period: Period) -> List<Day> {
  period.days().filter(day => total_usage(@meters_on(day), platform) == 0)
}

pub fn usage(meters: Meters, platform: Platform, user: Owner) -> Size {
  readings = meters.get(platform) else return 0
  readings.sum(reading => if reading.user == user { reading.units } else { 0 })
}

pub fn total_usage(meters: Meters, platform: Platform) -> Size {
  readings = meters.get(platform) else return 0
  readings.sum(reading => reading.units)
}

// Spreads a plan's price over its year, so that the month it was bought in doesn't bear it all.
pub fn daily_installments(yearly_price: Cents) -> List<Cents> {
  claim result.size == 365 and result.sum() == yearly_price
  claim every part in result { is_in_proportion(part, yearly_price, 1, 365) }

  split(yearly_price, List.filled(days_in_term, Size(1)))
}

pub fn Coverage.idle(self) -> Size { max(0, @capacity - @draws.sum(draw => draw.units)) }

// The hours that a day's cost is spread over. A plan that's overdrawn costs no more.
pub spec fn paid_hours(plan: Coverage) -> Int { max(plan.capacity, drawn_hours(plan)) }

pub spec fn drawn_hours(plan: Coverage) -> Int { plan.draws.sum(draw => draw.units) }

pub spec fn idle_hours(plan: Coverage) -> Int { paid_hours(plan) - drawn_hours(plan) }

// A plan has a portion for each draw, and a last one for its idle hours.
pub spec fn divides_plan(portions: [Portion], charge: Charge, plan: Coverage) -> Bool {
  portions.size == plan.draws.size + 1 and every at, portion in portions {
    if plan.draws.get(at) is some(draw) {
      portion.owner == draw.user
        and not portion.is_unused
        and is_in_proportion(portion.cents, charge.cents, draw.units, paid_hours(plan))
    } else {
      portion.owner == charge.owner
        and portion.is_unused
        and is_in_proportion(portion.cents, charge.cents, idle_hours(plan), paid_hours(plan))
    }
  }
}

// A prepaid charge falls to those who drew on the plan, and what nobody drew falls to its buyer.
pub fn Charge.portions(self) -> List<Portion> {
  claim result.sum(portion => portion.cents) == @cents
  claim every portion in result { not portion.is_unused or portion.owner == @owner }
  claim if @coverage is none { result == [Portion { owner: @owner, cents: @cents }] }
  claim if @coverage is some(plan) { divides_plan(result, self, plan) }

  coverage = @coverage else return [Portion { owner: @owner, cents: @cents }]
  hours = coverage.draws.map(draw => draw.units) + [coverage.idle()]
  parts = split(@cents, hours)

  // Without this step, the search is long and can fail.
  prove hours.sum() == paid_hours(coverage) and coverage.idle() == idle_hours(coverage)

  var portions = List<Portion>()
  for at, draw in coverage.draws {
    portions.push(Portion { owner: draw.user, cents: parts[at] })
  }

  portions.push(Portion { owner: @owner, cents: parts[coverage.draws.size], is_unused: true })
  portions
}
