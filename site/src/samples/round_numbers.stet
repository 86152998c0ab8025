// A bill that's small enough to check by hand. Every day is the same, except that Search moves work
// off its GPU plan on May 1, and Monitoring records no usage on May 11 and 12.
import ../rules/bill { Bill, Charge, Coverage, Meters, Origin, Reading, daily_installments }
import ../rules/calendar { Day, day_count }
import ../rules/company { Owner, Service }
import ../rules/money { Cents }

const may_1 = 151
const outage_days = [161, 162]
const plan_price = 36_500_00
const installments = daily_installments(plan_price)

pub fn round_numbers_bill() -> Bill {
  var charges = List<Charge>(), meters = Map<Day, Meters>()
  for day in 0..day_count {
    charges.append(charges_on(day))
    meters[day] = meters_on(day)
  }

  Bill { charges, meters }
}

fn charges_on(day: Day) -> List<Charge> {
  [
    charge(
      day,
      "Search servers",
      :compute,
      :team(:search),
      if day < may_1 { 100_00 } else { 150_00 },
    ),
    charge(day, "Orders database", :databases, :team(:checkout), 200_00),
    charge(day, "Cluster nodes", :compute, :platform(:kubernetes), 300_00),
    charge(day, "Log storage", :storage, :platform(:monitoring), 60_00),
    charge(day, "VPN gateways", :network, :platform(:legacy_vpn), 10_00),
    charge(day, "Forgotten disks", :storage, none, 5_00),
    gpu_plan(day),
  ]
}

fn charge(day: Day, item: Str, service: Service, owner: Owner?, cents: Cents) -> Charge {
  Charge { origin: Origin { day, item, service }, owner, cents }
}

fn gpu_plan(day: Day) -> Charge {
  draws: List<Reading> = [
    Reading { user: :team(:search), units: if day < may_1 { 6 } else { 3 } },
    Reading { user: :team(:checkout), units: 2 },
  ]
  Charge {
    ..charge(day, "Reserved GPUs", :gpu_plan, :team(:search), installments[day]),
    coverage: Coverage { yearly_price: plan_price, capacity: 10, draws },
  }
}

fn meters_on(day: Day) -> Meters {
  var meters: Meters = Map()
  meters[:kubernetes] = [
    Reading { user: :team(:search), units: 30 },
    Reading { user: :team(:checkout), units: 10 },
    Reading { user: :platform(:monitoring), units: 40 },
  ]
  if not outage_days.has(day) {
    meters[:monitoring] = [
      Reading { user: :team(:search), units: 10 },
      Reading { user: :team(:checkout), units: 40 },
      Reading { user: :platform(:kubernetes), units: 50 },
    ]
  }

  meters
}
