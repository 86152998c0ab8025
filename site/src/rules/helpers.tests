// The pieces that the rules' tests build their little bills from.
import ./bill { Charge, Coverage, Meters, Origin, Reading, days_in_term }
import ./calendar { Day, Period }
import ./company { Owner, Platform, Team }
import ./comparison { Periods }
import ./filter { Filter }
import ./money { Cents }

pub const unassigned_filter = Filter.only(:payer(:nobody))

pub fn team_filter(team: Team) -> Filter { Filter.only(:payer(:team(team))) }

// A period and the one before it.
pub fn up_to(later: Period) -> Periods {
  Periods.ending_with(later) else panic("the period has a past")
}

// An ordinary charge, which is called "Nodes" unless a test needs to tell several apart.
pub fn nodes(day: Day, owner: Owner?, cents: Cents, item: Str = "Nodes") -> Charge {
  Charge { origin: Origin { day, item, service: :compute }, cents, owner }
}

// One day of a prepaid plan, which is called "Plan". Each draw is a user and its hours.
pub fn prepaid(
  day: Day,
  buyer: Owner?,
  cents: Cents,
  draws: [(Owner, Size)],
  capacity: Size = 10,
) -> Charge {
  Charge {
    origin: Origin { day, item: "Plan", service: :compute_plan },
    cents,
    owner: buyer,
    coverage: Coverage {
      yearly_price: cents * days_in_term,
      capacity,
      draws: draws.map(((user, units)) => Reading { user, units }),
    },
  }
}

// Kubernetes bought this $10 plan, and drew 6 of its 10 hours.
pub const kubernetes_plan = prepaid(0, :platform(:kubernetes), 10_00, [(:platform(:kubernetes), 6)])

// Each row is a platform, one of its users, and how much that one used.
pub fn meters_of(rows: [(Platform, Owner, Size)]) -> Meters {
  var meters: Meters = Map()
  for (platform, user, units) in rows {
    meters.get_or_insert(platform, []).push(Reading { user, units })
  }

  meters
}

// A test draws its units as u32s, since a day's readings have to add up to a Size.
pub fn generated_meters(rows: [(Platform, Owner, u32)]) -> Meters {
  meters_of(rows.map(((platform, user, units)) => (platform, user, Size(units))))
}
