// The bill as if no meter had been out. It only explains a change, and nobody is charged by it.
import ./bill { Bill, Meters, Reading, total_usage }
import ./calendar { Day, day_count }
import ./company { Platform }

pub fn without_outages(original: Bill) -> Bill {
  claim identical(result.charges, original.charges)
  claim every day: Day {
    result.meters.get(day) is some(filled) and fills_outages(filled, original, day)
  }

  days = List.filled_by(day_count, day => estimated_meters(original, day))
  var meters = Map<Day, Meters>()
  for day, filled in days { meters[day] = filled }

  prove every day: Day {
    meters.get(day) is some(filled) and identical(filled, days[day])
  }

  Bill { charges: original.charges, meters }
}

fn estimated_meters(original: Bill, day: Day) -> Meters {
  claim fills_outages(result, original, day)

  var meters = original.meters_on(day)
  for at, platform in Platform.all {
    invariant every it: Platform {
      if Int(it) < at {
        is_filled(meters.get(it), original, it, day)
      } else {
        meters.get(it) == original.meters_on(day).get(it)
      }
    }

    other = stand_in(original, platform, day) else continue
    meters[platform] = original.meters[other][platform]
  }

  meters
}

// Returns the day whose readings a platform takes, if it has none of its own.
fn stand_in(original: Bill, platform: Platform, day: Day) -> Day? {
  claim (result is not none) == is_outage(original, platform, day)
  claim if result is some(found) { is_nearest(original, platform, found, day) }

  if is_metered(original, platform, day) { return none }
  (week, weekday) = (day / 7, day % 7)
  for earlier in reverse 0..week {
    if is_metered(original, platform, earlier * 7 + weekday) { return earlier * 7 + weekday }
  }

  for later in week + 1..day_count / 7 {
    if is_metered(original, platform, later * 7 + weekday) { return later * 7 + weekday }
  }

  none
}

fn is_metered(original: Bill, platform: Platform, day: Day) -> Bool {
  original.meters.get(day) is some(meters) and total_usage(meters, platform) > 0
}

spec fn can_stand_in(original: Bill, platform: Platform, other: Day, day: Day) -> Bool {
  other % 7 == day % 7 and total_usage(original.meters_on(other), platform) > 0
}

// A platform that's never metered on this weekday has no meter to be out.
pub spec fn is_outage(original: Bill, platform: Platform, day: Day) -> Bool {
  total_usage(original.meters_on(day), platform) == 0
    and any other: Day { can_stand_in(original, platform, other, day) }
}

// Any earlier day comes before any later one.
spec fn is_nearest(original: Bill, platform: Platform, found: Day, day: Day) -> Bool {
  can_stand_in(original, platform, found, day) and every other: Day {
    if can_stand_in(original, platform, other, day) {
      if other < day { other <= found < day } else { found <= other }
    }
  }
}

spec fn fills_outages(filled: Meters, original: Bill, day: Day) -> Bool {
  opaque

  has_outage = any platform: Platform { is_outage(original, platform, day) }
  (has_outage or identical(filled, original.meters_on(day)))
    and every platform: Platform { is_filled(filled.get(platform), original, platform, day) }
}

spec fn is_filled(
  readings: read List<Reading>?,
  original: Bill,
  platform: Platform,
  day: Day,
) -> Bool {
  opaque

  if not is_outage(original, platform, day) {
    return readings == original.meters_on(day).get(platform)
  }

  any other: Day {
    is_nearest(original, platform, other, day)
      and readings == original.meters_on(other).get(platform)
  }
}
