// The bill as if no meter had been out. It only explains a change, and nobody is charged by it.
import ./bill { Bill, Meters, total_usage }
import ./calendar { Day, day_count }
import ./company { Platform }

pub fn without_outages(original: Bill) -> Bill {
  claim identical(result.charges, original.charges)
  claim every day: Day {
    identical(result.meters_on(day), estimated_meters(original, day))
  }

  var meters = Map<Day, Meters>()
  for day in 0..day_count { meters[day] = estimated_meters(original, day) }

  Bill { charges: original.charges, meters }
}

fn estimated_meters(original: Bill, day: Day) -> Meters {
  claim every platform: Platform {
    source = stand_in(original, platform, day) else day
    result.get(platform) == original.meters_on(source).get(platform)
  }

  var meters = original.meters_on(day)
  for platform in Platform.all {
    other = stand_in(original, platform, day) else continue
    meters[platform] = original.meters[other][platform]
  }

  meters
}

// Returns the day whose readings a platform takes, if it has none of its own.
fn stand_in(original: Bill, platform: Platform, day: Day) -> Day? {
  claim (result is not none) == is_outage(original, platform, day)
  claim if result is some(found) {
    can_stand_in(original, platform, found, day) and every other: Day {
      if can_stand_in(original, platform, other, day) {
        if other < day { other <= found < day } else { found <= other }
      }
    }
  }

  if is_metered(original, platform, day) { return none }
  (week, weekday) = (day / 7, day % 7)
  for earlier in reverse 0..week {
    if is_metered(original, platform, earlier * 7 + weekday) { return earlier * 7 + weekday }
  }

  for later in week + 1..day_count / 7 {
    if is_metered(original, platform, later * 7 + weekday) { return later * 7 + weekday }
  }

  none
}

fn is_metered(original: Bill, platform: Platform, day: Day) -> Bool {
  original.meters.get(day) is some(meters) and total_usage(meters, platform) > 0
}

spec fn can_stand_in(original: Bill, platform: Platform, other: Day, day: Day) -> Bool {
  other % 7 == day % 7 and total_usage(original.meters_on(other), platform) > 0
}

// A platform that's never metered on this weekday has no meter to be out.
pub spec fn is_outage(original: Bill, platform: Platform, day: Day) -> Bool {
  total_usage(original.meters_on(day), platform) == 0
    and any other: Day { can_stand_in(original, platform, other, day) }
}
