// Finds the meter outages that an answer should name.
import ./bill { Bill }
import ./calendar { Period }
import ./company { Platform }
import ./comparison { Periods }
import ./filter { Dimension, Filter }
import ./ledger { Ledger }

pub data Outage { platform: Platform, period: Period, days: Int }

// Returns the outages that can have moved the matching costs between these periods. Platforms serve
// each other, so that includes those of a platform that they can reach, but no matching share
// names.
pub fn outages_behind(books: Ledger, periods: Periods, filters: Filter) -> List<Outage> {
  // A meter decides only where a shared cost goes, once it has been billed.
  if filters.facets.all(it => it is :service(_) | :intake(_)) { return [] }

  reached = reached_from(billed_platforms(books, periods, filters), books.bill, periods)
  var found = List<Outage>()
  for platform in Platform.all {
    if not reached.has(platform) { continue }
    outages = periods.both().map(period => Outage {
      platform,
      period,
      days: books.bill.unmetered_days(platform, period).size,
    })

    // A platform that's never metered is no reason for a change.
    if outages.all(it => it.days == it.period.length()) { continue }
    found.append(outages.filter(it => it.days > 0))
  }

  found
}

fn billed_platforms(books: Ledger, periods: Periods, filters: Filter) -> List<Platform> {
  intakes = periods.both().flat_map(
    period => books.totals_by(period, filters, it => Dimension.intake.facet_of(it)).keys()
  )
  Platform.all.filter(platform => intakes.has(:intake(:platform(platform))))
}

// Returns these platforms, and every other that a chain of the periods' readings leads to.
fn reached_from(starts: [Platform], original: Bill, periods: Periods) -> List<Platform> {
  var reached: List<Platform> = starts, followed = 0
  while followed < reached.size {
    platform = reached[followed]
    users = Platform.all.filter(
      user => not reached.has(user)
        and periods.both().any(period => original.usage_in(platform, :platform(user), period) > 0)
    )
    reached.append(users)
    followed += 1
  }

  reached
}
