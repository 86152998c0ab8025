// What an explanation must never blame, for any bill at all.
import ./bill { Bill }
import ./calendar { Day, Period }
import ./change { explain_to_team }
import ./company { Platform }
import ./comparison { Periods }
import ./estimate { is_outage, without_outages }
import ./filter { Filter }
import ./ledger { Entry, Ledger, cents_where }

spec fn has_no_outage(original: Bill, period: Period) -> Bool {
  every day: Day {
    every platform: Platform { not (period.has(day) and is_outage(original, platform, day)) }
  }
}

pub proof fn working_meters_get_no_blame(original: Bill, periods: Periods, filters: Filter) {
  require has_no_outage(original, periods.earlier), has_no_outage(original, periods.later)
  claim if Ledger(original) returns books {
    if without_outages(original) returns filled {
      if Ledger(filled) returns estimate {
        if explain_to_team(books, estimate, periods, filters) returns found {
          found.outages?.cents == 0
        }
      }
    }
  }

  if Ledger(original) returns books {
    if without_outages(original) returns filled {
      if Ledger(filled) returns estimate {
        same_shares_cost_the_same(books.entries, estimate.entries, periods.earlier, filters)
        same_shares_cost_the_same(books.entries, estimate.entries, periods.later, filters)
      }
    }
  }
}

proof fn same_shares_cost_the_same(
  real: [Entry],
  estimated: [Entry],
  period: Period,
  filters: Filter,
) {
  require real.size == estimated.size
  require every at, entry in real {
    identical(estimated[at].charge, entry.charge)
      and (not period.has(entry.charge.origin.day) or identical(estimated[at].shares, entry.shares))
  }

  claim cents_where(estimated, period, filters) == cents_where(real, period, filters)

  if real.size > 0 {
    same_shares_cost_the_same(real[1..], estimated[1..], period, filters)
  }
}
