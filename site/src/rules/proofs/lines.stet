part of lines

import ../ledger { Entry, cents_among }

spec fn total_for(totals: SpecMap<LineKey, Int>, cause: Cause) -> Int {
  totals.entry_list().sum(it => if it.key.cause == cause { it.value } else { 0 })
}

// If each line has the cents of its shares, then so do a cause's lines together. The proof takes
// the shares out of the totals one at a time, first from `shares` and then from `entries`.
proof fn a_causes_lines_have_its_shares(
  totals: SpecMap<LineKey, Int>,
  shares: [Share],
  entries: [Entry],
  period: Period,
  filters: Filter,
  own_plans: Set<Text>,
  cause: Cause,
) {
  require every key: LineKey {
    (totals.get(key) else 0)
      == cents_among(
        shares,
        it => filters.matches(it) and LineKey.of(it, filters, own_plans) == key,
      )
        + cents_in_period(
          entries,
          period,
          it => filters.matches(it) and LineKey.of(it, filters, own_plans) == key,
        )
  }

  decreases (entries.size, shares.size)
  claim total_for(totals, cause)
    == cents_among(shares, it => filters.matches(it) and cause_of(it, filters, own_plans) == cause)
      + cents_in_period(
        entries,
        period,
        it => filters.matches(it) and cause_of(it, filters, own_plans) == cause,
      )

  if shares.first() is some(first) {
    cents = if filters.matches(first) { first.cents } else { 0 }
    key = LineKey.of(first, filters, own_plans)
    rest = totals.with_entry(key, (totals.get(key) else 0) - cents)
    a_causes_lines_have_its_shares(rest, shares[1..], entries, period, filters, own_plans, cause)
  } else if entries.first() is some(entry) {
    next = if period.has(entry.charge.origin.day) { entry.shares } else { [] }
    a_causes_lines_have_its_shares(totals, next, entries[1..], period, filters, own_plans, cause)
  }
}
