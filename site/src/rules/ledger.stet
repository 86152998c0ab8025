// The whole bill, allocated once. Every allocated amount on the page is a sum of its shares.
import ./allocation { allocate, is_measured }
import ./bill { Bill, Charge }
import ./breakdown { Breakdown }
import ./calendar { Period, day_count }
import ./exchange { Exchange }
import ./filter { Filter }
import ./share { Share }

pub type Entry { pub readonly charge: Charge, pub readonly shares: List<Share> }
  claim @shares.sum(share => share.cents) == @charge.cents
  claim every share in @shares { share.origin == @charge.origin }

pub type Ledger { pub readonly bill: Bill, pub readonly entries: List<Entry> }
  claim identical(@entries.map(entry => entry.charge), @bill.charges)
  claim every entry in @entries {
    every share in entry.shares {
      is_measured(share.route, @bill.meters_on(entry.charge.origin.day))
    }
  }

pub fn Ledger.new(take bill: Bill) -> Ledger {
  claim identical(result.bill, bill)

  exchanges = List.filled_by(day_count, day => Exchange(bill.meters_on(day)))
  entries = bill.charges.map(charge => Entry {
    charge,
    shares: allocate(charge, exchanges[charge.origin.day]),
  })

  Ledger { bill, entries }
}

// The plain meaning of a total, which the claims are stated in.
pub spec fn cents_where(entries: [Entry], period: Period, filter: Filter) -> Int {
  entries.sum(entry => if period.has(entry.charge.origin.day) {
    matching_cents(entry.shares, filter)
  } else {
    0
  })
}

pub spec fn matching_cents(shares: [Share], filter: Filter) -> Int {
  shares.sum(share => if filter.matches(share) { share.cents } else { 0 })
}

pub fn Ledger.breakdown(self, period: Period, filter: Filter) -> Breakdown {
  claim result.total() == cents_where(@entries, period, filter)

  var found = Breakdown {}
  for entry in @entries {
    if period.has(entry.charge.origin.day) { entry.add_to(edit found, filter) }
  }

  found
}

pub fn Entry.add_to(self, edit found: Breakdown, filter: Filter) {
  claim found.total() == old found.total() + matching_cents(@shares, filter)

  for share in @shares {
    if filter.matches(share) { found.add(share) }
  }
}

// Adds up the matching shares in groups, which come in the order that they're first met.
pub fn Ledger.totals_by<K: Key + Owned + Copy>(
  self,
  period: Period,
  filter: Filter,
  group_of: fn(Share) -> K,
) -> Map<K, Int> {
  claim result.values().sum() == cents_where(@entries, period, filter)

  var totals = Map<K, Int>()
  for entry in @entries {
    if not period.has(entry.charge.origin.day) { continue }
    for share in entry.shares {
      if filter.matches(share) { totals.get_or_insert(group_of(share), 0) += share.cents }
    }
  }

  totals
}
