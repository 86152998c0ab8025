// Goes back from shares to the charges that they came from.
import csv
import ./bill { Charge }
import ./breakdown { Breakdown, cents_of_all_kinds }
import ./calendar { Period, date_of }
import ./filter { Dimension, Filter }
import ./ledger { Entry, Ledger, cents_among, cents_where }
import ./share { Route, Share }

type Usd = Decimal(2)

// One item's charges over a period, and the part of them that matches a filter. `first` is the
// earliest, which has the item's name, service and owner.
pub data LineItem { first: Charge, billed: Int = 0, part: Breakdown = Breakdown {} }

spec fn billed_for(entries: [Entry], period: Period, item: Str) -> Int {
  entries.sum(entry => {
    origin = entry.charge.origin
    if period.has(origin.day) and origin.item == item { entry.charge.cents } else { 0 }
  })
}

pub fn line_items(books: Ledger, period: Period, filters: Filter) -> List<LineItem> {
  claim result.sum(it => cents_of_all_kinds(it.part)) == cents_where(books.entries, period, filters)
  claim every line in result {
    line.billed == billed_for(books.entries, period, line.first.origin.item)
  }

  var items = Map<Text, LineItem>()
  for done, entry in books.entries {
    invariant items.values().sum(it => cents_of_all_kinds(it.part))
      == cents_where(books.entries[..done], period, filters)
    invariant every _, item in items { cents_of_all_kinds(item.part) >= 0 }
    invariant every name, item in items { item.first.origin.item == name }
    invariant every name: Text {
      (items.get(name)?.billed else 0) == billed_for(books.entries[..done], period, name)
    }

    if not period.has(entry.charge.origin.day) { continue }
    edit item = items.get_or_insert(entry.charge.origin.item, LineItem { first: entry.charge })
    item.billed += entry.charge.cents
    entry.add_to(edit item.part, filters)
  }

  items.values().filter(item => item.part.total() > 0)
}

pub fn entries_for(books: Ledger, item: Str, period: Period) -> List<Entry> {
  books.entries.filter(it => period.has(it.charge.origin.day) and it.charge.origin.item == item)
}

// How some of an item's charges were divided. There's one share for each route that matches the
// filter, with all of its days added together.
pub data Trace { billed: Int, shares: List<Share>, elsewhere: Int }

spec fn traced_cents(by_route: Map<(Route, Bool), Share>) -> Int {
  by_route.values().sum(part => part.cents)
}

pub fn trace_entries(entries: [Entry], filters: Filter) -> Trace {
  claim result.shares.sum(part => part.cents)
    == entries.sum(entry => cents_among(entry.shares, share => filters.matches(share)))
  claim result.shares.sum(part => part.cents) + result.elsewhere == result.billed
  claim result.billed == entries.sum(entry => entry.charge.cents)

  var by_route = Map<(Route, Bool), Share>(), elsewhere = 0
  for done, entry in entries {
    invariant traced_cents(by_route)
      == entries[..done].sum(it => cents_among(it.shares, share => filters.matches(share)))
    invariant traced_cents(by_route) + elsewhere == entries[..done].sum(it => it.charge.cents)

    spec traced = traced_cents(by_route)
    spec counted = traced + elsewhere
    for at, part in entry.shares {
      invariant traced_cents(by_route)
        == traced + cents_among(entry.shares[..at], share => filters.matches(share))
      invariant traced_cents(by_route) + elsewhere
        == counted + entry.shares[..at].sum(it => it.cents)

      if filters.matches(part) {
        by_route.get_or_insert((part.route, part.is_unused), Share {
          ..part,
          cents: 0,
        }).cents += part.cents
      } else {
        elsewhere += part.cents
      }
    }
  }

  Trace { billed: entries.sum(entry => entry.charge.cents), shares: by_route.values(), elsewhere }
}

// Writes a row for each share, so that the last column adds up to the total on the page.
pub fn shares_as_csv(books: Ledger, period: Period, filters: Filter) -> Text {
  var sheet = csv.Writer.for_people(',')
  sheet.write_row([
    "Date", "Charge", "Service", "Billed to", "Passed on by", "Paid by", "Kind", "Plan hours",
    "Whole charge", "Share",
  ])
  for entry in books.entries {
    origin = entry.charge.origin
    if not period.has(origin.day) { continue }
    for share in entry.shares.filter(it => filters.matches(it)) {
      sheet.write_cell("{date_of(origin.day)}")
      sheet.write_cell(origin.item)
      for dimension in Dimension.all { sheet.write_cell(dimension.facet_of(share).label()) }
      sheet.write_cell(plan_hours(entry.charge, share))
      sheet.write_cell(Usd.units(entry.charge.cents).text())
      sheet.write_cell(Usd.units(share.cents).text())
      sheet.end_row()
    }
  }

  sheet.take_text()
}

// An unassigned share's kind doesn't say whether it was idle.
fn plan_hours(charge: Charge, part: Share) -> Text {
  if charge.coverage is none { "" } else if part.is_unused { "Idle" } else { "Used" }
}
