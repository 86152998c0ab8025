// Goes back from shares to the charges that they came from.
import csv
import ./bill { Charge }
import ./breakdown { Breakdown }
import ./calendar { Period, date_of }
import ./filter { Dimension, Filter }
import ./ledger { Entry, Ledger }
import ./share { Route, Share }

type Usd = Decimal(2)

// One item's charges over a period, and the part of them that matches a filter. `first` is the
// earliest, which has the item's name, service and owner.
pub data LineItem { first: Charge, billed: Int = 0, part: Breakdown = Breakdown {} }

pub fn line_items(books: Ledger, period: Period, filters: Filter) -> List<LineItem> {
  var items = Map<Text, LineItem>()
  for entry in books.entries {
    if not period.has(entry.charge.origin.day) { continue }
    edit item = items.get_or_insert(entry.charge.origin.item, LineItem { first: entry.charge })
    item.billed += entry.charge.cents
    entry.add_to(edit item.part, filters)
  }

  items.values().filter(item => item.part.total() > 0)
}

pub fn entries_for(books: Ledger, item: Str, period: Period) -> List<Entry> {
  books.entries.filter(it => period.has(it.charge.origin.day) and it.charge.origin.item == item)
}

// How some of an item's charges were divided. There's one share for each route that matches the
// filter, with all of its days added together.
pub data Trace { billed: Int, shares: List<Share>, elsewhere: Int }

pub fn trace_entries(entries: [Entry], filters: Filter) -> Trace {
  var by_route = Map<(Route, Bool), Share>(), elsewhere = 0
  for entry in entries {
    for part in entry.shares {
      if filters.matches(part) {
        by_route.get_or_insert((part.route, part.is_unused), Share {
          ..part,
          cents: 0,
        }).cents += part.cents
      } else {
        elsewhere += part.cents
      }
    }
  }

  Trace { billed: entries.sum(entry => entry.charge.cents), shares: by_route.values(), elsewhere }
}

// Writes a row for each share, so that the last column adds up to the total on the page.
pub fn shares_as_csv(books: Ledger, period: Period, filters: Filter) -> Text {
  var sheet = csv.Writer.for_people(',')
  sheet.write_row([
    "Date", "Charge", "Service", "Billed to", "Passed on by", "Paid by", "Kind", "Whole charge",
    "Share",
  ])
  for entry in books.entries {
    origin = entry.charge.origin
    if not period.has(origin.day) { continue }
    for share in entry.shares.filter(it => filters.matches(it)) {
      sheet.write_cell("{date_of(origin.day)}")
      sheet.write_cell(origin.item)
      for dimension in Dimension.all { sheet.write_cell(dimension.facet_of(share).label()) }
      sheet.write_cell(Usd.units(entry.charge.cents).text())
      sheet.write_cell(Usd.units(share.cents).text())
      sheet.end_row()
    }
  }

  sheet.take_text()
}
