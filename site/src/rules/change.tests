import ../samples/invented { invent_bill }
import ../samples/round_numbers { round_numbers_bill }

const search = Filter.only(:payer(:team(:search)))

test "Search's May is explained by a day, its servers, its idle GPUs and the outage" {
  found = explain(Ledger(round_numbers_bill()), :month(4), :month(5), search)
  expect found.calendar.cents == 373_00
  expect found.drivers.map(it => (it.cause.kind, it.cause.source, it.change.cents)) == [
    (:direct, :item("Search servers"), 31 * 50_00),
    (:direct, :item("Reserved GPUs"), -31 * 30_00),
    (:unused, :item("Reserved GPUs"), 31 * 30_00),
    (:inherited, :platform(:kubernetes), -2 * 52_50),
    (:inherited, :platform(:monitoring), -2 * 28_00),
  ]
}

test "a short month is put down to the calendar alone" {
  found = explain(Ledger(round_numbers_bill()), :month(1), :month(2), search)
  expect found.calendar.cents == -3 * 373_00 and found.drivers.is_empty()
}

test "a cause that comes or goes is counted" {
  books = Ledger(round_numbers_bill())
  unassigned = Filter.only(:payer(:nobody))
  expect explain(books, :week(22), :week(23), unassigned).drivers.map(it => it.change.cents)
    == [420_00]
  expect explain(books, :week(23), :week(24), unassigned).drivers.map(it => it.change.cents)
    == [-420_00]
}

test "an outage and idle hours are no reason for the whole bill to change" {
  found = explain(Ledger(round_numbers_bill()), :month(4), :month(5), Filter {})
  expect found.drivers.map(it => (it.cause.source, it.change.cents))
    == [(:item("Search servers"), 31 * 50_00)]
}

// A thirtieth of April's $287,255.15 is $9,575.17.
test "an extra day costs a day of the earlier month, however many charges there are" {
  books = Ledger(invent_bill(1))
  expect books.bill.total(:month(4)) == 287_255_15
  expect explain(books, :month(4), :month(5), Filter {}).calendar.cents == 9_575_17
}

fn charges_of(change: Change) -> List<(Text, Int)> {
  change.charges.map(charge => (charge.item, charge.cents))
}

test "each reason has the charges behind it, largest first whether they rose or fell" {
  books = Ledger(round_numbers_bill())
  unassigned = Filter.only(:payer(:nobody))
  may = explain(books, :month(4), :month(5), unassigned)
  expect charges_of(may.drivers[0].change) == [("Cluster nodes", 300_00), ("Log storage", 120_00)]
  expect charges_of(may.calendar) == [("VPN gateways", 10_00), ("Forgotten disks", 5_00)]

  week = explain(books, :week(23), :week(24), unassigned)
  expect charges_of(week.drivers[0].change)
    == [("Cluster nodes", -300_00), ("Log storage", -120_00)]
  expect week.calendar.charges.is_empty()
}

test "a meter that went out is an outage, and one that was never there isn't" {
  books = Ledger(round_numbers_bill())
  expect outages_behind(books, [:month(4), :month(5)], search)
    == [Outage { platform: :monitoring, period: :month(5), days: 2 }]
  expect outages_behind(books, [:month(3), :month(4)], Filter.only(:payer(:nobody))).is_empty()
}
