import ../samples/invented { invent_bill }
import ../samples/round_numbers { round_numbers_bill }
import ./calendar { Period }
import ./company { Owner, Platform }
import ./estimate { without_outages }
import ./helpers { meters_of, nodes, team_filter, unassigned_filter, up_to }

const search = team_filter(:search)

fn explained(take original: Bill, later: Period, filters: Filter) -> Explanation {
  explain_to_team(Ledger(original), Ledger(without_outages(original)), up_to(later), filters)
}

test "Search's May is explained by a day, its servers, its idle GPUs and the outage" {
  found = explained(round_numbers_bill(), :month(5), search)
  expect found.calendar.cents == 373_00
  expect found.drivers.map(it => (it.cause, it.change.cents))
    == [(:direct("Search servers"), 31 * 50_00), (:own_plan("Reserved GPUs"), 0)]
  expect found.drivers[1].parts == :hours(-31 * 30_00, 31 * 30_00)
  expect found.outages?.cents == -2 * (52_50 + 28_00)
}

test "a short month is put down to the calendar alone" {
  found = explained(round_numbers_bill(), :month(2), search)
  expect found.calendar.cents == -3 * 373_00
    and found.drivers.is_empty()
    and found.outages?.cents == 0
}

test "a cause that comes or goes is counted" {
  books = Ledger(round_numbers_bill())
  expect explain(books, up_to(:week(23)), unassigned_filter).drivers.map(it => it.change.cents)
    == [420_00]
  expect explain(books, up_to(:week(24)), unassigned_filter).drivers.map(it => it.change.cents)
    == [-420_00]
}

test "an outage and idle hours are no reason for the whole bill to change" {
  found = explain(Ledger(round_numbers_bill()), up_to(:month(5)), Filter {})
  expect found.drivers.map(it => (it.cause, it.change.cents))
    == [(:charge("Search servers"), 31 * 50_00)]
}

// A thirtieth of April's $287,255.15 is $9,575.17.
test "an extra day costs a day of the earlier month, however many charges there are" {
  books = Ledger(invent_bill(1))
  expect books.bill.total(:month(4)) == 287_255_15
  expect explain(books, up_to(:month(5)), Filter {}).calendar.cents == 9_575_17
}

fn charges_of(change: Change) -> List<(Text, Int)> {
  change.charges.map(charge => (charge.item, charge.cents))
}

test "each reason has the charges behind it, largest first whether they rose or fell" {
  books = Ledger(round_numbers_bill())
  may = explain(books, up_to(:month(5)), unassigned_filter)
  expect charges_of(may.drivers[0].change) == [("Cluster nodes", 300_00), ("Log storage", 120_00)]
  expect charges_of(may.calendar) == [("VPN gateways", 10_00), ("Forgotten disks", 5_00)]

  week = explain(books, up_to(:week(24)), unassigned_filter)
  expect charges_of(week.drivers[0].change)
    == [("Cluster nodes", -300_00), ("Log storage", -120_00)]
  expect week.calendar.charges.is_empty()
}

// February's outage has to be stretched over March's days, which is where a cent could stray.
test "no tagged charge is behind the outages" {
  original = invent_bill(1)
  tagged = Set.of(
    original.charges
      .filter(it => it.coverage is none and it.owner is some(:team(_)))
      .map(it => it.origin.item)
  )
  found = explained(original, :month(3), team_filter(each(:search, :discovery, :analytics)))
  behind = found.outages?.charges else panic("a team has an estimate")
  expect not behind.is_empty() and not behind.any(charge => tagged.has(charge.item))
}

// A period, the platform's cost on each of its days, and each team's units a day.
type Stretch = (Period, Size, List<(Team, Size)>)

fn one_platform(stretches: [Stretch]) -> Bill {
  var made = Bill { charges: [], meters: Map() }
  for (period, cents, users) in stretches {
    for day in period.days() {
      made.charges.push(nodes(day, :platform(:kubernetes), cents))
      made.meters[day] =
        meters_of(users.map(((team, units)) => (Platform.kubernetes, Owner.team(team), units)))
    }
  }

  made
}

// Lists each inherited reason's whole, own use and price.
fn inherited(original: Bill, later: Period, team: Team) -> List<(Int, Int, Int)> {
  explained(original, later, team_filter(team)).drivers.filter_map(driver => {
    :usage(own_use, price, _) = driver.parts else return none
    some((driver.change.cents, own_use, price))
  })
}

test "an inherited reason divides into own use and price" {
  original = one_platform([
    (:week(0), 100_00, [(:search, 10), (:checkout, 40)]),
    (:week(1), 150_00, [(:search, 20), (:checkout, 30), (:mobile, 10)]),
  ])
  expect inherited(original, :week(1), :search) == [(210_00, 140_00, 70_00)]
  expect inherited(original, :week(1), :checkout) == [(-35_00, -140_00, 105_00)]
  expect inherited(original, :week(1), :mobile) == [(175_00, 175_00, 0)]
}

test "own use goes by units a day, and a reason whose parts cancel is kept" {
  original = one_platform([
    (:month(2), 120_00, [(:search, 10), (:checkout, 40), (:mobile, 10)]),
    (:month(3), 120_00, [(:search, 10), (:checkout, 20)]),
  ])
  expect inherited(original, :month(3), :search) == [(31 * 20_00, 0, 31 * 20_00)]
  expect inherited(original, :month(3), :checkout) == [(0, -31 * 40_00, 31 * 40_00)]
  expect inherited(original, :month(3), :mobile) == [(-31 * 20_00, -31 * 20_00, 0)]
}

test "only a plan's buyer has its hours as one reason, which is ranked by its larger part" {
  found = explained(invent_bill(1), :month(5), team_filter(:discovery))
  (plan, next) = (found.drivers[1], found.drivers[2])
  expect plan.cause == :own_plan("Reserved GPUs")
  expect plan.change.cents.abs() < next.change.cents.abs()

  // Search draws on Discovery's plan and on Kubernetes', which also passes it idle hours.
  causes = explained(invent_bill(1), :month(5), search).drivers.map(it => it.cause)
  expect causes.has(:direct("Reserved GPUs"))
  expect causes.has(:direct("Reserved compute"))
  expect causes.has(:left_idle("Reserved compute"))
}
