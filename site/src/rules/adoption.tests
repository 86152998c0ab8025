import ../samples/invented { invent_bill }
import ../samples/round_numbers { round_numbers_bill }
import ./bill { Coverage, Origin, Reading }
import ./calendar { Day, months, weeks }
import ./company { Owner, Platform }
import ./helpers { generated_meters, meters_of, nodes, prepaid }

fn items_that_are(wanted: Standing, books: Ledger) -> List<Text> {
  var found = List<Text>()
  for item in Set.of(books.bill.charges.map(charge => charge.origin.item)) {
    if standing(books, item) == wanted { found.push(item) }
  }

  found
}

test "of the page's charges, only those with no owner can be adopted" {
  round = Ledger(round_numbers_bill())
  expect items_that_are(:adoptable, round) == ["Forgotten disks"]
  expect items_that_are(:unmetered, round) == ["VPN gateways"]
  expect standing(round, "Nameless servers") == :unknown

  for seed in [1, 2, 9999] {
    books = Ledger(invent_bill(seed))
    expect items_that_are(:adoptable, books) == ["Forgotten disks", "Nameless servers"]
    expect items_that_are(:unmetered, books) == ["VPN gateways"]
    expect standing(books, "Reserved databases") == :paid
  }
}

test "one day that a team pays for, or that has no usage, rules out the whole charge" {
  unowned = [nodes(0, none, 100_00), nodes(181, none, 100_00)]
  for (owner, expected) in [
    (Owner.team(:media), Standing.paid),
    (Owner.platform(:kubernetes), Standing.unmetered),
  ] {
    books = Ledger(Bill { charges: unowned + [nodes(90, owner, 100_00)], meters: Map() })
    expect standing(books, "Nodes") == expected
  }
}

test "a cost that's stuck at a platform can be adopted only if usage was recorded there" {
  var original = Bill { charges: [nodes(0, :platform(:kubernetes), 100_00)], meters: Map() }
  original.meters[0] = meters_of([(:kubernetes, :platform(:monitoring), 5)])
  expect standing(Ledger(original), "Nodes") == :unmetered

  original.meters[0][:monitoring] = [Reading { user: :platform(:kubernetes), units: 5 }]
  expect standing(Ledger(original), "Nodes") == :adoptable
}

// Asks for `wanted`, and expects each of the `due` items to move whole to its team.
fn expect_to_move(original: Bill, wanted: Adoptions, due: [Text]) {
  before = Ledger(original)
  after = Ledger(with_adoptions(original, allowed(before, wanted)))
  for period in months + weeks {
    var moved = 0
    for team in Team.all {
      gained = original.charges
        .filter(it => period.has(it.origin.day) and due.has(it.origin.item))
        .sum(it => if wanted.get(it.origin.item) == team { it.cents } else { 0 })
      expect after.charged_to(:team(team), period)
        == before.charged_to(:team(team), period) + gained
      moved += gained
    }

    expect after.charged_to(:nobody, period) == before.charged_to(:nobody, period) - moved
    expect after.bill.total(period) == original.total(period)
  }
}

test "asking for every charge of a bill moves just the two that have no owner" {
  set_time_limit(120s)
  original = invent_bill(2)
  var wanted: Adoptions = Map()
  for at, charge in original.charges { wanted[charge.origin.item] = Team.all[at % 6] }

  expect_to_move(original, wanted, ["Forgotten disks", "Nameless servers"])
}

type Rows = List<(Platform, Owner, u32)> where it.size <= 6

test "whatever can be adopted moves whole, even a plan, and nothing else does" (
  rows: Rows,
  owner: Owner?,
  draw: (Owner, u8)?,
  team: Team,
) {
  asked_for = if draw is some((user, hours)) {
    prepaid(3, owner, 100_00, [(user, hours)], capacity: 100)
  } else {
    nodes(3, owner, 100_00)
  }

  var original = Bill {
    charges: [asked_for, nodes(3, owner, 100_00, item: "Other")],
    meters: Map(),
  }

  original.meters[3] = generated_meters(rows)

  wanted: Adoptions = Map.of([asked_for], charge => (charge.origin.item, team))
  expect_to_move(original, wanted, items_that_are(:adoptable, Ledger(original)))
}

test "with no adoptions, the bill is as it was" {
  expect with_adoptions(round_numbers_bill(), Map()) == round_numbers_bill()
}
