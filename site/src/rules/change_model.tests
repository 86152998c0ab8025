// A slow model of README.md's "How a change is explained", for a team. It never rounds to cents.
// It takes its shares from a ledger, and calls none of the code that estimates or explains.
import ../samples/invented { invent_bill }
import ./bill { Bill, Reading }
import ./calendar { Day, Period, day_count, months, weeks }
import ./change { Explanation, explain_to_team }
import ./company { Owner, Platform, Team }
import ./comparison { Periods }
import ./driver { Driver }
import ./estimate { without_outages }
import ./filter { Facet, Filter }
import ./helpers { generated_meters, nodes, prepaid, team_filter }
import ./ledger { Ledger }
import ./subtotals { Subtotals }

// Every amount in an explanation, in cents, by a name such as "kubernetes/Log storage".
type Figures = Map<Text, F64>

fn readings_on(original: Bill, platform: Platform, day: Int) -> List<Reading> {
  meters = original.meters.get(Day.of(day) else return []) else return []
  (meters.get(platform) else []).filter(reading => reading.units > 0)
}

fn filled_in(original: Bill) -> Bill {
  var filled = original
  for day in 0..day_count {
    choices = List.filled_by(26, n => day - 7 * n) + List.filled_by(26, n => day + 7 * n)
    for platform in Platform.all {
      source =
        choices.first_where(it => not readings_on(original, platform, it).is_empty()) else continue
      filled.meters.get_or_insert(day, Map())[platform] = readings_on(original, platform, source)
    }
  }

  filled
}

fn add(edit figures: Figures, names: [Text], cents: F64) {
  for name in names { figures.get_or_insert(name, 0.0) += cents }
}

fn units_a_day(original: Bill, platform: Platform, team: Team, period: Period) -> F64 {
  readings = period.days().flat_map(day => readings_on(original, platform, day))
  F64(readings.filter(it => it.user == :team(team)).sum(it => it.units)) / F64(period.length())
}

fn modeled(
  books: Ledger,
  estimate: Ledger,
  earlier: Period,
  later: Period,
  team: Team,
  filters: Filter,
) -> Figures {
  ratio = F64(later.length()) / F64(earlier.length())
  var figures: Figures = Map(), earlier_costs: Figures = Map()
  for (period, weight) in [(earlier, -ratio), (later, 1.0)] {
    for item, cents in books.totals_by(period, filters, it => it.origin.item) {
      add(edit figures, ["outages", "outages/{item}"], F64(cents) * weight)
      if period == earlier {
        add(edit figures, ["calendar", "calendar/{item}"], F64(cents) * (ratio - 1.0))
      }
    }

    for entry in estimate.entries {
      if not period.has(entry.charge.origin.day) { continue }
      item = entry.charge.origin.item
      for part in entry.shares.filter(it => filters.matches(it)) {
        names: List<Text> = match part.route {
          :shared(_, _, _) if part.is_unused => ["prices", "idle {item}", "idle {item}/{item}"]
          :shared(_, last, _) => {
            if period == earlier { add(edit earlier_costs, [last.name], F64(part.cents)) }
            ["prices", "{last.name}", "{last.name}: price", "{last.name}/{item}"]
          }
          _ if entry.charge.coverage is not none and entry.charge.owner == :team(team) => [
            "own",
            item,
            "{item}: {if part.is_unused { "idle" } else { "drawn" }}",
            "{item}/{item}",
          ]
          else => ["own", item, "{item}/{item}"]
        }

        add(edit figures, names, F64(part.cents) * weight)
        add(edit figures, ["outages", "outages/{item}"], -F64(part.cents) * weight)
      }
    }
  }

  for platform in Platform.all {
    before = units_a_day(estimate.bill, platform, team, earlier)
    now = units_a_day(estimate.bill, platform, team, later)
    own_use = if before == 0.0 {
      figures.get(platform.name) else 0.0
    } else {
      price = (earlier_costs.get(platform.name) else 0.0) / (before * F64(earlier.length()))
      (now - before) * F64(later.length()) * price
    }

    add(edit figures, ["own", "{platform.name}: own use"], own_use)
    add(edit figures, ["prices", "{platform.name}: price"], -own_use)
  }

  figures
}

fn name_of(driver: Driver) -> Text {
  match driver.cause {
    :inherited(platform) => platform.name
    :left_idle(item) => "idle {item}"
    :direct(item) | :own_plan(item) => item
    :charge(_) | :no_owner(_) | :unassigned_at(_) => panic("a team has no such reason")
  }
}

fn figures_of(found: Explanation) -> Figures {
  sums = Subtotals.of(found) else panic("a team has subtotals")
  var named: List<(Text, Int)> = [
    ("own", sums.own_spending),
    ("prices", sums.platform_prices),
    ("outages", sums.meter_outages),
    ("calendar", sums.calendar),
  ]
  for it in found.calendar.charges { named.push(("calendar/{it.item}", it.cents)) }
  for it in (found.outages?.charges else []) { named.push(("outages/{it.item}", it.cents)) }
  for driver in found.drivers {
    name = name_of(driver)
    named.push((name, driver.change.cents))
    for it in driver.change.charges { named.push(("{name}/{it.item}", it.cents)) }
    match driver.parts {
      :whole => {}
      :usage(own_use, price, _) =>
        named.extend([("{name}: own use", own_use), ("{name}: price", price)])
      :hours(drawn, idle) => named.extend([("{name}: drawn", drawn), ("{name}: idle", idle)])
    }
  }

  Map.of(named, ((name, cents)) => (name, F64(cents)))
}

// The most cents that rounding can move. A part is what's left of another rounded amount, and a
// subtotal has a rounding for each reason.
fn rounding_limit(name: Str, found: Explanation) -> F64 {
  if name == "own" or name == "prices" { return F64(2 * Platform.all.size + found.drivers.size) }
  if name.has(':') { 2.0 } else { 1.0 }
}

fn expect_as_modeled(original: Bill, periods: [Period], others: [Facet]) {
  (books, estimate) = (Ledger(original), Ledger(without_outages(original)))
  filled = Ledger(filled_in(original))
  for later in periods {
    earlier = later.previous() else continue
    for team in Team.all {
      alone = team_filter(team)
      for filters in [alone] + others.map(facet => alone.choosing(facet)) {
        found = explain_to_team(books, estimate, Periods { earlier, later }, filters)
        (actual, expected) =
          (figures_of(found), modeled(books, filled, earlier, later, team, filters))
        wrong = (actual.keys() + expected.keys()).filter(
          name => ((actual.get(name) else 0.0) - (expected.get(name) else 0.0)).abs()
            >= rounding_limit(name, found)
        )
        expect wrong == []
      }
    }
  }
}

test "every team's months and weeks are explained as the model explains them" {
  set_time_limit(120s)
  expect_as_modeled(invent_bill(each(1, 2, 9999)), months + weeks, [])
}

test "so are they under other filters" {
  set_time_limit(120s)
  expect_as_modeled(
    invent_bill(1),
    [:month(3), :month(5), :week(23)],
    [
      :service(:gpu_plan), :service(:storage), :kind(:unused), :kind(:inherited),
      :intake(:platform(:kubernetes)), :outlet(:platform(:data_lake)),
    ],
  )
}

type Rows = List<(Platform, Owner, u32)> where it.size <= 12

// February has the first readings and March the second, but for the days that have none at all.
test "so is a change between any readings, with any days out" (
  before: Rows,
  now: Rows,
  out: List<u8>,
  buyer: Owner?,
  user: Owner,
) {
  set_time_limit(120s)
  var original = Bill { charges: [], meters: Map() }
  for day in 82..98 {
    rows = if day < 90 { before } else { now }
    if not out.any(it => it % 32 == day % 32) { original.meters[day] = generated_meters(rows) }

    original.charges.push(prepaid(day, buyer, 1_000_000_00, [(user, day)], capacity: 101))
    for platform in Platform.all {
      original.charges.push(nodes(day, :platform(platform), day * 1_001, item: platform.label))
    }
  }

  expect_as_modeled(original, [:month(3)], [])
}
