// A slow model of which outages README.md says are named. It follows no chain of readings, and asks
// instead whether some group of platforms holds the costs in, and leaves the outage out.
import ../samples/invented { invent_bill }
import ./bill { Bill, Reading }
import ./calendar { Period, months }
import ./company { Owner, Platform }
import ./comparison { Periods }
import ./filter { Dimension, Filter }
import ./helpers { nodes, prepaid }
import ./ledger { Ledger }
import ./outages { Outage, outages_behind }

const groups: List<List<Platform>> = List.filled_by(
  2.pow(Platform.all.size),
  bits => Platform.all.filter(it => (bits >> Int(it)) & 1 == 1),
)

fn users_of(original: Bill, platform: Platform, day: Int) -> List<Owner> {
  meters = original.meters.get(day) else return []
  (meters.get(platform) else []).filter(it => it.units > 0).map(it => it.user)
}

// The groups that no other platform was measured using, on any day of the periods.
fn closed_groups(original: Bill, periods: [Period]) -> List<List<Platform>> {
  days = periods.flat_map(period => period.days())
  groups.filter(group => group.all(platform => {
    users = days.flat_map(day => users_of(original, platform, day))
    Platform.all.all(other => group.has(other) or not users.has(:platform(other)))
  }))
}

fn outages_in(original: Bill, periods: [Period]) -> List<Outage> {
  Platform.all.flat_map(platform => {
    found = periods.map(period => Outage {
      platform,
      period,
      days: period.days().count(day => users_of(original, platform, day).is_empty()),
    })

    has_meter = found.any(it => it.days < it.period.length())
    found.filter(it => has_meter and it.days > 0)
  })
}

fn expect_as_modeled(books: Ledger, earlier: Period, later: Period) {
  periods = [earlier, later]
  (closed, outages) = (closed_groups(books.bill, periods), outages_in(books.bill, periods))
  shares = books.entries
    .filter(entry => periods.any(period => period.has(entry.charge.origin.day)))
    .flat_map(entry => entry.shares)

  for choice in Dimension.payer.facets() + Dimension.outlet.facets() {
    for other in [choice] + Dimension.intake.facets() {
      filters = Filter.only(choice).choosing(other)
      billed = Set.of(shares.filter_map(it => {
        :shared(first, _, _) = it.route else return none
        if filters.matches(it) { some(first) } else { none }
      }))

      holding = closed.filter(group => billed.all(platform => group.has(platform)))
      expect outages_behind(books, Periods { earlier, later }, filters)
        == outages.filter(outage => holding.all(group => group.has(outage.platform)))
    }
  }
}

test "an invented bill's outages are named as the model names them" {
  set_time_limit(120s)
  books = Ledger(invent_bill(each(1, 2)))
  for later in [3, 5] { expect_as_modeled(books, months[later - 1], months[later]) }
}

// The first two weeks are compared, so the third's charges and readings mustn't count.
type NearDay = Int where 0 <= it < 21
type Readings = List<(NearDay, Platform, Owner, u8)> where it.size <= 24
type Charges = List<(NearDay, Owner?, Owner?)> where it.size <= 6

test "so are the outages in any readings, for any charges and plans" (
  readings: Readings,
  charges: Charges,
) {
  set_time_limit(120s)
  var original = Bill { charges: [], meters: Map() }
  for (day, platform, user, units) in readings {
    original.meters
      .get_or_insert(day, Map())
      .get_or_insert(platform, [])
      .push(Reading { user, units })
  }

  for (day, owner, drawer) in charges {
    original.charges.push(
      if drawer is some(user) {
        prepaid(day, owner, 1_000_00, [(user, 4)])
      } else {
        nodes(day, owner, 1_000_00)
      }
    )
  }

  expect_as_modeled(Ledger(original), :week(0), :week(1))
}
