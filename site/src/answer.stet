// Puts the explanation of a change into words, for the page and for the copied text.
import ./rules/adoption { Adoptions }
import ./rules/bill { Bill }
import ./rules/calendar { Period }
import ./rules/change { Explanation }
import ./rules/comparison { Change, Pair, Periods }
import ./rules/driver { Driver }
import ./rules/filter { Filter }
import ./rules/ledger { Ledger }
import ./rules/lines { Cause }
import ./rules/outages { Outage, outages_behind }
import ./rules/share { Kind }
import ./rules/subtotals { Subtotals }
import ./wording {
  adoption_label, dollars, full_label, signed_dollars, subject, unit_price, units_a_day,
}

const most_listed_drivers = 8

pub data Subtotal { key label: Text, cents: Int, is_estimate: Bool = false }

// One of the two amounts that a team's reason may divide into.
pub data Part { key label: Text, cents: Int, detail: Text? = none }

pub data Reason {
  key title: Text,
  detail: Text,
  change: Change,
  kind: Kind? = none,
  parts: List<Part> = [],
  is_estimate: Bool = false,
  paid: Text? = none,
}

// All that a lead is told of a change. `reasons` has every reason, and on the page each of them is
// either `listed` or `folded` into "Everything else".
pub data Answer {
  periods: Periods,
  cents: Int,
  subtotals: List<Subtotal>,
  reasons: List<Reason>,
  listed: List<Reason>,
  folded: List<Reason>,
  biggest: Reason?,
  outage_note: Text?,
}

pub fn Answer.new(found: Explanation, books: Ledger, filters: Filter) -> Answer {
  // The drivers come heaviest first, so it's the lightest that are folded.
  drivers = found.drivers.map(driver => describe(driver, found.periods, books.bill))
  standing = standing_reasons(found)
  shown = min(most_listed_drivers, drivers.size)
  Answer {
    periods: found.periods,
    cents: found.total(),
    subtotals: describe_subtotals(found),
    reasons: in_order(drivers + standing),
    listed: in_order(drivers[..shown] + standing),
    folded: drivers[shown..],
    biggest: biggest_reason(drivers + standing, found.total()),
    outage_note: outage_note(books, found.periods, filters),
  }
}

// From the largest rise to the deepest fall.
fn in_order(reasons: [Reason]) -> List<Reason> { reasons.sorted_by(it => -it.change.cents) }

// Returns the largest reason in the direction that the total moved.
fn biggest_reason(reasons: [Reason], total: Int) -> Reason? {
  reasons.filter(it => it.change.cents * total > 0).max_by(it => it.change.cents.abs())
}

pub fn Answer.heading(self) -> Text {
  if @cents == 0 { return "Why it stayed the same" }
  "Why it {if @cents > 0 { "grew" } else { "fell" }} by {dollars(@cents.abs())}"
}

// The whole answer as plain text, for someone who can't see the page.
pub fn Answer.plain_text(self, books: Ledger, filters: Filter, adoptions: Adoptions) -> Text {
  (earlier, later) = (@periods.earlier, @periods.later)
  chosen = if filters.facets.is_empty() {
    "none"
  } else {
    filters.facets.map(full_label).join(", ")
  }

  var text = "{subject(filters)}, from {earlier.label()} to {later.label()}\nFilters: {chosen}\n"
  for item, team in adoptions { text.add("{adoption_label(item, team)}.\n") }
  for period in @periods.both() {
    text.add("Total for {period.label()}: {dollars(books.breakdown(period, filters).total())}\n")
  }

  text.add("Change: {signed_dollars(@cents)}\n")
  if not @subtotals.is_empty() { text.add("\n") }
  for sum in @subtotals {
    text.add("{sum.label}: {marked_amount(sum.cents, sum.is_estimate)}\n")
  }

  text.add(if @reasons.is_empty() { "\nNothing rose or fell.\n" } else { "\nReasons:\n" })
  for reason in @reasons {
    amount = marked_amount(reason.change.cents, reason.is_estimate)
    text.add("• {reason.title}: {amount} ({reason.detail})\n")
    if reason.paid is some(paid) { text.add("    {paid}\n") }
    for part in reason.parts { text.add("    {part_line(part)}\n") }
  }

  if @outage_note is some(note) { text.add("\n{note}\n") }
  text
}

fn marked_amount(cents: Int, is_estimate: Bool) -> Text {
  "{signed_dollars(cents)}{if is_estimate { ", an estimate" } else { "" }}"
}

fn part_line(part: Part) -> Text {
  line = "{part.label}: {signed_dollars(part.cents)}"
  if part.detail is some(detail) { "{line} ({detail})" } else { line }
}

fn outage_note(books: Ledger, periods: Periods, filters: Filter) -> Text? {
  outages = outages_behind(books, periods, filters)
  if outages.is_empty() { return none }
  outages.map(outage_sentence).join(" ")
    + " Costs that reach an unmetered platform go to no team, so teams get less from other platforms too."
}

fn outage_sentence(outage: Outage) -> Text {
  days = outage.days.with_noun("day", "days")
  "{outage.platform.label} was unmetered for {days} in {outage.period.label()}."
}

fn describe_subtotals(found: Explanation) -> List<Subtotal> {
  sums = Subtotals.of(found) else return []
  [
    Subtotal { label: "Own spending", cents: sums.own_spending },
    Subtotal { label: "Platform prices", cents: sums.platform_prices },
    Subtotal {
      label: "Meter outages",
      cents: sums.meter_outages,
      is_estimate: sums.meter_outages != 0,
    },
    Subtotal { label: "Calendar", cents: sums.calendar },
  ]
}

// The reasons that are listed however small they are.
fn standing_reasons(found: Explanation) -> List<Reason> {
  var reasons: List<Reason> = [calendar_reason(found)]
  if found.outages is some(change) {
    reasons.push(Reason {
      title: "Meter outages",
      detail: "What’s left after comparing charges and platforms as if no meter had been out",
      change,
      kind: :unassigned,
      is_estimate: true,
    })
  }

  reasons.filter(reason => reason.change.cents != 0)
}

fn calendar_reason(found: Explanation) -> Reason {
  earlier = found.periods.earlier
  (days, earlier_days) = (found.periods.later.length(), earlier.length())
  Reason {
    title: if days > earlier_days { "A longer month" } else { "A shorter month" },
    detail: "{days} days against {earlier_days}, at {earlier.label()}’s daily rate",
    change: found.calendar,
  }
}

fn describe(driver: Driver, periods: Periods, original: Bill) -> Reason {
  var detail = daily_costs(driver.compared, periods)
  if driver.cause is :inherited(platform) | :unassigned_at(platform) {
    for period in periods.both() {
      days = original.unmetered_days(platform, period).size
      if days > 0 {
        detail.add(" · unmetered for {days.with_noun("day", "days")} in {period.label()}")
      }
    }
  }

  paid = "Really paid {daily_costs(driver.paid, periods)}"
  Reason {
    title: title(driver.cause),
    detail,
    change: driver.change,
    kind: main_kind(driver),
    parts: describe_parts(driver, periods),
    is_estimate: driver.is_estimate(),
    paid: if driver.is_estimate() { paid } else { none },
  }
}

// A team's own plan is of two kinds, and takes the color of the one that moved more.
fn main_kind(driver: Driver) -> Kind? {
  match driver.cause {
    :charge(_) => none
    :own_plan(_) if driver.parts is :hours(drawn, idle) and drawn.abs() > idle.abs() => :direct
    :own_plan(_) | :left_idle(_) => :unused
    :direct(_) => :direct
    :inherited(_) => :inherited
    :no_owner(_) | :unassigned_at(_) => :unassigned
  }
}

fn describe_parts(driver: Driver, periods: Periods) -> List<Part> {
  match (driver.parts, driver.cause) {
    (:usage(own_use, price, units), :inherited(platform)) => {
      before = units_a_day(units.before, periods.earlier.length())
      now = units_a_day(units.now, periods.later.length())
      cents = driver.compared
      prices = "{unit_price(cents.before, units.before)} → {unit_price(cents.now, units.now)}"
      [
        Part { label: "Own use", cents: own_use, detail: "{before} → {now} {platform.unit} a day" },
        Part { label: "Price", cents: price, detail: "{prices} per {platform.one_unit}" },
      ]
    }
    (:hours(drawn, idle), _) => [
      Part { label: "Drawn", cents: drawn },
      Part { label: "Idle", cents: idle },
    ]
    else => []
  }
}

fn daily_costs(cents: Pair, periods: Periods) -> Text {
  "{daily(cents.before, periods.earlier)} → {daily(cents.now, periods.later)} a day"
}

fn daily(cents: Int, period: Period) -> Text {
  dollars((cents + period.length() / 2) / period.length())
}

fn title(cause: Cause) -> Text {
  match cause {
    :charge(item) | :direct(item) | :own_plan(item) => item
    :left_idle(item) => "{item}, left idle"
    :inherited(platform) => "Inherited from {platform.label}"
    :no_owner(item) => "{item}, with no owner"
    :unassigned_at(platform) => "Unassigned at {platform.label}"
  }
}
