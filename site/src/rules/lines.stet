// Adds up two periods' shares in lines, by their cause and their charge.
import ./calendar { Period }
import ./company { Platform }
import ./comparison { Cost, Pair, Periods }
import ./filter { Filter }
import ./ledger { Ledger, cents_in_period, cents_where }
import ./share { Share }

part proofs/lines

// What a reason is about. A team knows an inherited cost by the platform that it came from, and any
// other by its charge's name.
pub type Cause =
  | charge(Text)  // No payer is chosen, so this has shares of every kind.
  | direct(Text)
  | own_plan(Text)  // The team bought the plan, so this has both its drawn and its idle hours.
  | left_idle(Text)
  | inherited(Platform)
  | no_owner(Text)
  | unassigned_at(Platform)

// What one charge cost for one cause.
pub data Line { cause: Cause, is_unused: Bool, cost: Cost }

fn cause_of(part: Share, filters: Filter, own_plans: Set<Text>) -> Cause {
  item = part.origin.item

  // A cost that moves between kinds or teams doesn't change the company's bill, so it's no reason.
  if filters.choice(:payer) is none { return :charge(item) }

  match part.route {
    :untagged => :no_owner(item)
    :shared(_, last, none) => :unassigned_at(last)
    :direct(_) if own_plans.has(item) => :own_plan(item)
    _ if part.is_unused => :left_idle(item)
    :direct(_) => :direct(item)
    :shared(_, last, some(_)) => :inherited(last)
  }
}

fn plans_of_team(books: Ledger, filters: Filter) -> Set<Text> {
  filters.team().map(team => books.bill.plans_bought_by(:team(team))) else Set()
}

pub spec fn really_paid(books: Ledger, period: Period, filters: Filter, cause: Cause) -> Int {
  own_plans = plans_of_team(books, filters)
  cents_in_period(
    books.entries,
    period,
    it => filters.matches(it) and cause_of(it, filters, own_plans) == cause,
  )
}

// Each line has the cost of just one of the periods.
pub fn list_lines(books: Ledger, periods: Periods, filters: Filter) -> List<Line> {
  claim result.sum(it => it.cost.cents.before)
    == cents_where(books.entries, periods.earlier, filters)
  claim result.sum(it => it.cost.cents.now) == cents_where(books.entries, periods.later, filters)
  claim every cause: Cause {
    before_for(result, cause) == really_paid(books, periods.earlier, filters, cause)
      and now_for(result, cause) == really_paid(books, periods.later, filters, cause)
  }

  before = line_totals(books, periods.earlier, filters)
  now = line_totals(books, periods.later, filters)
  before.map((key, cents) => key.line(Pair { before: cents }))
    + now.map((key, cents) => key.line(Pair { now: cents }))
}

// The shares that have the same key are added up in one line.
data LineKey { cause: Cause, item: Text, is_unused: Bool }

fn LineKey.of(part: Share, filters: Filter, own_plans: Set<Text>) -> LineKey {
  cause = cause_of(part, filters, own_plans)
  LineKey { cause, item: part.origin.item, is_unused: part.is_unused }
}

fn LineKey.line(self, cents: Pair) -> Line {
  Line { cause: @cause, is_unused: @is_unused, cost: Cost { item: @item, cents } }
}

fn line_totals(books: Ledger, period: Period, filters: Filter) -> Map<LineKey, Int> {
  claim result.values().sum() == cents_where(books.entries, period, filters)
  claim every cause: Cause {
    total_for(SpecMap.of(result), cause) == really_paid(books, period, filters, cause)
  }

  own_plans = plans_of_team(books, filters)
  totals = books.totals_by(period, filters, it => LineKey.of(it, filters, own_plans))
  prove every cause: Cause {
    total_for(SpecMap.of(totals), cause) == really_paid(books, period, filters, cause)
  } by {
    a_causes_lines_have_its_shares(
      SpecMap.of(totals),
      [],
      books.entries,
      period,
      filters,
      own_plans,
      cause,
    )
  }

  totals
}

pub fn cents_for(lines: [Line], cause: Cause) -> Pair {
  Pair {
    before: lines.sum(it => if it.cause == cause { it.cost.cents.before } else { 0 }),
    now: lines.sum(it => if it.cause == cause { it.cost.cents.now } else { 0 }),
  }
}

// The claims use these, since they can't assume that `cents_for` doesn't overflow.
pub spec fn before_for(lines: [Line], cause: Cause) -> Int {
  lines.sum(it => if it.cause == cause { it.cost.cents.before } else { 0 })
}

pub spec fn now_for(lines: [Line], cause: Cause) -> Int {
  lines.sum(it => if it.cause == cause { it.cost.cents.now } else { 0 })
}
