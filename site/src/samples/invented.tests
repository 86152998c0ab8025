import ../rules/calendar { months, weeks }
import ../rules/filter { Filter }
import ../rules/ledger { Ledger }
import ../rules/share { Kind }

test "a seed always gives the same bill, and another gives another" {
  expect invent_bill(1) == invent_bill(1)
  expect invent_bill(1).total(:month(5)) != invent_bill(2).total(:month(5))
}

test "an invented bill balances, and its May has an outage and every kind of spending" {
  books = Ledger(invent_bill(each(1, 2, 77, 9999)))
  for period in months + weeks {
    sums = books.reconcile(period)
    expect sums.teams + sums.unassigned == sums.billed and sums.teams > sums.unassigned > 0
  }

  may = books.breakdown(:month(5), Filter {})
  expect Kind.all.all(kind => may.part(kind) > 0)
  expect 3 <= books.bill.meters.count((day, meters) => day >= 151 and meters.size < 4) <= 5
}

test "each plan is billed a 365th of its price each day" {
  charges = invent_bill(1).charges
  for plan in Plan.all {
    own = charges.filter(it => it.origin.item == plan.label)
    expect own.map(it => Int(it.origin.day)) == List.filled_by(day_count, day => day)
    expect own.all(it => (it.cents * 365 - plan.yearly_dollars * 100).abs() < 365)
  }
}
