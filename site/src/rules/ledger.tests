// On an ordinary day of the round-numbers bill, 2/3 of the $300 of nodes leaves by Kubernetes, and
// 2/3 of the $60 of logs by Monitoring. So Kubernetes hands out $220, of which Search gets 3/4, and
// Monitoring $140, of which Search gets 1/5. Search inherits $193, and Checkout $167.
//
// While Monitoring's meter is out, Kubernetes hands out only $150, and $210 is stuck at Monitoring.
import ../samples/round_numbers { round_numbers_bill }
import ./helpers { team_filter, unassigned_filter }

const may = Period.month(5)

test "May's shares are as worked out by hand" {
  books = Ledger(round_numbers_bill())
  expect books.breakdown(may, team_filter(:search))
    == Breakdown { direct: 31 * 180_00, inherited: 29 * 193_00 + 2 * 112_50, unused: 31 * 50_00 }
  expect books.breakdown(may, team_filter(:checkout))
    == Breakdown { direct: 31 * 220_00, inherited: 29 * 167_00 + 2 * 37_50 }
  expect books.breakdown(may, unassigned_filter)
    == Breakdown { unassigned: 31 * 15_00 + 2 * 210_00 }
  expect books.bill.total(may) == 31 * 825_00
}

test "totals can be grouped" {
  totals = Ledger(round_numbers_bill())
    .totals_by(:week(23), unassigned_filter, share => share.origin.service)
  expect totals.size == 3 and totals.get(:compute) == 2 * 150_00
  expect totals.get(:storage) == 2 * 60_00 + 7 * 5_00 and totals.get(:network) == 7 * 10_00
}

test "an empty bill charges nobody" {
  expect Ledger(Bill { charges: [], meters: Map() }).breakdown(may, Filter {}) == Breakdown {}
}
