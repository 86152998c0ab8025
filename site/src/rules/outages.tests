import ../samples/round_numbers { round_numbers_bill }
import ./helpers { team_filter, unassigned_filter, up_to }

test "a meter that went out is an outage, and one that was never there isn't" {
  books = Ledger(round_numbers_bill())
  expect outages_behind(books, up_to(:month(5)), team_filter(:search))
    == [Outage { platform: :monitoring, period: :month(5), days: 2 }]
  expect outages_behind(books, up_to(:month(4)), unassigned_filter).is_empty()
}
