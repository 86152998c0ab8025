import test_tabs { css, open_tab }
import ../rules/company { Team }
import ../rules/ledger { Ledger }
import ../samples/invented { invent_bill }
import ./helpers { cents_in }

with test_tabs

test "unassigned costs stay in view, with their reasons, while a team is chosen" {
  tab = open_tab("/?bill=round&payer=search&kind=direct")
  expect tab.texts(css(".unassigned span")) == ["Monitoring", "Legacy VPN", "No owner"]
  expect tab.texts(css(".unassigned b")) == ["$420.00", "$310.00", "$155.00"]
  expect tab.texts(css(".unassigned small"))[..2]
    == ["No usage recorded from May 11 to May 12", "No usage recorded on any day"]
  tab.click("Unassigned at Monitoring: $420.00")
  expect tab.texts(css(".grand-total")) == ["$420.00"]
}

test "all of an invented bill's unassigned cost is listed, whichever team is chosen" {
  set_time_limit(120s)
  unassigned = Ledger(invent_bill(2)).charged_to(:nobody, :month(5))
  tab = open_tab("/?bill=2")
  for team in Team.all {
    tab.click("Filter to {team.label}")
    expect tab.texts(css(".unassigned b")).sum(it => cents_in(it)) == unassigned
    expect tab.is_visible("No usage recorded on any day")
  }
}

test "a single day with no usage is named" {
  rows = open_tab("/?period=week-22").texts(css(".unassigned button"))
  expect rows[0] == "Kubernetes $1,907.22 No usage recorded on May 10"
}

test "it says so when nothing that's showing is unassigned" {
  tab = open_tab("/?bill=round&service=databases&period=week-23")
  expect tab.texts(css(".unassigned .note"))
    == ["Nothing that matches these filters is unassigned."]
}
