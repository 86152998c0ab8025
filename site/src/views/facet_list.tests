import test_tabs { css, open_tab }
import ../rules/company { Team }
import ../rules/ledger { Ledger }
import ../samples/invented { invent_bill }
import ./helpers { cents_in }

with test_tabs

test "choosing a team filters the other charts, and changes no team's charge" {
  tab = open_tab("/?bill=round")
  charges: List<Text> = ["$11,738.00", "$12,952.00", "$0.00", "$0.00", "$0.00", "$0.00", "$885.00"]
  expect tab.texts(css(".by-payer b")) == charges
  expect tab.texts(css(".by-payer small"))
    == ["▲ 1%", "▲ 16%", "same", "same", "same", "same", "▲ 97%"]

  tab.click("Filter to Search")
  expect tab.texts(css(".by-payer b")) == charges
  expect tab.texts(css(".summary h2")) == ["Search’s bill for May"]
  expect tab.texts(css(".grand-total")) == ["$12,952.00"]
  expect tab.texts(css(".tile b")) == ["$5,580.00", "$5,822.00", "$1,550.00", "$0.00"]
  expect tab.texts(css(".by-service b"))
    == ["$0.00", "$2,480.00", "$0.00", "$0.00", "$0.00", "$0.00", "$9,805.00", "$0.00", "$667.00"]
  expect tab.texts(css(".balance b")) == ["$24,690.00", "$885.00", "$25,575.00"]

  tab.click("Filter to Search")
  expect tab.texts(css(".grand-total")) == ["$25,575.00"]
}

test "on an invented bill too, each team is charged what its row said" {
  set_time_limit(120s)
  tab = open_tab("/")
  charges = tab.texts(css(".by-payer b"))
  expect charges.size == 7
  for at, name in tab.texts(css(".by-payer .name")) {
    tab.click("Filter to {name}")
    expect tab.texts(css(".grand-total")) == [charges[at]]
    expect tab.texts(css(".by-payer b")) == charges
  }
}

test "a service and a week narrow the teams' rows, until they're cleared" {
  tab = open_tab("/?bill=round")
  tab.click("Filter to Storage")
  tab.click("Week of May 11")
  expect tab.texts(css(".summary h2")) == ["Part of the bill for the week of May 11"]
  expect tab.texts(css(".by-payer b"))
    == ["$185.00", "$115.00", "$0.00", "$0.00", "$0.00", "$0.00", "$155.00"]
  tab.click("Week of May 11")
  expect tab.texts(css(".grand-total")) == ["$2,015.00"]
  tab.click("Week of Apr 6")
  tab.click("Clear all")
  expect tab.texts(css(".grand-total")) == ["$23,250.00"]
}

// rules/model.tests checks this bill's shares as native code, and here the page's own JavaScript
// has to come to the same cents.
test "the page charges each team what the ledger does, on readings of a real size" {
  books = Ledger(invent_bill(1))
  shown = open_tab("/").texts(css(".by-payer b"))
  expect shown[..6].map(it => cents_in(it))
    == Team.all.map(it => books.charged_to(:team(it), :month(5)))
  expect shown[Int(Team.analytics)] == "$41,060.32"
}

// This is the unassigned $885 against Search's $12,952.
test "a row's bar is as long as its amount" {
  tab = open_tab("/?bill=round&payer=search")
  expect tab.attribute(css(".by-payer .kind-unassigned"), "style") == "flex-basis: 6.83%;"
}
