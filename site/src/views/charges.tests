import test_tabs { css, open_tab, wait }
import ./helpers { charge_rows, download_lines, sum_of_shares }

with test_tabs

test "a team's bill is traced to the original charges" {
  tab = open_tab("/?bill=round&payer=checkout")
  expect charge_rows(tab) == [
    "Orders database | Databases | Checkout | $6,200.00 | 100% | $6,200.00",
    "Cluster nodes | Compute | Kubernetes | $9,300.00 | 41% | $3,845.00",
    "Log storage | Storage | Monitoring | $1,860.00 | 58% | $1,073.00",
    "Reserved GPUs | GPU plan | Search | $3,100.00 | 20% | $620.00",
  ]
  expect tab.texts(css(".listed")) == ["4 lines, with shares of $11,738.00"]
  tab.type(css(".charges input"), "kube")
  wait(1s)
  expect tab.texts(css(".listed")) == ["1 line, with shares of $3,845.00"]
}

test "a charge is found by its amount" {
  tab = open_tab("/?bill=round&payer=checkout")
  tab.type(css(".charges input"), each("$6,200.00", "6,200"))
  wait(1s)
  expect tab.texts(css(".row-link")) == ["Orders database"]
}

test "a search for anything in the table finds just the rows that show it" {
  set_time_limit(120s)
  tab = open_tab("/?bill=round&payer=checkout")
  rows = tab.texts(css(".charges tbody tr"))
  for word in Set.of(rows.flat_map(row => row.lower_ascii().words().list().map(it => Text(it)))) {
    tab.type(css(".charges input"), word)
    wait(1s)
    expect tab.texts(css(".charges tbody tr")) == rows.filter(it => it.lower_ascii().contains(word))
  }
}

test "the download has each share that's in the total" {
  lines = download_lines(open_tab("/?bill=round&payer=checkout"))
  expect lines[3]
    == "2026-05-01,Cluster nodes,Compute,Kubernetes,Monitoring,Checkout,Inherited,,300.00,80.00"
  expect lines[6]
    == "2026-05-01,Reserved GPUs,GPU plan,A team,No platform,Checkout,Direct,Used,100.00,20.00"
  expect sum_of_shares(lines[1..]) == 11_738_00
}

// This is Search's idle $1,550 against its $5,155 of the nodes.
test "a charge's bar is as long as its share" {
  tab = open_tab("/?bill=round&payer=search")
  expect tab.attribute(css(".charges .kind-unused"), "style") == "flex-basis: 30.07%;"
}

test "unassigned shares are downloaded with the platform that they stopped at" {
  rows = download_lines(open_tab("/?bill=round&payer=unassigned&period=week-23"))[1..]
  expect rows.size == 18 and sum_of_shares(rows) == 525_00
  expect rows[0]
    == "2026-05-11,Cluster nodes,Compute,Kubernetes,Monitoring,Unassigned,Unassigned,,300.00,150.00"
}
