import test_tabs { css, open_tab }

with test_tabs

test "a tagged charge is traced to its team, and an untagged one to nobody" {
  tab = open_tab("/?bill=round")
  tab.click("Trace Orders database")
  expect tab.texts(css(".route small")) == ["Tagged to Checkout"]
  expect tab.texts(css(".trace-sums b")) == ["$6,200.00", "$0.00", "$6,200.00"]
  tab.click("Close")
  tab.click("Trace Forgotten disks")
  expect tab.is_visible("Storage, tagged to no team or platform.")
  expect tab.texts(css(".route small")) == ["There’s nobody to charge"]
  expect tab.texts(css(".trace-sums b")) == ["$155.00", "$0.00", "$155.00"]
}

test "a shared charge is traced by route, and then to one day's readings" {
  tab = open_tab("/?bill=round&payer=checkout")
  tab.click("Trace Cluster nodes")
  expect tab.texts(css(".route span")) == ["Kubernetes → Monitoring", "Kubernetes"]
  expect tab.texts(css(".trace td b")) == ["$2,320.00", "$1,525.00"]
  expect tab.texts(css(".route small"))[0]
    == "80% of the $2,900.00 that reached teams this way, by GB ingested"
  expect tab.texts(css(".trace-sums b")) == ["$3,845.00", "$5,455.00", "$9,300.00"]

  tab.click("May 4: $300.00")
  expect tab.texts(css(".route small"))
    == ["$100.00 × 40 of the teams’ 50 GB ingested", "$200.00 × 10 of the teams’ 40 core-hours"]
  tab.click("May 11: $300.00")
  expect tab.texts(css(".trace-sums b")) == ["$37.50", "$262.50", "$300.00"]
  tab.click("Show every day")
  expect tab.texts(css(".trace-sums b"))[2] == "$9,300.00"
}

test "a day's trace shows the meters that it went by, and the one that was out" {
  tab = open_tab("/?bill=round&payer=checkout&outlet=monitoring")
  tab.click("Trace Cluster nodes")
  tab.click("May 12: $300.00")
  expect tab.is_visible("None of this day’s charge matches your filters.")
  expect tab.texts(css(".readings")) == [
    "Kubernetes, in core-hours: Search 30 · Checkout 10 · Monitoring 40",
    "Monitoring, in GB ingested: nothing was recorded",
  ]
}

test "a prepaid charge is traced to its hours, and starts afresh when it's reopened" {
  tab = open_tab("/?bill=round&payer=search")
  tab.click("Trace Reserved GPUs")
  expect tab.is_visible("$36,500.00 prepaid and spread over 365 days. It belongs to Search.")
  tab.click("May 2: $100.00")
  expect tab.texts(css(".route small")) == ["5 of 10 hours went unused", "Drew 3 of 10 hours"]
  tab.click("Close")
  tab.click("Trace Reserved GPUs")
  expect tab.texts(css(".route small")) == ["155 of 310 hours went unused", "Drew 93 of 310 hours"]
}

test "one day of a plan lists who drew its hours, whatever the filters" {
  set_time_limit(120s)
  tab = open_tab(each("/", "/?payer=mobile"))
  tab.resize(390, 800)
  tab.click("Trace Reserved compute")
  expect tab.count(css(".hours")) == 0
  tab.click(css(".day:nth-child(11)"))
  expect tab.is_visible("How it was divided on May 11")
  expect tab.texts(css(".hours"))
    == ["The plan’s 9,600 hours: Kubernetes 5,451 · Search 1,280 · Build farm 1,172 · 1,697 idle"]
  expect not tab.overflows_horizontally(css("dialog, .hours"))
}

test "a plan that reaches no platform lists its hours too, and other charges have none" {
  tab = open_tab("/?bill=round")
  tab.click("Trace Reserved GPUs")
  tab.click("May 11: $100.00")
  expect tab.texts(css(".hours")) == ["The plan’s 10 hours: Search 3 · Checkout 2 · 5 idle"]
  tab.click("Close")
  tab.click("Trace Cluster nodes")
  tab.click("May 11: $300.00")
  expect tab.count(css(".hours")) == 0 and tab.count(css(".readings")) == 2
}

// Search pays $170 of the nodes' $300 a day.
test "a day's bar is colored as far as it matches the filters" {
  tab = open_tab("/?bill=round&payer=search")
  tab.click("Trace Cluster nodes")
  expect tab.attribute(css(".day:first-child .kind-inherited"), "style") == "flex-basis: 56.67%;"
}

test "going back closes an open trace" {
  tab = open_tab("/?bill=round")
  tab.click("April")
  tab.click("Trace VPN gateways")
  expect tab.texts(css(".route small"))
    == ["Stopped at Legacy VPN while it recorded no team’s usage"]
  tab.back()
  expect tab.count(css("dialog")) == 0
}
