// These test the page as a whole. Each panel's own tests are beside it, in views/.
//
// An address with `bill=round` shows the round numbers, which rules/ledger.tests works out by hand.
// Any other shows an invented bill, which is bill 1 unless the address names another.
import test_tabs { BrowserTab, css, open_tab }
import ./views/helpers { copy_lines, reason }

with test_tabs

fn bottom_of(tab: BrowserTab, selector: Str) -> F64 {
  box = tab.bounding_box(css(selector))
  box.y + box.height
}

test "README.md's lead finds the figures that it gives" {
  set_time_limit(120s)
  tab = open_tab("/?bill=round&payer=search")
  expect tab.texts(css(".headline")) == ["$12,952.00 ▲ 16% · $11,190.00 in April"]
  tab.click("See why")
  expect tab.texts(css(".reasons strong")) == ["+$1,550.00", "+$373.00", "$0.00", "−$161.00"]
  expect tab.texts(css(".subtotals .amount")) == ["+$1,550.00", "$0.00", "−$161.00", "+$373.00"]

  tab.click(reason("Meter outages"))
  expect tab.texts(css(".behind li"))[0] == "Cluster nodes −$115.00"
  tab.click("Trace Cluster nodes, behind Meter outages")
  tab.click("May 4: $300.00")
  expect tab.texts(css(".trace-sums b"))[0] == "$170.00"
  expect tab.texts(css(".route small"))
    == ["$200.00 × 30 of the teams’ 40 core-hours", "$100.00 × 10 of the teams’ 50 GB ingested"]
  tab.click("May 11: $300.00")
  expect tab.texts(css(".trace-sums b"))[0] == "$112.50"
  tab.click("Close")

  expect tab.is_visible("Unassigned at Monitoring: $420.00")
  expect tab.texts(css(".balance b")) == ["$24,690.00", "$885.00", "$25,575.00"]
  expect copy_lines(tab).has("Change: +$1,762.00")
}

test "a filter survives a reload, and Back or its chip undoes it" {
  tab = open_tab("/?bill=round")
  tab.click("Inherited spending")
  tab.reload()
  expect tab.texts(css(".grand-total")) == ["$10,740.00"]
  tab.click("Remove filter: Inherited spending")
  expect tab.texts(css(".grand-total")) == ["$25,575.00"]
  tab.back()
  expect tab.texts(css(".grand-total")) == ["$10,740.00"]
}

test "another bill can be invented, or swapped for round numbers" {
  tab = open_tab("/")
  first = tab.texts(css(".grand-total"))
  tab.click("Invent another bill")
  expect tab.texts(css(".grand-total")) != first
  tab.click("Try round numbers")
  expect tab.texts(css(".grand-total")) == ["$25,575.00"]
}

test "after the last bill or the round numbers comes the whole of the first bill's May" {
  set_time_limit(120s)
  tab = open_tab("/?bill={each("9999", "round")}&payer=search&period=week-12")
  expect tab.count(css(".filter-chip")) == 2
  tab.click("Invent another bill")
  expect tab.address() == "/?bill=1&period=month-5" and tab.count(css(".filter-chip")) == 0
  expect tab.texts(css(".summary h2")) == ["The whole bill for May"]
  expect tab.texts(css(".grand-total")) == ["$309,205.81"]
}

test "filters that match nothing leave a sentence in place of each chart" {
  tab = open_tab("/?bill=round&payer=search&service=databases")
  expect tab.texts(css(".grand-total")) == ["$0.00"]
  expect tab.is_visible("Nothing was spent that matches all of these filters.")
  expect tab.is_visible("No charge matches all of these filters.")
  expect tab.is_disabled("Download all as CSV")
}

test "the plans and the unassigned costs keep to their content, beside a long list of reasons" {
  tab = open_tab("/?payer=search")
  tab.resize(1440, 900)
  for panel in [".plans", ".unassigned"] {
    expect bottom_of(tab, panel) - bottom_of(tab, "{panel} > :last-child") < 20.0
  }

  expect bottom_of(tab, ".unassigned") < bottom_of(tab, ".reasons")
}

test "the page fits a phone, with filters and a trace open" {
  tab = open_tab("/?bill=round&payer=checkout&outlet=monitoring&period=week-22")
  tab.resize(360, 740)
  expect not tab.overflows_horizontally(css("html"))
  tab.click("Trace Cluster nodes")
  expect not tab.overflows_horizontally(css("dialog"))
}

test "clicking about at random breaks nothing" {
  set_time_limit(180s)
  open_tab("/?bill=round").run_random_steps(30)
}
