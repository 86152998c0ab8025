// The page tests use the round-numbers bill, which is worked out by hand in rules/ledger.tests.
import test_tabs { css, open_tab }

with test_tabs

test "the summary separates the kinds of spending, and balances against the bill" {
  tab = open_tab("/?bill=round")
  expect tab.texts(css(".summary h2")) == ["The whole bill for May"]
  expect tab.texts(css(".grand-total")) == ["$25,575.00"]
  expect tab.texts(css(".comparison")) == ["▲ 10% · $23,250.00 in April"]
  expect tab.texts(css(".tile b")) == ["$12,400.00", "$10,740.00", "$1,550.00", "$885.00"]
  expect tab.texts(css(".tile .name small")) == ["48%", "42%", "6%", "3%"]
  expect tab.texts(css(".balance b")) == ["$24,690.00", "$885.00", "$25,575.00"]

  tab.click("December")
  expect tab.texts(css(".balance b")) == ["$23,560.00", "$465.00", "$24,025.00"]
  expect tab.count(css(".comparison")) == 0
}

test "a filter survives a reload, and Back or its chip undoes it" {
  tab = open_tab("/?bill=round")
  tab.click("Inherited spending")
  tab.reload()
  expect tab.texts(css(".grand-total")) == ["$10,740.00"]
  tab.click("Remove filter: Inherited spending")
  expect tab.texts(css(".grand-total")) == ["$25,575.00"]
  tab.back()
  expect tab.texts(css(".grand-total")) == ["$10,740.00"]
}

test "another bill can be invented, or swapped for round numbers" {
  tab = open_tab("/")
  first = tab.texts(css(".grand-total"))
  tab.click("Invent another bill")
  expect tab.texts(css(".grand-total")) != first
  tab.click("Try round numbers")
  expect tab.texts(css(".grand-total")) == ["$25,575.00"]
}
