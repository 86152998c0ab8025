import test_tabs { css, open_tab }

with test_tabs

test "the summary separates the kinds of spending, and balances against the bill" {
  tab = open_tab("/?bill=round")
  expect tab.texts(css(".summary h2")) == ["The whole bill for May"]
  expect tab.texts(css(".grand-total")) == ["$25,575.00"]
  expect tab.texts(css(".comparison")) == ["▲ 10% · $23,250.00 in April"]
  expect tab.texts(css(".tile b")) == ["$12,400.00", "$10,740.00", "$1,550.00", "$885.00"]
  expect tab.texts(css(".tile .name small")) == ["48%", "42%", "6%", "3%"]
  expect tab.texts(css(".balance b")) == ["$24,690.00", "$885.00", "$25,575.00"]

  tab.click("December")
  expect tab.texts(css(".balance b")) == ["$23,560.00", "$465.00", "$24,025.00"]
  expect tab.count(css(".comparison")) == 0
}
