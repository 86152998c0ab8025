import test_tabs { css, open_tab }

with test_tabs

test "a week's bar is drawn to the axis's scale" {
  tab = open_tab("/?bill=round&payer=search")
  expect tab.texts(css(".tick")) == ["$0", "$1k", "$2k", "$3k"]
  expect tab.attribute("Week of May 25", "data-tip")
    == "Week of May 25: $2,961.00\nDirect $1,260.00\nInherited $1,351.00\nUnused prepaid $350.00"
  expect tab.attribute(css(".week:last-child .kind-direct"), "style") == "flex-basis: 42%;"
  expect tab.attribute(css(".week:last-child .kind-unused"), "style") == "flex-basis: 11.67%;"
}

test "leaving a week goes to the month that has most of its days" {
  tab = open_tab("/?bill=round")
  tab.click("Week of Apr 27")
  expect tab.texts(css(".grand-total")) == ["$5,575.00"]
  tab.click("Week of Apr 27")
  expect tab.texts(css(".summary h2")) == ["The whole bill for April"]
  expect tab.texts(css(".grand-total")) == ["$23,250.00"]
}
