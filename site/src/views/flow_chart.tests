import test_tabs { css, open_tab, wait }

with test_tabs

test "the flow chart follows a team's money through the platforms" {
  tab = open_tab("/?bill=round&period=month-4")
  tab.click("Checkout: $11,610.00")
  expect tab.texts(css(".stop")) == [
    "GPU plan $600", "Databases $6k", "Compute $3.9k", "Storage $1.1k",
    "A team $6.6k", "Kubernetes $3.9k", "Monitoring $1.1k",
    "No platform $6.6k", "Kubernetes $1.7k", "Monitoring $3.4k",
    "Checkout $11.6k",
  ]
  tab.click("Via Monitoring: $3,360.00")
  tab.click("Billed to Kubernetes: $2,400.00")
  expect tab.texts(css(".grand-total")) == ["$2,400.00"]
  expect tab.attribute(css("g:nth-of-type(2) .ribbon"), "data-tip")
    == "Billed to Kubernetes → Via Monitoring\nInherited $2,400.00"
}

// The $450 takes up 70% of 660 pixels, so the VPN's $300 is 308 thick, and the disks' $150 is 154.
test "a ribbon is as thick as its amount, and pointing at a stop lights only its own" {
  tab = open_tab("/?bill=round&period=month-4&payer=unassigned")
  expect tab.attribute(css("g:last-of-type .ribbon"), "d")
    == "M63 456.5 C76.25 456.5 76.25 407.0 89.5 407.0 V561.0 C76.25 561.0 76.25 610.5 63 610.5 Z"
  expect tab.count(css(".kind-unassigned .lit")) == 6
  tab.hover("Storage: $150.00")
  expect tab.count(css(".lit")) == 3 and tab.count(css("g:last-of-type .lit")) == 1
}

// The first ribbon's $3,900 runs from 99 to 561, and $2,400 of it goes by Monitoring.
test "pointing at a stop lights just its part of a ribbon" {
  tab = open_tab("/?bill=round&period=month-4&payer=checkout&service=compute")
  tab.hover("Via Monitoring: $2,400.00")
  expect tab.attribute(css("g:first-of-type .lit"), "d")
    == "M11.5 99.0 C24.75 99.0 24.75 99.0 38 99.0 V383.3 C24.75 383.3 24.75 383.3 11.5 383.3 Z"
}

test "the flow chart doesn't stay dimmed after a stop's filter is undone" {
  tab = open_tab("/?bill=round&period=month-4&payer=unassigned&service=storage")
  tab.press_in("Storage: $150.00", "enter")
  expect tab.count(css(".lit")) == 6
}

test "on paper, the flow ends with the team's name and amount" {
  tab = open_tab("/?payer=discovery")
  tab.resize(720, 1000)
  tab.set_printing(true)
  expect tab.texts(css(".stop-payer")) == ["Discovery $73.6k"]
  expect not tab.overflows_horizontally(css("html, .scroller"))
}

// A4 with half-inch margins is 698 pixels wide, and Letter with none is 816.
test "on paper, every label of any flow is whole, and clear of the others" {
  set_time_limit(120s)
  tab = open_tab(
    each("/", "/?payer=discovery", "/?payer=unassigned", "/?bill=round&period=week-23")
  )
  tab.set_printing(true)
  for width in [698, 720, 816] {
    tab.resize(width, 1000)
    wait(1s)
    frame = tab.bounding_box(css(".scroller"))
    labels = tab.bounding_boxes(css(".chart .tag, .chart .heading"))
    expect labels.size == tab.count(css(".stop")) + 4
    for at, label in labels {
      expect frame.x <= label.x and label.x + label.width <= frame.x + frame.width
      expect not labels[..at].any(other => other.overlaps(label))
    }

    expect not tab.overflows_horizontally(css("html"))
  }
}
