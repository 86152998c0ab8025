// The page tests use the round-numbers bill, which is worked out by hand in rules/ledger.tests.
import test_tabs { BrowserTab, css, open_tab, wait }
import ./rules/company { Service, Team }
import ./rules/filter { Facet, Filter }
import ./rules/ledger { Ledger }
import ./samples/invented { invent_bill }
import ./selection { Selection }
import ./views/helpers { cents_in, charge_rows, copy_lines, download_lines, reason, sum_of_shares }

with test_tabs

test "the summary separates the kinds of spending, and balances against the bill" {
  tab = open_tab("/?bill=round")
  expect tab.texts(css(".summary h2")) == ["The whole bill for May"]
  expect tab.texts(css(".grand-total")) == ["$25,575.00"]
  expect tab.texts(css(".comparison")) == ["▲ 10% · $23,250.00 in April"]
  expect tab.texts(css(".tile b")) == ["$12,400.00", "$10,740.00", "$1,550.00", "$885.00"]
  expect tab.texts(css(".tile .name small")) == ["48%", "42%", "6%", "3%"]
  expect tab.texts(css(".balance b")) == ["$24,690.00", "$885.00", "$25,575.00"]

  tab.click("December")
  expect tab.texts(css(".balance b")) == ["$23,560.00", "$465.00", "$24,025.00"]
  expect tab.count(css(".comparison")) == 0
}

test "a filter survives a reload, and Back or its chip undoes it" {
  tab = open_tab("/?bill=round")
  tab.click("Inherited spending")
  tab.reload()
  expect tab.texts(css(".grand-total")) == ["$10,740.00"]
  tab.click("Remove filter: Inherited spending")
  expect tab.texts(css(".grand-total")) == ["$25,575.00"]
  tab.back()
  expect tab.texts(css(".grand-total")) == ["$10,740.00"]
}

test "another bill can be invented, or swapped for round numbers" {
  tab = open_tab("/")
  first = tab.texts(css(".grand-total"))
  tab.click("Invent another bill")
  expect tab.texts(css(".grand-total")) != first
  tab.click("Try round numbers")
  expect tab.texts(css(".grand-total")) == ["$25,575.00"]
}

test "choosing a team filters the other charts, and changes no team's charge" {
  tab = open_tab("/?bill=round")
  charges: List<Text> = ["$11,738.00", "$12,952.00", "$0.00", "$0.00", "$0.00", "$0.00", "$885.00"]
  expect tab.texts(css(".by-payer b")) == charges
  expect tab.texts(css(".by-payer small"))
    == ["▲ 1%", "▲ 16%", "same", "same", "same", "same", "▲ 97%"]

  tab.click("Filter to Search")
  expect tab.texts(css(".by-payer b")) == charges
  expect tab.texts(css(".summary h2")) == ["Search’s bill for May"]
  expect tab.texts(css(".grand-total")) == ["$12,952.00"]
  expect tab.texts(css(".tile b")) == ["$5,580.00", "$5,822.00", "$1,550.00", "$0.00"]
  expect tab.texts(css(".by-service b"))
    == ["$0.00", "$2,480.00", "$0.00", "$0.00", "$0.00", "$0.00", "$9,805.00", "$0.00", "$667.00"]
  expect tab.texts(css(".balance b")) == ["$24,690.00", "$885.00", "$25,575.00"]

  tab.click("Filter to Search")
  expect tab.texts(css(".grand-total")) == ["$25,575.00"]
}

test "on an invented bill too, each team is charged what its row said" {
  set_time_limit(120s)
  tab = open_tab("/")
  charges = tab.texts(css(".by-payer b"))
  expect charges.size == 7
  for at, name in tab.texts(css(".by-payer .name")) {
    tab.click("Filter to {name}")
    expect tab.texts(css(".grand-total")) == [charges[at]]
    expect tab.texts(css(".by-payer b")) == charges
  }
}

test "a service and a week narrow the teams' rows, until they're cleared" {
  tab = open_tab("/?bill=round")
  tab.click("Filter to Storage")
  tab.click("Week of May 11")
  expect tab.texts(css(".summary h2")) == ["Part of the bill for the week of May 11"]
  expect tab.texts(css(".by-payer b"))
    == ["$185.00", "$115.00", "$0.00", "$0.00", "$0.00", "$0.00", "$155.00"]
  tab.click("Week of May 11")
  expect tab.texts(css(".grand-total")) == ["$2,015.00"]
  tab.click("Week of Apr 6")
  tab.click("Clear all")
  expect tab.texts(css(".grand-total")) == ["$23,250.00"]
}

test "a week's bar is drawn to the axis's scale" {
  tab = open_tab("/?bill=round&payer=search")
  expect tab.texts(css(".tick")) == ["$0", "$1k", "$2k", "$3k"]
  expect tab.attribute("Week of May 25", "data-tip")
    == "Week of May 25: $2,961.00\nDirect $1,260.00\nInherited $1,351.00\nUnused prepaid $350.00"
  expect tab.attribute(css(".week:last-child .kind-direct"), "style") == "flex-basis: 42%;"
  expect tab.attribute(css(".week:last-child .kind-unused"), "style") == "flex-basis: 11.67%;"
}

test "the flow chart follows a team's money through the platforms" {
  tab = open_tab("/?bill=round&period=month-4")
  tab.click("Checkout: $11,610.00")
  expect tab.texts(css(".stop")) == [
    "GPU plan $600", "Databases $6k", "Compute $3.9k", "Storage $1.1k",
    "A team $6.6k", "Kubernetes $3.9k", "Monitoring $1.1k",
    "No platform $6.6k", "Kubernetes $1.7k", "Monitoring $3.4k",
    "Checkout $11.6k",
  ]
  tab.click("Via Monitoring: $3,360.00")
  tab.click("Billed to Kubernetes: $2,400.00")
  expect tab.texts(css(".grand-total")) == ["$2,400.00"]
  expect tab.attribute(css("g:nth-of-type(2) .ribbon"), "data-tip")
    == "Billed to Kubernetes → Via Monitoring\nInherited $2,400.00"
}

// The $450 takes up 70% of 660 pixels, so the VPN's $300 is 308 thick, and the disks' $150 is 154.
test "a ribbon is as thick as its amount, and pointing at a stop lights only its own" {
  tab = open_tab("/?bill=round&period=month-4&payer=unassigned")
  expect tab.attribute(css("g:last-of-type .ribbon"), "d")
    == "M63 456.5 C76.25 456.5 76.25 407.0 89.5 407.0 V561.0 C76.25 561.0 76.25 610.5 63 610.5 Z"
  expect tab.count(css(".kind-unassigned .lit")) == 6
  tab.hover("Storage: $150.00")
  expect tab.count(css(".lit")) == 3 and tab.count(css("g:last-of-type .lit")) == 1
}

fn bottom_of(tab: BrowserTab, selector: Str) -> F64 {
  box = tab.bounding_box(css(selector))
  box.y + box.height
}

test "the plans and the unassigned costs keep to their content, beside a long list of reasons" {
  tab = open_tab("/?payer=search")
  tab.resize(1440, 900)
  for panel in [".plans", ".unassigned"] {
    expect bottom_of(tab, panel) - bottom_of(tab, "{panel} > :last-child") < 20.0
  }

  expect bottom_of(tab, ".unassigned") < bottom_of(tab, ".reasons")
}

test "unassigned costs stay in view, with their reasons, while a team is chosen" {
  tab = open_tab("/?bill=round&payer=search&kind=direct")
  expect tab.texts(css(".unassigned span")) == ["Monitoring", "Legacy VPN", "No owner"]
  expect tab.texts(css(".unassigned b")) == ["$420.00", "$310.00", "$155.00"]
  expect tab.texts(css(".unassigned small"))[..2]
    == ["No usage recorded from May 11 to May 12", "No usage recorded on any day"]
  tab.click("Unassigned at Monitoring: $420.00")
  expect tab.texts(css(".grand-total")) == ["$420.00"]
}

test "a plan shows its used and idle cost, and a team's part of each" {
  tab = open_tab("/?bill=round")
  expect tab.texts(css(".plan > span")) == ["$1,550.00 used · $1,550.00 idle"]
  tab.click("April")
  expect tab.texts(css(".plan small")) == ["20% of the plan was idle in April"]
  tab.click("Filter to Search")
  expect tab.texts(css(".plan > span")) == ["$1,800.00 used · $600.00 idle"]
  expect tab.texts(css(".plan small")) == ["That’s 80% of the plan’s $3,000.00"]
  expect tab.attribute(css(".strip > :last-child"), "data-tip")
    == "Week of May 25: $560.00\nDirect $210.00\nUnused prepaid $350.00"
}

test "a plan that nobody bought has its idle cost in the summary" {
  tab = open_tab("/?service=database-plan")
  expect tab.texts(css(".plan b"))[1] == "$1,290.28 idle"
  expect tab.has_text(css(".tile.kind-unused"), "$1,290.28")
}

test "looking for waste keeps the idle cost that no team pays in view, and out of the total" {
  set_time_limit(120s)
  tab = open_tab("/")
  note = "Another $2,331.05 is idle and unassigned"
  expect tab.is_visible(note) and tab.count(css(".more-idle")) == 0
  tab.click("Unused prepaid spending")
  expect tab.texts(css(".grand-total")) == ["$16,821.47"] and tab.is_visible(note)
  expect tab.texts(css(".plan button")) == ["GPU plan", "Database plan", "Compute plan"]
  expect tab.texts(css(".plan b"))[1..] == ["$0.00 idle", "$5,162.87 idle"]
  expect tab.count(css(".more-idle")) == 2
  expect tab.texts(css(".plan + .plan .more-idle"))
    == ["Another $1,290.28 is idle and unassigned", "Another $1,040.77 is idle and unassigned"]

  tab.click("Filter to Database plan")
  expect tab.texts(css(".grand-total")) == ["$0.00"]
  expect tab.has_text(css(".tile.kind-unused"), "Another $1,290.28 is idle and unassigned")
  expect tab.count(css(".more-idle")) == 2

  tab.visit("/?kind=unused-prepaid&payer=search")
  expect tab.texts(css(".grand-total")) == ["$1,029.09"]
  expect not tab.has_text(css("main"), "idle and unassigned")
}

// The idle cost that the tile speaks of, and then each plan, in one amount or in two.
fn idle_amounts(tab: BrowserTab) -> List<Int> {
  places = [Text(".tile.kind-unused")]
    + List.filled_by(3, at => ".plan:nth-of-type({at + 1}) :is(b, .more-idle)")
  places.map(
    place => tab.texts(css(place))
      .join(" ")
      .words()
      .list()
      .filter(it => it.starts_with("$"))
      .sum(it => cents_in(it))
  )
}

test "choosing Unused prepaid hides no idle cost, whatever else is chosen" {
  set_time_limit(180s)
  tab = open_tab("/")
  others: List<Text> = [
    "period=month-3", "period=week-23", "payer=unassigned", "payer=discovery", "service=gpu-plan",
    "service=compute-plan", "intake=no-owner", "outlet=kubernetes",
  ]
  for other in others {
    tab.visit("/?{other}")
    before = idle_amounts(tab)
    tab.click("Unused prepaid spending")
    expect before.sum() > 0 and idle_amounts(tab) == before
  }
}

test "all idle cost is told apart in the summary and the download, whoever pays for it" {
  set_time_limit(180s)
  books = Ledger(invent_bill(1))
  plans = Service.all.filter(it => it.is_prepaid).map(it => Facet.service(it))
  others: List<Facet> = [
    :payer(:nobody), :payer(:team(:discovery)), :intake(:platform(:kubernetes)),
  ]

  // Kubernetes' meter is out for part of this week.
  for facet in plans + others {
    chosen = Selection { period: :week(23), filter: Filter.only(facet) }
    idle = books.totals_by(chosen.period, chosen.filter, it => it.is_unused)[true]
    tab = open_tab("/?{chosen.query()}")
    amounts =
      tab.texts(css(".tile.kind-unused"))[0].words().list().filter(it => it.starts_with("$"))
    expect amounts.sum(it => cents_in(it)) == idle
    expect sum_of_shares(download_lines(tab).filter(line => line.contains(",Idle,"))) == idle
    tab.close()
  }
}

test "filters that match nothing leave a sentence in place of each chart" {
  tab = open_tab("/?bill=round&payer=search&service=databases")
  expect tab.texts(css(".grand-total")) == ["$0.00"]
  expect tab.is_visible("Nothing was spent that matches all of these filters.")
  expect tab.is_visible("No charge matches all of these filters.")
  expect tab.is_disabled("Download all as CSV")
}

test "the page fits a phone, with filters and a trace open" {
  tab = open_tab("/?bill=round&payer=checkout&outlet=monitoring&period=week-22")
  tab.resize(360, 740)
  expect not tab.overflows_horizontally(css("html"))
  tab.click("Trace Cluster nodes")
  expect not tab.overflows_horizontally(css("dialog"))
}

test "the flow chart doesn't stay dimmed after a stop's filter is undone" {
  tab = open_tab("/?bill=round&period=month-4&payer=unassigned&service=storage")
  tab.press_in("Storage: $150.00", "enter")
  expect tab.count(css(".lit")) == 6
}

test "on paper, the flow ends with the team's name and amount" {
  tab = open_tab("/?payer=discovery")
  tab.resize(720, 1000)
  tab.set_printing(true)
  expect tab.texts(css(".stop-payer")) == ["Discovery $73.6k"]
  expect not tab.overflows_horizontally(css("html, .scroller"))
}

// A4 with half-inch margins is 698 pixels wide, and Letter with none is 816.
test "on paper, every label of any flow is whole, and clear of the others" {
  set_time_limit(120s)
  tab = open_tab(
    each("/", "/?payer=discovery", "/?payer=unassigned", "/?bill=round&period=week-23")
  )
  tab.set_printing(true)
  for width in [698, 720, 816] {
    tab.resize(width, 1000)
    wait(1s)
    frame = tab.bounding_box(css(".scroller"))
    labels = tab.bounding_boxes(css(".chart .tag, .chart .heading"))
    expect labels.size == tab.count(css(".stop")) + 4
    for at, label in labels {
      expect frame.x <= label.x and label.x + label.width <= frame.x + frame.width
      expect not labels[..at].any(other => other.overlaps(label))
    }

    expect not tab.overflows_horizontally(css("html"))
  }
}

test "clicking about at random breaks nothing" {
  set_time_limit(180s)
  open_tab("/?bill=round").run_random_steps(30)
}

test "the lists' bars are as long as their amounts" {
  tab = open_tab("/?bill=round&payer=search")

  // These are $885 against Search's $12,952, and $1,550 against the nodes' $5,155.
  expect tab.attribute(css(".by-payer .kind-unassigned"), "style") == "flex-basis: 6.83%;"
  expect tab.attribute(css(".charges .kind-unused"), "style") == "flex-basis: 30.07%;"

  // The reasons run from −$161 to +$1,550, which puts zero 9.41% of the way along.
  expect tab.attribute(css("li:first-child .swing"), "style") == "left: 9.41%; width: 90.59%;"
  expect tab.attribute(css("li:last-child .swing"), "style") == "left: 0%; width: 9.41%;"

  // Search pays $170 of the nodes' $300 a day.
  tab.click("Trace Cluster nodes")
  expect tab.attribute(css(".day:first-child .kind-inherited"), "style") == "flex-basis: 56.67%;"
}

// The first ribbon's $3,900 runs from 99 to 561, and $2,400 of it goes by Monitoring.
test "pointing at a stop lights just its part of a ribbon" {
  tab = open_tab("/?bill=round&period=month-4&payer=checkout&service=compute")
  tab.hover("Via Monitoring: $2,400.00")
  expect tab.attribute(css("g:first-of-type .lit"), "d")
    == "M11.5 99.0 C24.75 99.0 24.75 99.0 38 99.0 V383.3 C24.75 383.3 24.75 383.3 11.5 383.3 Z"
}

// rules/model.tests checks this bill's shares as native code, and here the page's own JavaScript
// has to come to the same cents.
test "the page charges each team what the ledger does, on readings of a real size" {
  books = Ledger(invent_bill(1))
  shown = open_tab("/").texts(css(".by-payer b"))
  expect shown[..6].map(it => cents_in(it))
    == Team.all.map(it => books.charged_to(:team(it), :month(5)))
  expect shown[Int(Team.analytics)] == "$41,060.32"
}

test "all of an invented bill's unassigned cost is listed, whichever team is chosen" {
  set_time_limit(120s)
  unassigned = Ledger(invent_bill(2)).charged_to(:nobody, :month(5))
  tab = open_tab("/?bill=2")
  for team in Team.all {
    tab.click("Filter to {team.label}")
    expect tab.texts(css(".unassigned b")).sum(it => cents_in(it)) == unassigned
    expect tab.is_visible("No usage recorded on any day")
  }
}
