// The summary's tile for unused prepaid has to agree with the plans, so it's tested here too.
import test_tabs { BrowserTab, css, open_tab }
import ../rules/filter { Facet }
import ../rules/ledger { Ledger }
import ../samples/invented { invent_bill }
import ../selection { Selection }
import ./helpers { cents_in, download_lines, sum_of_shares }

with test_tabs

// Adds up every amount that's written in the matching elements.
fn cents_written(tab: BrowserTab, selector: Str) -> Int {
  text = tab.texts(css(selector)).join(" ")
  text.words().list().filter(it => it.starts_with("$")).sum(it => cents_in(it))
}

// The idle cost that the tile speaks of, and then each plan, in one amount or in two.
fn idle_amounts(tab: BrowserTab) -> List<Int> {
  places = [Text(".tile.kind-unused")]
    + List.filled_by(3, at => ".plan:nth-of-type({at + 1}) :is(b, .more-idle)")
  places.map(place => cents_written(tab, place))
}

test "a plan shows its used and idle cost, and a team's part of each" {
  tab = open_tab("/?bill=round")
  expect tab.texts(css(".plan > span")) == ["$1,550.00 used · $1,550.00 idle"]
  tab.click("April")
  expect tab.texts(css(".plan small")) == ["20% of the plan was idle in April"]
  tab.click("Filter to Search")
  expect tab.texts(css(".plan > span")) == ["$1,800.00 used · $600.00 idle"]
  expect tab.texts(css(".plan small")) == ["That’s 80% of the plan’s $3,000.00"]
  expect tab.attribute(css(".strip > :last-child"), "data-tip")
    == "Week of May 25: $560.00\nDirect $210.00\nUnused prepaid $350.00"
}

test "a plan that nobody bought has its idle cost in the summary" {
  tab = open_tab("/?service=database-plan")
  expect tab.texts(css(".plan b"))[1] == "$1,290.28 idle"
  expect tab.has_text(css(".tile.kind-unused"), "$1,290.28")
}

test "looking for waste keeps the idle cost that no team pays in view, and out of the total" {
  set_time_limit(120s)
  tab = open_tab("/")
  note = "Another $2,331.05 is idle and unassigned"
  expect tab.is_visible(note) and tab.count(css(".more-idle")) == 0
  tab.click("Unused prepaid spending")
  expect tab.texts(css(".grand-total")) == ["$16,821.47"] and tab.is_visible(note)
  expect tab.texts(css(".plan button")) == ["GPU plan", "Database plan", "Compute plan"]
  expect tab.texts(css(".plan b"))[1..] == ["$0.00 idle", "$5,162.87 idle"]
  expect tab.count(css(".more-idle")) == 2
  expect tab.texts(css(".plan + .plan .more-idle"))
    == ["Another $1,290.28 is idle and unassigned", "Another $1,040.77 is idle and unassigned"]

  tab.click("Filter to Database plan")
  expect tab.texts(css(".grand-total")) == ["$0.00"]
  expect tab.has_text(css(".tile.kind-unused"), "Another $1,290.28 is idle and unassigned")
  expect tab.count(css(".more-idle")) == 2

  tab.visit("/?kind=unused-prepaid&payer=search")
  expect tab.texts(css(".grand-total")) == ["$1,029.09"]
  expect not tab.has_text(css("main"), "idle and unassigned")
}

test "choosing Unused prepaid hides no idle cost, whatever else is chosen" {
  set_time_limit(180s)
  tab = open_tab("/")
  others: List<Text> = [
    "period=month-3", "period=week-23", "payer=unassigned", "payer=discovery", "service=gpu-plan",
    "service=compute-plan", "intake=no-owner", "outlet=kubernetes",
  ]
  for other in others {
    tab.visit("/?{other}")
    before = idle_amounts(tab)
    tab.click("Unused prepaid spending")
    expect before.sum() > 0 and idle_amounts(tab) == before
  }
}

test "all idle cost is told apart in the summary and the download, whoever pays for it" {
  set_time_limit(180s)
  books = Ledger(invent_bill(1))
  plans = Service.all.filter(it => it.is_prepaid).map(it => Facet.service(it))
  others: List<Facet> = [
    :payer(:nobody), :payer(:team(:discovery)), :intake(:platform(:kubernetes)),
  ]

  // Kubernetes' meter is out for part of this week.
  for facet in plans + others {
    chosen = Selection { period: :week(23), filter: Filter.only(facet) }
    idle = books.totals_by(chosen.period, chosen.filter, it => it.is_unused)[true]
    tab = open_tab("/?{chosen.query()}")
    expect cents_written(tab, ".tile.kind-unused") == idle
    expect sum_of_shares(download_lines(tab).filter(line => line.contains(",Idle,"))) == idle
    tab.close()
  }
}
