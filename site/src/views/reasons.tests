import test_tabs { BrowserTab, css, open_tab, wait }
import ../samples/invented { invent_bill }
import ./helpers { cents_in, copy_lines, reason }

with test_tabs

fn listed_reasons(tab: BrowserTab) -> List<Text> {
  (titles, amounts) = (tab.texts(css(".reasons b")), tab.texts(css(".reasons strong")))
  List.filled_by(titles.size, at => "{titles[at]} {amounts[at]}")
}

// The expected figures for bill 1 don't follow the page's rounding, so each may be a dollar off.
fn are_near(shown: [Text], expected: [Int]) -> Bool {
  shown.size == expected.size
    and List
      .filled_by(shown.size, at => cents_in(shown[at]) - expected[at])
      .all(it => it.abs() <= 1_00)
}

fn expect_reasons_below_top_bar(address: Str, width: Int) {
  tab = open_tab(address)
  tab.resize(width, 740)
  tab.click("See why")
  wait(1s)
  bar = tab.bounding_box(css(".top-bar"))
  expect bar.y + bar.height <= tab.bounding_box(css(".reasons h2")).y < 370.0
}

type RefusingCopier {}

RefusingCopier is Copier {
  fn write(self, _text: Str) -> Copier.write { :refused }
}

// The reasons and the four subtotals

test "a team's lead is told why her bill grew" {
  tab = open_tab("/?bill=round&payer=search")
  expect tab.texts(css(".main-reason span")) == ["Biggest reason: Search servers, +$1,550.00."]
  expect tab.texts(css(".reasons h2")) == ["Why it grew by $1,762.00"]
  expect listed_reasons(tab) == [
    "Search servers +$1,550.00",
    "A longer month +$373.00",
    "Reserved GPUs $0.00",
    "Meter outages −$161.00",
  ]
  expect tab.texts(css(".part")) == ["Drawn −$930.00", "Idle +$930.00"]
  expect tab.texts(css(".reasons small"))[0] == "$100.00 → $150.00 a day"
  expect tab.has_text(reason("Meter outages"), "Estimate")
  expect tab.count(css(".reason-list .estimate")) == 1
  expect tab.texts(css(".subtotals div")) == [
    "Own spending +$1,550.00",
    "Platform prices $0.00",
    "Meter outages −$161.00 Estimate",
    "Calendar +$373.00",
  ]
  expect tab.texts(css(".balance b"))[1] == "$885.00"
}

// Search moved its work on the Friday, so three of this week's days differ.
test "a week with no outage is explained with no estimate" {
  tab = open_tab("/?bill=round&payer=search&period=week-21")
  expect tab.texts(css(".reasons h2")) == ["Why it grew by $150.00"]
  expect tab.texts(css(".subtotals dd")) == ["+$150.00", "$0.00", "$0.00", "$0.00"]
  expect listed_reasons(tab) == ["Search servers +$150.00", "Reserved GPUs $0.00"]
  expect tab.texts(css(".reasons small"))[0] == "$100.00 → $121.43 a day"
  expect tab.texts(css(".part")) == ["Drawn −$90.00", "Idle +$90.00"]
  expect tab.count(css(".estimate, .paid")) == 0 and not tab.has_text(css(".reasons"), "unmetered")
}

test "a team's reasons follow the other filters" {
  tab = open_tab("/?bill=round&payer=search&service=storage&period=week-23")
  expect listed_reasons(tab) == ["Meter outages −$46.00"]

  tab.visit("/?bill=round&payer=search&kind=unused-prepaid")
  expect tab.texts(css(".reasons h2")) == ["Why it grew by $950.00"]
  expect listed_reasons(tab) == ["Reserved GPUs +$930.00", "A longer month +$20.00"]
  expect tab.texts(css(".part")) == ["Drawn $0.00", "Idle +$930.00"]
}

test "a bill that fell, stood still or has no past says so" {
  tab = open_tab("/?bill=round&payer=search&period=month-2")
  expect tab.texts(css(".reasons h2")) == ["Why it fell by $1,119.00"]
  expect tab.texts(css(".main-reason span")) == ["Biggest reason: A shorter month, −$1,119.00."]
  tab.click("Week of Dec 8")
  expect tab.is_visible("Nothing rose or fell.") and tab.count(css(".main-reason")) == 0
  tab.click("Week of Dec 1")
  expect tab.is_visible("The bill begins here, so there’s nothing earlier to compare with.")
}

test "costs that didn't change are headed so" {
  tab = open_tab("/?bill=round&service=databases&period=week-23")
  expect tab.texts(css(".grand-total")) == ["$1,400.00"]
  expect tab.texts(css(".reasons h2")) == ["Why it stayed the same"]
}

test "a charge with no owner is a reason of its own for the unassigned costs" {
  listed = listed_reasons(open_tab("/?payer=unassigned"))
  expect listed.has("Nameless servers, with no owner +$102.40")
  expect listed.has("Forgotten disks, with no owner −$96.07")
}

test "a bill can fall though the team's own spending rose" {
  tab = open_tab("/?payer=checkout")
  sums = tab.texts(css(".subtotals dd"))
  expect tab.texts(css(".reasons h2")) == ["Why it fell by $1,117.80"]
  expect are_near(sums, [1_319_30, -2_143_40, -1_792_64, 1_498_73])
  expect sums.sum(it => cents_in(it)) == -1_117_80
}

test "an inherited reason tells a team's own use from the platform's price" {
  tab = open_tab("/?payer=checkout")
  row = ".reason-list > :nth-last-child(2) summary"
  expect tab.texts(css("{row} b")) == ["Inherited from Kubernetes"]
  expect are_near(tab.texts(css("{row} .amount")), [317_40, -1_632_31, -1_314_91])

  // A price is a day's cost over its units, and the own use is 171 units for 31 days at April's.
  expect tab.texts(css("{row} small")) == [
    "$339.65 → $297.23 a day · unmetered for 5 days in May",
    "5,670 → 5,841 core-hours a day",
    "$0.05991 → $0.05089 per core-hour",
  ]
}

test "a reason gives the team's units a day, before and after, with the outage filled in" {
  meters = invent_bill(1).meters
  var rates = List<Text>()
  for (first, last) in [(121, 150), (151, 181)] {
    var own = 0
    for day in first..=last {
      for reading in (meters[day].get(:kubernetes) else meters[day - 7][:kubernetes]) {
        if reading.user == :team(:mobile) { own += reading.units }
      }
    }

    days = last - first + 1
    rates.push(((own + days / 2) / days).with_commas())
  }

  expect rates[0] != rates[1]
  expect open_tab("/?payer=mobile").is_visible("{rates.join(" → ")} core-hours a day")
}

// The reasons run from −$161 to +$1,550, which puts zero 9.41% of the way along.
test "a reason's bar is as long as its amount" {
  tab = open_tab("/?bill=round&payer=search")
  expect tab.attribute(css("li:first-child .swing"), "style") == "left: 9.41%; width: 90.59%;"
  expect tab.attribute(css("li:last-child .swing"), "style") == "left: 0%; width: 9.41%;"
}

// Opening and folding

test "an outage and a longer month open to their charges, whose traces have the real shares" {
  tab = open_tab("/?bill=round&payer=checkout")
  expect tab.texts(css(".reasons h2")) == ["Why it grew by $128.00"]
  expect listed_reasons(tab) == ["A longer month +$387.00", "Meter outages −$259.00"]
  tab.click(reason("A longer month"))
  expect tab.texts(css(".behind li")) == [
    "Orders database +$200.00",
    "Cluster nodes +$130.00",
    "Log storage +$37.00",
    "Reserved GPUs +$20.00",
  ]
  tab.click(reason("A longer month"))
  tab.click(reason("Meter outages"))
  expect tab.texts(css(".behind li")) == ["Cluster nodes −$185.00", "Log storage −$74.00"]
  tab.click("Trace Log storage, behind Meter outages")
  expect tab.texts(css(".trace-sums b")) == ["$1,073.00", "$787.00", "$1,860.00"]
}

test "the whole bill's reasons, and the unassigned costs', open to their charges" {
  tab = open_tab("/?bill=round")
  expect listed_reasons(tab) == ["Search servers +$1,550.00", "A longer month +$775.00"]
  expect tab.count(css(".subtotals")) == 0
  expect tab.texts(css(".behind li")).is_empty()
  tab.click(reason("Search servers"))
  expect tab.texts(css(".behind li")) == ["Search servers +$1,550.00"]

  tab.click("Filter to Unassigned")
  expect listed_reasons(tab) == ["Unassigned at Monitoring +$420.00", "A longer month +$15.00"]
  expect tab.count(css(".subtotals")) == 0
  tab.click(reason("Unassigned at Monitoring"))
  expect tab.texts(css(".behind li")) == ["Cluster nodes +$300.00", "Log storage +$120.00"]
}

test "the keyboard opens a reason and traces a charge, even one that no longer matches" {
  tab = open_tab("/?bill=round&payer=unassigned&period=week-24")
  tab.press_in(reason("Unassigned at Monitoring"), "enter")
  tab.press("tab")
  tab.press("enter")
  expect tab.texts(css(".trace-sums b")) == ["$0.00", "$2,100.00", "$2,100.00"]
  expect tab.is_visible("None of this charge matches your filters in the week of May 18.")
  tab.press("escape")
  expect tab.is_focused("Trace Cluster nodes, behind Unassigned at Monitoring")
}

test "a list of reasons that's cut short still adds up" {
  tab = open_tab("/")
  expect tab.texts(css(".reasons b")).last() == "Everything else"
  explained = tab.texts(css(".reasons strong")).sum(it => cents_in(it))
  may = cents_in(tab.texts(css(".grand-total"))[0])
  tab.click("April")
  expect explained == may - cents_in(tab.texts(css(".grand-total"))[0])
}

test "Everything else opens to the reasons that it holds, and those to their charges" {
  tab = open_tab("/")
  folded = cents_in(tab.texts(css(".reasons strong")).last() else "")
  expect tab.has_text(reason("Everything else"), "18 smaller changes")
  tab.click(reason("Everything else"))
  amounts = tab.texts(css(".folded strong"))
  expect amounts.size == 18 and amounts.sum(it => cents_in(it)) == folded

  first = tab.texts(css(".folded b"))[0]
  tab.click(reason(first))
  expect tab.texts(css(".behind li")) == ["{first} {amounts[0]}"]
}

test "Meter outages is listed even when a larger reason is folded" {
  tab = open_tab("/?bill=12&payer=search&period=month-3")
  expect listed_reasons(tab).size == 8 + 3 and listed_reasons(tab).has("Meter outages +$65.04")
  expect tab.texts(css(".reasons strong")).sum(it => cents_in(it))
    == tab.texts(css(".subtotals dd")).sum(it => cents_in(it))
  tab.click(reason("Everything else"))
  expect tab.texts(css(".folded .amount")).any(it => cents_in(it).abs() > 65_04)
}

// Outages and estimates

test "a meter that comes back is the only reason, and the biggest" {
  tab = open_tab("/?bill=round&payer=search&period=week-24")
  expect tab.texts(css(".reasons h2")) == ["Why it grew by $161.00"]
  expect listed_reasons(tab) == ["Meter outages +$161.00"]
  expect tab.texts(css(".main-reason"))
    == ["Biggest reason: Meter outages, +$161.00. Estimate See why"]
}

test "an outage counts in either period, and at a platform that the team doesn't use" {
  tab = open_tab("/?payer=analytics&period=month-3")
  expect are_near(tab.texts(css(".subtotals dd")), [998_83, 4_011_69, 1_033_50, 2_950_56])
  tab.click("Week of May 18")
  expect tab.texts(css(".main-reason b")) == ["Meter outages"]
  expect are_near(tab.texts(css(".main-reason .amount")), [721_30])
}

test "an estimate is marked, and comes with what the team really paid" {
  set_time_limit(120s)
  tab = open_tab("/?payer=search&period=week-23")
  kubernetes = reason("Inherited from Kubernetes")
  for words in [
    "−$14.89",
    "$307.40 → $305.27 a day",
    "Estimate",
    "Really paid $267.52 → $124.78 a day",
  ] {
    expect tab.has_text(kubernetes, words)
  }

  tab.click(reason("Everything else"))
  expect tab.texts(css(".folded b")) == ["Reserved compute, left idle"]
  marked: List<Text> = [
    "Inherited from Build farm", "Inherited from Data lake", "Inherited from Kubernetes",
    "Inherited from Monitoring", "Meter outages", "Reserved compute, left idle",
  ]
  expect tab.texts(css(".about:has(.estimate) b")).sorted() == marked
  expect tab.texts(css(".about:has(.paid) b")).sorted()
    == marked.filter(it => it != "Meter outages")
  expect tab.texts(css(".about:not(:has(.estimate)) b")).sorted()
    == ["Everything else", "Query servers", "Reserved GPUs", "Reserved compute", "Search index"]

  lines = copy_lines(tab)
  at = lines.find_where(it => it.starts_with("• Inherited from Kubernetes")) else panic("no reason")
  expect lines[at].contains("−$14.89, an estimate ($307.40 → $305.27 a day")
  expect lines[at + 1] == "    Really paid $267.52 → $124.78 a day"

  tab.click("Week of Apr 27")
  expect tab.count(css(".estimate, .paid")) == 0
  expect not copy_lines(tab).any(it => it.contains("estimate") or it.contains("Really paid"))
}

test "the biggest reason is marked if it's an estimate" {
  tab = open_tab("/?payer=mobile")
  expect tab.texts(css(".main-reason"))
    == ["Biggest reason: Inherited from Kubernetes, +$2,547.71. Estimate See why"]
}

// Analytics doesn't use Kubernetes itself, but the data lake does.
test "a team is told of an outage that reached it through another platform" {
  tab = open_tab("/?payer=analytics&period=week-24")
  expect tab.texts(css(".reasons h2")) == ["Why it grew by $639.65"]
  expect tab.has_text(css(".reasons"), "Kubernetes was unmetered for 4 days in the week of May 11.")
}

test "an outage that spans both periods is named for each, the earlier first" {
  note = open_tab("/?payer=search&period=week-23").texts(css(".reasons .note"))[0]
  expect note.starts_with(
    "Kubernetes was unmetered for 1 day in the week of May 4. "
      + "Kubernetes was unmetered for 4 days in the week of May 11."
  )
}

// These weeks differ only by the outage, so it's the reason for any change between them.
test "whatever an outage alone has changed, the page names the outage" {
  set_time_limit(180s)
  tab = open_tab("/?bill=round")
  payer = each("", "checkout", "unassigned")
  others: List<Text> = [
    "", "service=compute", "intake=kubernetes", "outlet=kubernetes", "outlet=monitoring",
    "kind=direct", "kind=inherited",
  ]
  for other in others {
    for week in [23, 24] {
      tab.visit("/?bill=round&period=week-{week}&payer={payer}&{other}")
      expect tab.has_text(css(".reasons"), "unmetered for 2 days in the week of May 11")
        != tab.is_visible("Nothing rose or fell.")
    }
  }
}

test "no outage is named for a charge that never reaches it" {
  set_time_limit(120s)
  (sample, rise) = each(("1", "$136.73"), ("round", "$10.00"))
  tab = open_tab("/?bill={sample}&payer=unassigned&outlet=legacy-vpn")
  expect tab.texts(css(".reasons h2")) == ["Why it grew by {rise}"]
  expect not tab.has_text(css(".reasons"), "was unmetered")
  expect not copy_lines(tab).any(it => it.contains("was unmetered"))
}

test "an outage is named for costs that were billed to its platform, or can reach it" {
  set_time_limit(120s)
  tab = open_tab(each("/?payer=unassigned&service=network", "/?payer=search&outlet=monitoring"))
  note = "Kubernetes was unmetered for 5 days in May."
  expect tab.has_text(css(".reasons"), note) and copy_lines(tab).any(it => it.starts_with(note))
}

// Copying

test "the answer is copied as plain text" {
  tab = open_tab("/?bill=round&payer=search")
  tab.click("Copy this answer")
  expect tab.is_visible("Copied the answer.")
  expect tab.copied() == """
    Search’s bill, from April to May
    Filters: Search
    Total for April: $11,190.00
    Total for May: $12,952.00
    Change: +$1,762.00

    Own spending: +$1,550.00
    Platform prices: $0.00
    Meter outages: −$161.00, an estimate
    Calendar: +$373.00

    Reasons:
    • Search servers: +$1,550.00 ($100.00 → $150.00 a day)
    • A longer month: +$373.00 (31 days against 30, at April’s daily rate)
    • Reserved GPUs: $0.00 ($80.00 → $80.00 a day)
        Drawn: −$930.00
        Idle: +$930.00
    • Meter outages: −$161.00, an estimate (What’s left after comparing charges and platforms as if no meter had been out)

    Monitoring was unmetered for 2 days in May. Costs that reach an unmetered platform go to no team, so teams get less from other platforms too.

    """
}

test "the copy folds no reason, and has subtotals only for a team" {
  tab = open_tab("/")
  lines = copy_lines(tab)
  expect lines[..2] == ["The whole bill, from April to May", "Filters: none"]
  expect lines[6] == "Reasons:" and lines[7..].size == 8 + 18 + 1
  expect lines[7..].sum(line => cents_in((line.cut_text(": ").1 else "").cut(' ').0))
    == 309_205_81 - 287_255_15

  tab.click("Filter to Checkout")
  expect copy_lines(tab).has("    Own use: +$317.40 (5,670 → 5,841 core-hours a day)")
}

test "the copy names each filter, and there's none without an earlier period" {
  tab = open_tab("/?bill=round&payer=search&service=storage&period=week-23")
  expect copy_lines(tab)[..5] == [
    "Part of Search’s bill, from the week of May 4 to the week of May 11",
    "Filters: Storage, Search",
    "Total for the week of May 4: $161.00",
    "Total for the week of May 11: $115.00",
    "Change: −$46.00",
  ]
  tab.click("Week of Dec 8")
  expect copy_lines(tab).last() == "Nothing rose or fell."
  tab.click("Week of Dec 1")
  expect not tab.is_visible("Copy this answer")
}

test "the page says so when the browser won't copy" with Copier = RefusingCopier {} {
  tab = open_tab("/?bill=round")
  tab.click("Copy this answer")
  expect tab.is_visible("Couldn’t copy the answer. The browser didn’t allow it.")
  expect not tab.is_visible("Copied the answer.")
}

// Focus and layout

test "the keyboard goes on from the reasons after See why" {
  tab = open_tab("/?bill=round")
  tab.press_in("See why", "enter")
  for next in [
    css(".reasons header button"),
    reason("Search servers"),
    reason("A longer month"),
    css(".plan button"),
  ] {
    tab.press("tab")
    expect tab.is_focused(next)
  }
}

test "on a phone, See why leaves the reasons clear of the top bar" {
  expect_reasons_below_top_bar("/?payer=search&service=compute-plan&period=week-23", 360)
}

test "the reasons are clear of the top bar at any width, with every sort of filter on" {
  set_time_limit(120s)
  expect_reasons_below_top_bar(
    "/?bill=round&period=week-23&service=compute&intake=kubernetes&outlet=monitoring"
      + "&payer=unassigned&kind=unassigned",
    each(320, 360, 641, 800, 961, 1280),
  )
}

test "a sign stays on the same line as its amount, at any phone's width" {
  set_time_limit(120s)
  tab = open_tab("/?payer=discovery&period=week-23")
  for width in 320..=430 by 5 {
    tab.resize(width, 800)
    expect tab.bounding_box(css(".main-reason .amount")).height < 25.0
  }
}

test "the answer fits a phone, with its reasons open" {
  tab = open_tab("/?payer=search")
  tab.resize(390, 800)
  tab.click(reason("Inherited from Kubernetes"))
  tab.click(reason("Everything else"))
  expect not tab.overflows_horizontally(
    css("html, .reasons, .subtotals dd, .reasons strong, .paid, .part, .behind")
  )
}
