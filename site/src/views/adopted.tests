// Adopting begins in a charge's trace and moves every panel's figures. All of that is tested here.
import test_tabs { BrowserTab, css, open_tab, wait }
import ../rules/company { Team }
import ./helpers { charge_rows, copy_lines, download_lines, reason }

with test_tabs

const disks = "Forgotten+disks"
const servers = "Nameless+servers"

fn adopted(tab: BrowserTab) -> List<Text> { tab.texts(css(".adopted span")) }

fn team_total(tab: BrowserTab, team: Team) -> Text { tab.texts(css(".by-payer b"))[Int(team)] }

fn adopt_for(tab: BrowserTab, team: Str) {
  tab.click("Adopt for")
  tab.click(css("[role=menuitemradio]", text: team))
}

// Adopting and undoing

test "a charge is adopted in its trace, and is then its team's" {
  tab = open_tab("/?bill=round")
  tab.click("Trace Forgotten disks")
  expect tab.texts(css(".adoption p")) == ["No team pays any of this, on any day of the bill."]
  adopt_for(tab, "Search")
  expect tab.texts(css(".adoption b")) == ["Adopted by Search."]
  expect tab.texts(css(".route small")) == ["Tagged to Search"]
  tab.click("Close")

  expect tab.texts(css(".balance b")) == ["$24,845.00", "$730.00", "$25,575.00"]
  expect team_total(tab, :search) == "$13,107.00" and team_total(tab, :checkout) == "$11,738.00"
  expect charge_rows(tab).last() == "Forgotten disks | Storage | Search | $155.00 | 100% | $155.00"
  expect tab.texts(css(".unassigned span")) == ["Monitoring", "Legacy VPN"]
}

test "no adoption is offered where teams pay, or for a shared cost with no recorded usage" {
  set_time_limit(120s)
  tab = open_tab("/")
  for item in ["Orders database", "Reserved databases", "VPN gateways", "Forgotten disks"] {
    tab.click("Trace {item}")
    expect tab.is_visible("Adopt for") == (item == "Forgotten disks")
    expect tab.has_text(css(".trace"), "no team can take this one on") == (item == "VPN gateways")
    tab.click("Close")
  }

  // This filter shows only the parts of the plan that no team pays.
  tab.click("Filter to Unassigned")
  tab.click("Trace Reserved databases")
  expect tab.texts(css(".route small"))
    == ["There’s nobody to charge", "Stopped at Kubernetes while it recorded no team’s usage"]
  expect not tab.is_visible("Adopt for")
}

test "another team replaces the first adopter, and Back takes back an Undo" {
  set_time_limit(120s)
  tab = open_tab("/?bill=round&payer=search&adopt={disks}:search")
  tab.click("Trace Forgotten disks")
  adopt_for(tab, "Checkout")
  expect tab.texts(css(".adoption b")) == ["Adopted by Checkout."]
  tab.click("Close")
  expect adopted(tab) == ["Checkout adopted Forgotten disks"]
  expect team_total(tab, :checkout) == "$11,893.00" and team_total(tab, :search) == "$12,952.00"

  tab.click("Undo adopting Forgotten disks")
  expect tab.texts(css(".balance b"))[1] == "$885.00" and team_total(tab, :checkout) == "$11,738.00"
  expect tab.count(css(".adopted")) == 0
  tab.back()
  expect adopted(tab) == ["Checkout adopted Forgotten disks"]
  expect team_total(tab, :checkout) == "$11,893.00"
}

test "the keyboard adopts a second charge, and Escape leaves the menu before the trace" {
  set_time_limit(120s)
  tab = open_tab("/?adopt={disks}:analytics")
  tab.press_in("Trace Nameless servers", "enter")
  tab.press_in("Close", "tab")
  tab.press("enter")
  expect tab.texts(css("[role=menuitemradio]")) == Team.all.map(team => Text(team.label))
  tab.press("escape")
  expect tab.is_focused("Adopt for")
  for key in ["enter", "end", "up", "enter"] { tab.press(key) }

  expect tab.is_focused("Adopt for")
  tab.press("escape")
  expect adopted(tab) == ["Analytics adopted Forgotten disks", "Media adopted Nameless servers"]
  expect tab.texts(css(".balance b"))[1] == "$14,905.55"
}

test "each adoption is undone by itself, and then the page is as it was" {
  set_time_limit(120s)
  tab = open_tab("/?bill=1&period=month-5&payer=media")
  before = tab.screen()
  tab.visit("/?payer=media&adopt={servers}:media,{disks}:analytics")
  tab.press_in("Undo adopting Nameless servers", "enter")
  expect adopted(tab) == ["Analytics adopted Forgotten disks"]
  expect team_total(tab, :media) == "$43,526.02" and team_total(tab, :analytics) == "$44,097.73"
  tab.press("tab")
  tab.press("enter")
  expect tab.screen() == before and tab.is_focused(css(".totals"))
}

test "the adoptions and their menu fit a phone" {
  set_time_limit(120s)
  tab = open_tab("/?adopt={servers}:discovery,{disks}:analytics")
  tab.resize(390, 800)
  expect not tab.overflows_horizontally(css("html, .adopted"))
  tab.click("Trace Nameless servers")
  tab.click("Adopt for")
  wait(1s)
  menu = tab.bounding_box(css("[role=menu]"))
  expect not tab.overflows_horizontally(css("dialog, .adoption"))
  expect menu.x >= 0.0 and menu.x + menu.width <= 390.0 and menu.y + menu.height <= 800.0
}

// The address

test "an adoption stays through any period or filter, and in a link" {
  set_time_limit(120s)
  tab = open_tab("/?bill=round&adopt={disks}:mobile")
  tab.click("Filter to Mobile")
  tab.click("Week of May 11")
  expect tab.texts(css(".grand-total")) == ["$35.00"]
  expect tab.texts(css(".tile b")) == ["$35.00", "$0.00", "$0.00", "$0.00"]
  expect tab.texts(css(".stop")) == ["Storage $35", "A team $35", "No platform $35", "Mobile $35"]
  expect tab.attribute("Week of Dec 1", "data-tip") == "Week of Dec 1: $35.00\nDirect $35.00"
  expect download_lines(tab)[1..] == List.filled_by(
    7,
    at => "2026-05-{11 + at},Forgotten disks,Storage,A team,No platform,Mobile,Direct,,5.00,5.00",
  )

  tab.click("Filter to Checkout")
  expect adopted(tab) == ["Mobile adopted Forgotten disks"]
  tab.click("Clear all")
  expect team_total(tab, :mobile) == "$155.00"
  expect team_total(open_tab(tab.address()), :mobile) == "$155.00"
}

test "two charges are adopted at once, until another bill is shown" {
  set_time_limit(120s)
  tab = open_tab("/?adopt={servers}:media,{disks}:analytics")
  expect adopted(tab) == ["Media adopted Nameless servers", "Analytics adopted Forgotten disks"]
  expect [Team.media, Team.analytics, Team.checkout].map(team => team_total(tab, team))
    == ["$48,437.45", "$44,097.73", "$43,844.08"]
  expect tab.texts(css(".balance b"))[1..] == ["$14,905.55", "$309,205.81"]

  tab.click(each("Invent another bill", "Try round numbers"))
  expect tab.count(css(".adopted")) == 0 and not tab.address().contains("adopt")
  expect tab.texts(css(".unassigned span")).has("No owner")
}

test "an address is read without the adoptions that can't be made" {
  set_time_limit(120s)
  refused = "Orders+database:media,{servers}:payroll,Reserved+databases:media,VPN+gateways:media,Yachts:media"
  tab = open_tab("/?adopt={refused}")
  expect tab.count(css(".adopted")) == 0 and team_total(tab, :media) == "$43,526.02"
  expect tab.texts(css(".balance b"))[1] == "$22,854.39"
  expect tab.is_visible("No usage recorded on any day")
  tab.click("April")
  expect tab.address() == "/?bill=1&period=month-4"

  // The round numbers have no Nameless servers.
  tab.visit("/?bill=round&adopt={refused},{servers}:media,{disks}:search")
  expect adopted(tab) == ["Search adopted Forgotten disks"]
}

// The answer

test "an adopted charge is in its team's reasons" {
  tab = open_tab("/?bill=round&adopt={disks}:search")
  tab.click("Filter to Search")
  expect tab.texts(css(".reasons h2")) == ["Why it grew by $1,767.00"]
  expect tab.texts(css(".comparison")) == ["▲ 16% · $11,340.00 in April"]
  expect tab.texts(css(".subtotals dd")) == ["+$1,550.00", "$0.00", "−$161.00 Estimate", "+$378.00"]
  tab.click(reason("A longer month"))
  expect tab.texts(css(".behind li")).size == 5
  expect tab.texts(css(".behind li")).last() == "Forgotten disks +$5.00"
  expect copy_lines(tab)[1..5] == [
    "Filters: Search",
    "Search adopted Forgotten disks.",
    "Total for April: $11,340.00",
    "Total for May: $13,107.00",
  ]
}

test "the copy names every adoption, even in another team's answer" {
  set_time_limit(120s)
  tab = open_tab("/?payer=checkout&adopt={servers}:media,{disks}:analytics")
  expect copy_lines(tab)[2..4]
    == ["Media adopted Nameless servers.", "Analytics adopted Forgotten disks."]
}
