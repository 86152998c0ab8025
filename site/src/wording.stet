// How amounts and selections are put into words.
import ./rules/company { Team }
import ./rules/filter { Facet, Filter }

pub fn dollars(cents: Int) -> Text {
  "{if cents < 0 { "−" } else { "" }}${(cents.abs() / 100).with_commas()}.{(cents.abs() % 100).zero_pad(2)}"
}

pub fn signed_dollars(cents: Int) -> Text {
  if cents > 0 { "+{dollars(cents)}" } else { dollars(cents) }
}

// For a chart's labels, where there's no room for cents.
pub fn rough_dollars(cents: Int) -> Text {
  if cents < 10_00 and cents % 100 != 0 { return dollars(cents) }
  if cents < 999_50 { return "${(cents + 50) / 100}" }
  hundreds = (cents + 50_00) / 100_00
  if hundreds % 10 == 0 { "${hundreds / 10}k" } else { "${hundreds / 10}.{hundreds % 10}k" }
}

pub fn units_a_day(units: Int, days: Int) -> Text { fine_ratio(units, days, 0) }

pub fn unit_price(cents: Int, units: Int) -> Text {
  if units == 0 { "no price" } else { "${fine_ratio(cents, units * 100, 2)}" }
}

// Writes `amount / over` to four significant digits or more, so that a change of 1% always shows.
fn fine_ratio(amount: Int, over: Int, least_decimals: Int) -> Text {
  var decimals = least_decimals, scaled = amount * 10.pow(least_decimals)
  while scaled / over < 1000 and scaled % over != 0 {
    decimals += 1
    scaled *= 10
  }

  (digits, one) = ((scaled + over / 2) / over, 10.pow(decimals))
  whole = (digits / one).with_commas()
  if decimals == 0 { whole } else { "{whole}.{(digits % one).zero_pad(decimals)}" }
}

// A part that isn't nothing, or isn't everything, is never rounded to look as if it were.
pub fn percent(part: Int, whole: Int) -> Text {
  if part == 0 or whole == 0 { return "0%" }
  rounded = (part * 200 + whole) / (whole * 2)
  if rounded == 0 {
    "<1%"
  } else if rounded == 100 and part < whole {
    ">99%"
  } else {
    "{rounded.with_commas()}%"
  }
}

pub fn growth(before: Int, now: Int) -> Text {
  if now == before { return "same" }
  if before == 0 { return "new" }
  "{if now > before { "▲" } else { "▼" }} {percent((now - before).abs(), before)}"
}

// A platform is both an intake and an outlet, so away from the flow chart its name isn't enough.
pub fn full_label(facet: Facet) -> Text {
  match facet {
    :intake(:direct) => "Billed to a team"
    :intake(:untagged) => "Billed to no owner"
    :intake(:platform(platform)) => "Billed to {platform.label}"
    :outlet(:direct) => "Straight to a team"
    :outlet(:untagged) => "Left with no owner"
    :outlet(:platform(platform)) => "Via {platform.label}"
    :kind(kind) => "{kind.label} spending"
    :service(_) | :payer(_) => facet.label()
  }
}

pub fn adoption_label(item: Str, team: Team) -> Text { "{team.label} adopted {item}" }

pub fn more_idle_note(cents: Int) -> Text { "Another {dollars(cents)} is idle and unassigned" }

// Whose costs are showing.
pub fn subject(filters: Filter) -> Text {
  payer = filters.choice(:payer)
    else return if filters.facets.is_empty() { "The whole bill" } else { "Part of the bill" }
  match (payer, filters.facets.size == 1) {
    (:payer(:nobody), true) => "Unassigned costs"
    (:payer(:nobody), false) => "Part of the unassigned costs"
    (_, true) => "{payer.label()}’s bill"
    (_, false) => "Part of {payer.label()}’s bill"
  }
}
