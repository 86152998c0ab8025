import ./rules/calendar { months, weeks }
import ./rules/change { explain_to_team }
import ./rules/company { Team }
import ./rules/estimate { without_outages }
import ./rules/filter { Facet }
import ./rules/helpers { team_filter }
import ./rules/share { Share }
import ./samples/invented { invent_bill }

// The reason that a reader would look for one of a team's shares under.
fn reason_for(part: Share) -> Text {
  :shared(_, last, _) = part.route else return part.origin.item
  if part.is_unused { "{part.origin.item}, left idle" } else { "Inherited from {last.label}" }
}

fn cents_a_day(cents: Int, period: Period) -> Int {
  (F64(cents) / F64(period.length())).round().to_int() else panic("a day's cost is small")
}

// Lists each reason in the copied answer that gives a daily cost, and doesn't say truly whether and
// what the team paid.
fn misleading_lines(books: Ledger, estimate: Ledger, later: Period, filters: Filter) -> List<Text> {
  earlier = later.previous() else return []
  found = explain_to_team(books, estimate, Periods { earlier, later }, filters)
  lines =
    Answer(found, books, filters).plain_text(books, filters, Map()).lines().map(line => Text(line))
  (real, estimated) = (
    [earlier, later].map(period => books.totals_by(period, filters, reason_for)),
    [earlier, later].map(period => estimate.totals_by(period, filters, reason_for)),
  )

  var wrong = List<Text>()
  for at, line in lines {
    name = (line.strip_prefix("• ") else continue).cut(':').0
    if not line.contains(" a day") { continue }
    paid = real.map(totals => totals.get(name) else 0)
    rates =
      "{dollars(cents_a_day(paid[0], earlier))} → {dollars(cents_a_day(paid[1], later))} a day"
    next = lines.get(at + 1) else ""
    is_true = if paid == estimated.map(totals => totals.get(name) else 0) {
      line.contains("({rates}") and not line.contains("estimate") and not next.contains("paid")
    } else {
      line.contains(", an estimate") and next == "    Really paid {rates}"
    }

    if not is_true { wrong.push(line) }
  }

  wrong
}

test "a team's daily cost is what it really paid, or else is marked and comes with that" {
  set_time_limit(180s)
  original = invent_bill(each(1, 2, 9999))
  (books, estimate) = (Ledger(original), Ledger(without_outages(original)))
  others: List<Facet> = [
    :service(:storage), :kind(:unused), :intake(:platform(:monitoring)),
    :outlet(:platform(:kubernetes)),
  ]
  for team in Team.all {
    alone = team_filter(team)
    for later in months + weeks { expect misleading_lines(books, estimate, later, alone) == [] }
    for later in months {
      for facet in others {
        expect misleading_lines(books, estimate, later, alone.choosing(facet)) == []
      }
    }
  }
}
