import ../rules/calendar { day_label }
import ../rules/filter { Facet }
import ../state
import ../wording { dollars }

// These costs belong to no team, so they stay in view whichever team or kind is chosen.
pub view Unassigned() {
  live scope = state.filters.without(:kind).choosing(:payer(:nobody))
  live rows =
    state.books.facet_totals(state.period, @scope, :outlet).filter(row => row.amount.total() > 0)

  <section class="panel unassigned kind-unassigned">
    <hgroup>
      <h2>"Charged to no team"</h2>
      <p>"Where there’s no owner or no recorded usage, nothing is guessed."</p>
    </hgroup>
    <div>
      for row in @rows {
        <button
          class="plain"
          aria-label="Unassigned at {row.facet.label()}: {dollars(row.amount.total())}"
          aria-description={reason(row.facet)}
          on.click={state.show_filter(@scope.choosing(row.facet))}
        >
          <i class="swatch"></i>
          <span>{row.facet.label()}</span>
          <b>{dollars(row.amount.total())}</b>
          <small>{reason(row.facet)}</small>
        </button>
      }
      if @rows.is_empty() {
        <p class="note">"Nothing that matches these filters is unassigned."</p>
      }
    </div>
  </section>
}

fn reason(outlet: Facet) -> Text {
  :outlet(:platform(platform)) = outlet else return "Untagged, or idle in a plan that nobody owns"
  days = state.books.bill.unmetered_days(platform, state.period)
  if days.is_empty() { return "No team was measured using it" }
  if days.size == state.period.length() { return "No usage recorded on any day" }
  (first, last) = (days[0], days[days.size - 1])
  if days.size > 1 and last - first == days.size - 1 {
    return "No usage recorded from {day_label(first)} to {day_label(last)}"
  }

  "No usage recorded on {days.map(day_label).join(", ")}"
}
