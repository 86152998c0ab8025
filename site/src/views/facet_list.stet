import ../rules/filter { Dimension }
import ../rules/ledger { FacetTotal }
import ../state
import ../wording { dollars, growth }
import ./bars { StackedBar, bar_tip }

// A list of teams or of services, in which a click on one filters the page to it.
pub view FacetList(title: Str, dimension: Dimension) {
  live rows = state.books.facet_totals(state.period, state.filters, dimension)
  live earlier =
    state.period.previous().map(it => state.books.facet_totals(it, state.filters, dimension))
  live scale = @rows.map(row => row.amount.total()).max() else 0

  <section class="panel facet-list by-{dimension.name}">
    <header>
      <h2>{title}</h2>
      if state.period.previous() is some(previous) {
        <p class="note">"against {previous.label()}"</p>
      }
    </header>
    <div class.has-choice={state.filters.choice(dimension) is not none}>
      for at, row in @rows {
        <Row row={row} before={@earlier.map(it => it[at].amount.total())} scale={@scale}/>
      }
    </div>
  </section>
}

view Row(row: FacetTotal, before: Int?, scale: Int) {
  <button
    class="plain"
    aria-label="Filter to {row.facet.label()}"
    aria-description={dollars(row.amount.total())}
    aria-pressed={state.filters.facets.has(row.facet)}
    data-tip={bar_tip(row.facet.label(), row.amount)}
    data-tip-side="right"
    on.click={state.toggle(row.facet)}
  >
    <span class="name">{row.facet.label()}</span>
    <small>
      if before is some(cents) { {growth(cents, row.amount.total())} }
    </small>
    <b>{dollars(row.amount.total())}</b>
    <StackedBar amount={row.amount} scale={scale}/>
  </button>
}
