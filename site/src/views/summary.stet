import ../rules/share { Kind }
import ../state
import ../wording { dollars, full_label, growth, more_idle_note, percent, subject }
import ./reasons { MainReason }

table meaning(kind: Kind) -> Str {
  :direct     => "Tagged to the team, or prepaid hours it used"
  :inherited  => "From shared platforms, by measured usage"
  :unused     => "Paid for in advance, and left idle"
  :unassigned => "No owner or no usage, so no team pays"
}

pub view Summary() {
  live amount = state.books.breakdown(state.period, state.filters)

  <section class="panel summary">
    <div aria-live="polite">
      <h2>"{subject(state.filters)} for {state.period.label()}"</h2>
      <p class="headline">
        <strong class="grand-total">{dollars(@amount.total())}</strong>
        if state.period.previous() is some(previous) {
          before = state.books.breakdown(previous, state.filters).total()
          <span class="comparison">
            <b>{growth(before, @amount.total())}</b>" · {dollars(before)} in {previous.label()}"
          </span>
        }
      </p>
      <MainReason/>
    </div>
    <div class="kinds">
      for kind in Kind.all {
        <KindTile kind={kind} cents={@amount.part(kind)} total={@amount.total()}/>
      }
    </div>
  </section>
}

view KindTile(kind: Kind, cents: Int, total: Int) {
  live more_idle = if kind == :unused {
    state.books.unassigned_idle(state.period, state.filters)
  } else {
    0
  }

  live note = if @more_idle > 0 { more_idle_note(@more_idle) } else { Text(meaning(kind)) }

  <button
    class="plain tile kind-{kind.name}"
    aria-label={full_label(:kind(kind))}
    aria-description="{dollars(cents)}. {@note}"
    aria-pressed={state.filters.facets.has(:kind(kind))}
    on.click={state.toggle(:kind(kind))}
  >
    <span class="name">
      <i class="swatch"></i>{kind.label}<small>{percent(cents, total)}</small>
    </span>
    <b>{dollars(cents)}</b>
    <small>{@note}</small>
  </button>
}

// This always covers the whole bill, so that no filter can hide what's unassigned.
pub view Balance() {
  live sums = state.books.reconcile(state.period)

  <p class="balance">
    <span>"All teams " <b>{dollars(@sums.teams)}</b></span>
    <span class="kind-unassigned">
      "+ " <i class="swatch"></i>" unassigned " <b>{dollars(@sums.unassigned)}</b>
    </span>
    <span>"= the bill for {state.period.label()} " <b>{dollars(@sums.billed)}</b></span>
  </p>
}
