import ../rules/calendar { day_label, weeks }
import ../rules/company { Service }
import ../rules/filter { Filter }
import ../state
import ../wording { dollars, more_idle_note, percent }
import ./bars { StackedBar, bar_tip }

pub view Plans() {
  <section class="panel plans">
    <hgroup>
      <h2>"Prepaid for a year"</h2>
      <p>
        "A plan costs the same each day. Its users pay for the hours they draw, and its buyer for the rest."
      </p>
    </hgroup>
    for plan in Service.all if plan.is_prepaid { <PlanRow plan={plan}/> }
  </section>
}

view PlanRow(plan: Service) {
  live scope = state.filters.choosing(:service(plan))
  live by_idleness = state.books.totals_by(state.period, @scope, it => it.is_unused)
  live used = @by_idleness.get(false) else 0
  live idle = @by_idleness.get(true) else 0
  live billed = state.books.breakdown(state.period, Filter.only(:service(plan))).total()

  // Under any other filter, a plan's own idle figure already has what's unassigned.
  live more_idle = if state.filters.facets.has(:kind(:unused)) {
    state.books.unassigned_idle(state.period, @scope)
  } else {
    0
  }

  if @billed == 0 { return }
  <div class="plan">
    <button
      class="link"
      aria-pressed={state.filters.facets.has(:service(plan))}
      on.click={state.toggle(:service(plan))}
    >
      {plan.label}
    </button>
    <span>"{dollars(@used)} used · " <b>"{dollars(@idle)} idle"</b></span>
    <Strip plan={plan} scope={@scope}/>
    <small>
      if @used + @idle == @billed {
        "{percent(@idle, @billed)} of the plan was idle in {state.period.label()}"
      } else {
        "That’s {percent(@used + @idle, @billed)} of the plan’s {dollars(@billed)}"
      }
    </small>
    if @more_idle > 0 {
      <p class="note more-idle kind-unassigned">
        <i class="swatch"></i>" {more_idle_note(@more_idle)}"
      </p>
    }
  </div>
}

// Each week's track is what the plan cost, and its bar is the part that matches the filters.
view Strip(plan: Service, scope: Filter) {
  live costs = weeks.map(week => state.books.breakdown(week, Filter.only(:service(plan))).total())
  live amounts = weeks.map(week => state.books.breakdown(week, scope))

  <div class="strip painted" role="img" aria-label="{plan.label}, week by week">
    for at, week in weeks key at {
      <span data-tip={bar_tip("Week of {day_label(week.first())}", @amounts[at])}>
        <StackedBar amount={@amounts[at]} scale={@costs[at]} is_upright={true}/>
      </span>
    }
  </div>
}
