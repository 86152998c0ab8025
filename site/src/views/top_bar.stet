import icons { Icon }
import ../rules/calendar { day_label, months }
import ../state
import ../wording { full_label }

pub view TopBar() {
  <header class="top-bar">
    <h1><Icon name={icons.cloud}/>"Cloud Bill by Team"</h1>
    <div class="segmented" role="group" aria-label="Month">
      for at, month in months key at {
        <button
          aria-label={month.label()}
          aria-pressed={state.period == month}
          on.click={state.show_period(month)}
        >
          {month.label().first_bytes(3)}
        </button>
      }
    </div>
    <ActiveFilters/>
  </header>
}

view ActiveFilters() {
  live is_week = state.period is :week(_)

  <div class="filters" role="group" aria-label="Filters" tabindex="-1">
    if @is_week {
      <FilterChip
        label="Week of {day_label(state.period.first())}"
        on.remove={state.show_period(state.period.main_month())}
      />
    }
    for facet in state.filters.facets key facet.dimension() {
      <FilterChip label={full_label(facet)} on.remove={state.toggle(facet)}/>
    }
    if @is_week or not state.filters.facets.is_empty() {
      <button class="ghost small" on.click={state.clear_filters()}>"Clear all"</button>
    } else {
      <span class="muted wide-only">
        "Click any team, service or week to filter everything else."
      </span>
    }
  </div>
}

view FilterChip(label: Str, on.remove) {
  <button
    class="filter-chip primary small"
    aria-label="Remove filter: {label}"
    on.click={on.remove()}
  >
    {label}<Icon name={icons.x}/>
  </button>
}
