import ../rules/breakdown { Breakdown }
import ../rules/calendar { Period, day_label, weeks }
import ../state
import ../wording { dollars, rough_dollars, subject }
import ./bars { StackedBar, bar_tip, percent_of }

pub view WeekChart() {
  live amounts = weeks.map(week => state.books.breakdown(week, state.filters))
  live ticks = axis_ticks(@amounts.map(amount => amount.total()).max() else 0)
  live scale = @ticks[@ticks.size - 1]

  <section class="panel weeks">
    <hgroup>
      <h2>"Week by week"</h2>
      <p>
        "{subject(state.filters)} from December 2025 to May 2026. Click a week to look at it alone."
      </p>
    </hgroup>
    <div class="plot">
      for tick in @ticks {
        <div class="tick" style.bottom="{percent_of(tick, @scale)}%">
          <span>{rough_dollars(tick)}</span>
        </div>
      }
      for at, week in weeks key at {
        <WeekBar week={week} amount={@amounts[at]} scale={@scale}/>
      }
    </div>
  </section>
}

view WeekBar(week: Period, amount: Breakdown, scale: Int) {
  live title = "Week of {day_label(week.first())}"
  live month = week.main_month()

  <button
    class="plain week"
    class.in-period={state.period == week or state.period == @month}
    aria-label={@title}
    aria-description={dollars(amount.total())}
    aria-pressed={state.period == week}
    data-tip={bar_tip(@title, amount)}
    on.click={state.show_period(if state.period == week { @month } else { week })}
  >
    <StackedBar amount={amount} scale={scale} is_upright={true}/>
    if week.previous()?.main_month() != @month {
      <span class="month">{@month.label().first_bytes(3)}</span>
    }
  </button>
}

// Returns round amounts from zero to the first that's at least `highest`, in five steps at most.
fn axis_ticks(highest: Int) -> List<Int> {
  var magnitude = 1
  loop {
    for multiple in [1, 2, 5] {
      step = multiple * magnitude
      if step * 5 >= highest {
        return List.filled_by(highest.ceil_div(step) + 1, i => i * step)
      }
    }

    magnitude *= 10
  }
}

expect axis_ticks(0) == [0]
expect axis_ticks(500) == [0, 100, 200, 300, 400, 500]
expect axis_ticks(501) == [0, 200, 400, 600]
