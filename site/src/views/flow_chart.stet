import ../rules/filter { Facet }
import ../rules/flow { Layout, Node, Ribbon, chart_height, courses_in, link_totals }
import ../rules/share { Kind }
import ../state
import ../wording { dollars, full_label, rough_dollars, subject }

// The chart stretches sideways, so its widths are percentages, while its heights are pixels.
const column_lefts = [11.5, 38.0, 63.0, 89.5]
const headings: List<Text> = ["Service", "Billed to", "Passed on by", "Paid by"]

pub view FlowChart() {
  <section class="panel flow-panel">
    <header>
      <hgroup>
        <h2>"Where the money flows"</h2>
        <p>
          "{subject(state.filters)} for {state.period.label()}. Point at a stop to follow its money."
        </p>
      </hgroup>
      <div class="legend note">
        for kind in Kind.all {
          <span class="kind-{kind.name}"><i class="swatch"></i>" {kind.label}"</span>
        }
      </div>
    </header>
    <Drawing/>
  </section>
}

view Drawing() {
  var pointed: Facet? = none
  live courses = courses_in(state.books, state.period, state.filters)
  live layout = Layout(@courses)
  live lit = link_totals(@courses, passing: @pointed)

  // A stop that moves or goes from under the pointer never hears it leave.
  task stop_following {
    restart on state.sample, state.period, state.filters

    @pointed = none
  }

  if @layout.nodes.is_empty() {
    <p class="empty">"Nothing was spent that matches all of these filters."</p>
    return
  }
  <div class="scroller">
    <div class="chart" class.following={@pointed is not none} style.height="{chart_height}px">
      <svg viewBox="0 0 100 {chart_height}" preserveAspectRatio="none" aria-hidden="true">
        for ribbon in @layout.ribbons {
          <g class="kind-{ribbon.link.kind.name}">
            <path
              class="ribbon"
              d={outline(ribbon, @layout.thickness(ribbon.cents))}
              data-tip={ribbon_tip(ribbon)}
            />
            if @lit.get(ribbon.link) is some(cents) {
              <path class="lit" d={outline(ribbon, @layout.thickness(cents))}/>
            }
          </g>
        }
      </svg>
      for at, heading in headings key at {
        <span class="heading" style.left="{column_lefts[at]}%">{heading}</span>
      }
      for node in @layout.nodes {
        <Stop
          node={node}
          height={@layout.thickness(node.cents)}
          on.point={@pointed = if value { node.facet } else { none }}
        />
      }
    </div>
  </div>
  <p class="note">
    "A ribbon that changes lanes in the middle is one platform serving another. It shows where the "
    "cost comes out, however many times it went round."
    <span class="narrow-only">" Scroll the chart sideways to reach the teams."</span>
  </p>
}

view Stop(node: Node, height: F64, on.point: Bool) {
  <button
    class="plain painted stop stop-{node.facet.dimension().name}"
    class.kind-unassigned={node.facet == :payer(:nobody)}
    style.left="{column_lefts[node.column]}%"
    style.top="{node.top}px"
    style.height="{height}px"
    aria-label="{full_label(node.facet)}: {dollars(node.cents)}"
    aria-pressed={state.filters.facets.has(node.facet)}
    on.click={state.toggle(node.facet)}
    on.pointerenter={on.point(true)}
    on.pointerleave={on.point(false)}
    on.focus={on.point(true)}
    on.blur={on.point(false)}
  >
    <span class="tag">
      <b>{node.facet.label()}</b>" " <small>{rough_dollars(node.cents)}</small>
    </span>
  </button>
}

fn ribbon_tip(ribbon: Ribbon) -> Text {
  link = ribbon.link
  "{full_label(link.from)} → {full_label(link.to)}\n{link.kind.label} {dollars(ribbon.cents)}"
}

fn outline(ribbon: Ribbon, thickness: F64) -> Text {
  (left, right) = (column_lefts[ribbon.column], column_lefts[ribbon.column + 1])
  middle = (left + right) / 2.0

  // Even a few cents get a hairline.
  depth = max(thickness, 0.5)
  (start, end) = (ribbon.start.to_fixed(1), ribbon.end.to_fixed(1))
  (low_start, low_end) = ((ribbon.start + depth).to_fixed(1), (ribbon.end + depth).to_fixed(1))
  "M{left} {start} C{middle} {start} {middle} {end} {right} {end} "
    + "V{low_end} C{middle} {low_end} {middle} {low_start} {left} {low_start} Z"
}
