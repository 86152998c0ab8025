import icons { Icon }
import widgets/toasts
import widgets/tooltips
import ./copying { BrowserCopier, Copier }
import ./state
import ./views/adopted { Adopted }
import ./views/charges { Charges }
import ./views/facet_list { FacetList }
import ./views/flow_chart { FlowChart }
import ./views/method { Method }
import ./views/plans { Plans }
import ./views/reasons { Reasons }
import ./views/summary { Balance, Summary }
import ./views/top_bar { TopBar }
import ./views/trace_sheet { OpenTrace }
import ./views/unassigned { Unassigned }
import ./views/week_chart { WeekChart }

with Copier = BrowserCopier {}

view Page() {
  <TopBar/>
  <main class="dashboard">
    <div class="preface">
      // This takes the focus when an Undo button goes.
      <div class="totals" tabindex="-1">
        <Balance/>
        <Adopted/>
      </div>
      <SampleButtons/>
    </div>
    if state.sample is :round_numbers {
      <p class="note">
        "This bill is small enough to check by hand. Every day is the same, except that Search moves work "
        "off its GPU plan on May 1, and Monitoring records no usage on May 11 and 12."
      </p>
    }
    <div class="band overview">
      <Summary/>
      <WeekChart/>
    </div>
    <div class="band spread">
      <div class="band lists">
        <FacetList title="Teams" dimension={:payer}/>
        <FacetList title="Services" dimension={:service}/>
      </div>
      <FlowChart/>
    </div>
    <div class="band findings">
      <Reasons/>
      <div class="band lists">
        <Plans/>
        <Unassigned/>
      </div>
    </div>
    <Charges/>
    <Method/>
    <OpenTrace/>
  </main>
  <toasts.ToastList/>
  <tooltips.Tooltips delay={120ms}/>
}

view SampleButtons() {
  <div class="row">
    <button
      class="ghost small"
      disabled={state.sample is :round_numbers}
      on.click={state.show_sample(:round_numbers)}
    >
      <Icon name={icons.calculator}/>"Try round numbers"
    </button>
    <button class="small" on.click={state.invent_another()}>
      <Icon name={icons.dices}/>"Invent another bill"
    </button>
  </div>
}
