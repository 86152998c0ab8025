import fields
import icons { Icon }
import extra/data_table
import widgets/dialog
import widgets/menus
import ../rules/bill { Charge }
import ../rules/breakdown { Breakdown }
import ../rules/calendar { Day, date_of, day_label }
import ../rules/company { Platform, Team }
import ../rules/filter { Dimension }
import ../rules/ledger { Entry }
import ../rules/share { Kind, Share }
import ../rules/tracing { entries_for, trace_entries }
import ../state
import ../wording { dollars }
import ../workings { list_hours, list_readings, route_label, working }
import ./bars { StackedBar, percent_of }

data RouteRow { route: Text, payer: Text, kind: Kind, how: Text, cents: Int }
pub RouteRow is fields.Fields

var opened: Text? = none

pub fn open_trace(item: Str) { @opened = item }

pub view OpenTrace() {
  // Back can change the page under the sheet, to one that doesn't have its charge or its day.
  task close_when_page_changes {
    restart on state.sample, state.period, state.filters

    @opened = none
  }

  if @opened is some(item) {
    <TraceSheet key={item} item={item} on.close={@opened = none}/>
  }
}

view TraceSheet(item: Str, on.close) {
  var day: Day? = none
  live entries = entries_for(state.books, item, state.period)
  live chosen = @entries.filter(it => @day is none or it.charge.origin.day == @day)
  live highest = @entries.map(it => it.charge.cents).max() else 0

  first = @entries.first() else return

  <dialog.Sheet side={:right} class="trace" aria-label="Trace of {item}" on.close={on.close()}>
    <div class="sheet-body">
      <header>
        <hgroup><h2>{item}</h2><p>{terms(first.charge)}</p></hgroup>
        <button class="ghost icon" aria-label="Close" on.click={on.close()}>
          <Icon name={icons.x}/>
        </button>
      </header>
      match state.standing_of(item) {
        :adoptable => <AdoptionChoice item={item}/>
        :unmetered => <p class="note">
          "A shared cost with no recorded usage stays unassigned, so no team can take this one on."
        </p>
        :paid | :unknown => {}
      }
      <div class="days">
        for entry in @entries key entry.charge.origin.day {
          <DayBar entry={entry} day={edit @day} scale={@highest}/>
        }
      </div>
      <p class="note">
        "Each bar is one day’s charge, colored where it matches your filters. Pick one to see its meter readings."
      </p>
      <div class="row">
        if @day is some(picked) {
          <h3>"How it was divided on {day_label(picked)}"</h3>
          <button class="link" on.click={@day = none}>"Show every day"</button>
        } else {
          <h3>"How it was divided in {state.period.label()}"</h3>
        }
      </div>
      <Routes entries={@chosen}/>
      if @chosen is [only] { <Readings entry={only}/> }
    </div>
  </dialog.Sheet>
}

view AdoptionChoice(item: Str) {
  live adopter = state.adoptions.get(item)

  <div class="adoption">
    <p role="status">
      if @adopter is some(team) {
        <b>"Adopted by {team.label}."</b>" It counts as tagged to them on every day of the bill."
      } else {
        "No team pays any of this, on any day of the bill."
      }
    </p>
    <menus.Menu class="primary">
      view label() { "Adopt for" <Icon name={icons.chevron_down}/> }
      for team in Team.all {
        <menus.RadioItem checked={@adopter == team} on.click={state.adopt(item, team)}>
          {team.label}
        </menus.RadioItem>
      }
    </menus.Menu>
  </div>
}

view DayBar(entry: Entry, edit day: Day?, scale: Int) {
  live own_day = entry.charge.origin.day
  live label = "{day_label(@own_day)}: {dollars(entry.charge.cents)}"

  <button
    class="plain day"
    class.dimmed={@day is not none and @day != @own_day}
    aria-label={@label}
    data-tip={@label}
    aria-pressed={@day == @own_day}
    on.click={@day = if @day == @own_day { none } else { @own_day }}
  >
    <span class="painted" style.height="{percent_of(entry.charge.cents, scale)}%">
      <StackedBar amount={matching_part(entry)} scale={entry.charge.cents} is_upright={true}/>
    </span>
    <small>"{date_of(@own_day).day}"</small>
  </button>
}

view Routes(entries: [Entry]) {
  live traced = trace_entries(entries, state.filters)
  live rows = @traced.shares.map(part => as_row(part, entries))
  live columns = [
    data_table.column("route", "Route", width: 420, cell_class: "wrap"),
    data_table.column("payer", "Paid by", width: 120),
    data_table.column("cents", "Share", width: 120),
  ]
  live table = data_table.table(
    @rows,
    row => "{row.route}/{row.payer}",
    @columns,
    default_sort: "-cents",
    is_paged: false,
  )

  <p class="trace-sums">
    "{@rows.size.with_noun("route", "routes")} below " <b>{dollars(@rows.sum(row => row.cents))}</b>
    " + the rest " <b>{dollars(@traced.elsewhere)}</b>
    " = the whole charge " <b>{dollars(@traced.billed)}</b>
  </p>
  <data_table.Table
    table={@table}
    label="Routes"
    empty={
      if entries.size == 1 {
        "None of this day’s charge matches your filters."
      } else {
        "None of this charge matches your filters in {state.period.label()}."
      }
    }
    style.max-height="max(16rem, 100dvh - 21rem)"
  >
    view cell(row, field) {
      match field {
        "route" => <div class="route kind-{row.kind.name}">
          <span><i class="swatch" role="img" aria-label={row.kind.label}></i>" {row.route}"</span>
          <small>{row.how}</small>
        </div>
        "cents" => <b>{dollars(row.cents)}</b>
        else => "{row.payer}"
      }
    }
  </data_table.Table>
}

// A plan's hours, and the meters of every platform that a day's routes name, including their use of
// each other. No filter applies to them.
view Readings(entry: Entry) {
  live meters = state.books.bill.meters_on(entry.charge.origin.day)

  if entry.charge.coverage is some(plan) {
    <p class="note hours">
      <b>"The plan’s {plan.capacity.with_commas()} hours: "</b>{list_hours(plan)}
    </p>
  }
  for platform in Platform.all if entry.shares.any(it => it.route.touches(platform)) {
    <p class="note readings">
      <b>"{platform.label}, in {platform.unit}: "</b>{list_readings(@meters, platform)}
    </p>
  }
}

fn as_row(part: Share, entries: [Entry]) -> RouteRow {
  RouteRow {
    route: route_label(part),
    payer: Dimension.payer.facet_of(part).label(),
    kind: part.kind(),
    how: working(part, entries, state.books.bill),
    cents: part.cents,
  }
}

fn matching_part(entry: Entry) -> Breakdown {
  var found = Breakdown {}
  entry.add_to(edit found, state.filters)
  found
}

fn terms(charge: Charge) -> Text {
  owner = charge.owner?.label() else "no team or platform"
  coverage = charge.coverage else return "{charge.origin.service.label}, tagged to {owner}."
  "{dollars(coverage.yearly_price)} prepaid and spread over 365 days. It belongs to {owner}."
}
