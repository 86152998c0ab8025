import ../rules/calendar { Period }
import ../rules/change { Cause, Driver, Explanation, Outage, outages_behind }
import ../rules/company { Platform }
import ../rules/share { Kind }
import ../state
import ../wording { dollars, percent, signed_dollars, subject }
import ./amount { Amount }
import ./bars { percent_of }

const most_drivers = 8

data Reason { key title: Text, detail: Text, change: Int, kind: Kind? = none }

pub view Reasons() {
  <section class="panel reasons" id="reasons" tabindex="-1">
    if state.period.previous() is some(earlier) and state.explanation is some(found) {
      <ReasonList found={found} earlier={earlier}/>
    } else {
      <h2>"Why it changed"</h2>
      <p class="empty">"The bill begins here, so there’s nothing earlier to compare with."</p>
    }
  </section>
}

// One line for the summary, with the largest reason in the direction that the total moved.
pub view MainReason() {
  earlier = state.period.previous() else return
  found = state.explanation else return
  candidates = found.drivers.map(it => Reason {
    title: title(it.cause),
    detail: "",
    change: it.change.cents,
  }) + [calendar_reason(found, earlier)]

  main =
    candidates.filter(it => it.change * found.total() > 0).max_by(it => it.change.abs()) else return

  <p class="main-reason">
    <span>"Biggest reason: " <b>{main.title}</b>", " <Amount cents={main.change}/>"."</span>" "
    <button class="link" on.click={go_to_reasons()}>"See why"</button>
  </p>
}

fn go_to_reasons() {
  Window.focus("reasons")
  Window.scroll_to("reasons")
}

view ReasonList(found: Explanation, earlier: Period) {
  live rows = list_reasons(found, earlier)
  live deepest_fall = max(0, @rows.map(row => -row.change).max() else 0)
  live span = @deepest_fall + max(0, @rows.map(row => row.change).max() else 0)

  <hgroup>
    <h2>{heading(found.total())}</h2>
    <p>
      "{subject(state.filters)}, from {earlier.label()} to {state.period.label()}. The reasons add up to the change."
    </p>
  </hgroup>
  <OutageNote earlier={earlier}/>
  if @rows.is_empty() { <p class="empty">"Nothing rose or fell."</p> }
  <ul>
    for row in @rows {
      <li>
        <div><b>{row.title}</b><small>{row.detail}</small></div>
        <span class="track">
          <i class="zero" style.left="{percent_of(@deepest_fall, @span)}%"></i>
          <i
            class="swing kind-{row.kind?.name else "none"}"
            style.left="{percent_of(@deepest_fall + min(0, row.change), @span)}%"
            style.width="{percent_of(row.change.abs(), @span)}%"
          ></i>
        </span>
        <strong><Amount cents={row.change}/></strong>
      </li>
    }
  </ul>
}

view OutageNote(earlier: Period) {
  live outages = outages_behind(state.books, [earlier, state.period], state.filters)

  if @outages.is_empty() { return }
  <p class="note kind-unassigned">
    <i class="swatch"></i>" {@outages.map(outage_sentence).join(" ")} "
    "Costs that reach an unmetered platform go to no team, so teams get less from other platforms too."
  </p>
}

fn outage_sentence(outage: Outage) -> Text {
  days = outage.days.with_noun("day", "days")
  "{outage.platform.label} was unmetered for {days} in {outage.period.label()}."
}

fn heading(cents: Int) -> Text {
  if cents == 0 { return "Why it stayed the same" }
  "Why it {if cents > 0 { "grew" } else { "fell" }} by {dollars(cents.abs())}"
}

fn list_reasons(found: Explanation, earlier: Period) -> List<Reason> {
  shown = min(most_drivers, found.drivers.size)
  var rows = found.drivers[..shown].map(driver => describe(driver, earlier))
  if found.calendar.cents != 0 { rows.push(calendar_reason(found, earlier)) }
  rows.sort_by(row => -row.change)

  rest = found.drivers[shown..]
  if not rest.is_empty() {
    rows.push(Reason {
      title: "Everything else",
      detail: rest.size.with_noun("smaller change", "smaller changes"),
      change: rest.sum(driver => driver.change.cents),
    })
  }

  rows
}

fn calendar_reason(found: Explanation, earlier: Period) -> Reason {
  (days, earlier_days) = (state.period.length(), earlier.length())
  Reason {
    title: if days > earlier_days { "A longer month" } else { "A shorter month" },
    detail: "{days} days against {earlier_days}, at {earlier.label()}’s daily rate",
    change: found.calendar.cents,
  }
}

fn describe(driver: Driver, earlier: Period) -> Reason {
  var detail = "{daily(driver.before, earlier)} → {daily(driver.now, state.period)} a day"
  if driver.cause.source is :platform(platform) {
    for note in meter_notes(platform, earlier) { detail.add(" · {note}") }
  }

  Reason {
    title: title(driver.cause),
    detail,
    change: driver.change.cents,
    kind: driver.cause.kind,
  }
}

fn daily(cents: Int, period: Period) -> Text {
  dollars((cents + period.length() / 2) / period.length())
}

fn title(cause: Cause) -> Text {
  match (cause.kind, cause.source) {
    (some(:unassigned), :platform(platform)) => "Unassigned at {platform.label}"
    (_, :platform(platform)) => "Inherited from {platform.label}"
    (some(:unassigned), :item(name)) => "{name}, with no owner"
    (some(:unused), :item(name)) => "{name}, left idle"
    (_, :item(name)) => name
  }
}

// An inherited cost also moves when others use less, or while a meter is out.
fn meter_notes(platform: Platform, earlier: Period) -> List<Text> {
  periods = [earlier, state.period]
  var notes = List<Text>()
  if state.filters.choice(:payer) is some(:payer(:team(team))) {
    parts = periods.map(period => state.books.bill.part_of_usage(platform, :team(team), period))
    notes.push(
      "{parts.map(((used, all)) => percent(used, all)).join(" → ")} of its {platform.unit}"
    )
  }

  for period in periods {
    days = state.books.bill.unmetered_days(platform, period).size
    if days > 0 {
      notes.push("unmetered for {days.with_noun("day", "days")} in {period.label()}")
    }
  }

  notes
}
