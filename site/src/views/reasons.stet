import icons { Icon }
import ../rules/calendar { Period }
import ../rules/change { Cause, Driver, Explanation, Outage, outages_behind }
import ../rules/company { Platform }
import ../rules/comparison { Change }
import ../rules/share { Kind }
import ../state
import ../wording { dollars, percent, signed_dollars, subject }
import ./amount { Amount }
import ./bars { percent_of }
import ./trace_sheet { open_trace }

const most_drivers = 8

data Reason { key title: Text, detail: Text, change: Change, kind: Kind? = none }

// The bars share a scale, which runs for `span` cents from the deepest fall.
data Scale { deepest_fall: Int, span: Int }

pub view Reasons() {
  <section class="panel reasons" id="reasons" tabindex="-1">
    if state.period.previous() is some(earlier) and state.explanation is some(found) {
      <ReasonList found={found} earlier={earlier}/>
    } else {
      <h2>"Why it changed"</h2>
      <p class="empty">"The bill begins here, so there’s nothing earlier to compare with."</p>
    }
  </section>
}

// One line for the summary, with the largest reason in the direction that the total moved.
pub view MainReason() {
  earlier = state.period.previous() else return
  found = state.explanation else return
  candidates = found.drivers.map(it => Reason {
    title: title(it.cause),
    detail: "",
    change: it.change,
  }) + [calendar_reason(found, earlier)]

  main = candidates
      .filter(it => it.change.cents * found.total() > 0)
      .max_by(it => it.change.cents.abs())
    else return

  <p class="main-reason">
    <span>
      "Biggest reason: " <b>{main.title}</b>", " <Amount cents={main.change.cents}/>"."
    </span>" "
    <button class="link" on.click={go_to_reasons()}>"See why"</button>
  </p>
}

fn go_to_reasons() {
  Window.focus("reasons")
  Window.scroll_to("reasons")
}

view ReasonList(found: Explanation, earlier: Period) {
  live shown = min(most_drivers, found.drivers.size)
  live rows = list_reasons(found, earlier, @shown)
  live folded = found.drivers[@shown..].map(driver => describe(driver, earlier))
  live folded_cents = @folded.sum(row => row.change.cents)
  live scale = scale_for((@rows + @folded).map(row => row.change.cents) + [@folded_cents])

  <hgroup>
    <h2>{heading(found.total())}</h2>
    <p>
      "{subject(state.filters)}, from {earlier.label()} to {state.period.label()}. The reasons add up to the change."
    </p>
  </hgroup>
  <OutageNote earlier={earlier}/>
  if @rows.is_empty() { <p class="empty">"Nothing rose or fell."</p> }
  <ul class="reason-list">
    for row in @rows { <ReasonRow reason={row} scale={@scale}/> }
    if not @folded.is_empty() {
      <Opener
        title="Everything else"
        detail={@folded.size.with_noun("smaller change", "smaller changes")}
        cents={@folded_cents}
        scale={@scale}
      >
        <ul class="folded">
          for row in @folded { <ReasonRow reason={row} scale={@scale}/> }
        </ul>
      </Opener>
    }
  </ul>
}

fn scale_for(amounts: [Int]) -> Scale {
  deepest_fall = max(0, -(amounts.min() else 0))
  Scale { deepest_fall, span: deepest_fall + max(0, amounts.max() else 0) }
}

view ReasonRow(reason: Reason, scale: Scale) {
  <Opener
    title={reason.title}
    detail={reason.detail}
    cents={reason.change.cents}
    kind={reason.kind}
    scale={scale}
  >
    <ul class="behind" aria-label="Charges behind {reason.title}">
      for charge in reason.change.charges {
        <li>
          <button
            class="link"
            aria-label="Trace {charge.item}, behind {reason.title}"
            on.click={open_trace(charge.item)}
          >
            {charge.item}
          </button>
          <Amount cents={charge.cents}/>
        </li>
      }
    </ul>
  </Opener>
}

// A row with its bar, which opens to what it's made of.
view Opener(
  title: Str,
  detail: Str,
  cents: Int,
  scale: Scale,
  children: view(),
  kind: Kind? = none,
) {
  <li>
    <details>
      <summary>
        <div class="about">
          <Icon class="arrow" name={icons.chevron_right}/><b>{title}</b><small>{detail}</small>
        </div>
        <span class="track">
          <i class="zero" style.left="{percent_of(scale.deepest_fall, scale.span)}%"></i>
          <i
            class="swing kind-{kind?.name else "none"}"
            style.left="{percent_of(scale.deepest_fall + min(0, cents), scale.span)}%"
            style.width="{percent_of(cents.abs(), scale.span)}%"
          ></i>
        </span>
        <strong><Amount cents={cents}/></strong>
      </summary>
      children()
    </details>
  </li>
}

view OutageNote(earlier: Period) {
  live outages = outages_behind(state.books, [earlier, state.period], state.filters)

  if @outages.is_empty() { return }
  <p class="note kind-unassigned">
    <i class="swatch"></i>" {@outages.map(outage_sentence).join(" ")} "
    "Costs that reach an unmetered platform go to no team, so teams get less from other platforms too."
  </p>
}

fn outage_sentence(outage: Outage) -> Text {
  days = outage.days.with_noun("day", "days")
  "{outage.platform.label} was unmetered for {days} in {outage.period.label()}."
}

fn heading(cents: Int) -> Text {
  if cents == 0 { return "Why it stayed the same" }
  "Why it {if cents > 0 { "grew" } else { "fell" }} by {dollars(cents.abs())}"
}

// Lists the calendar and the first `count` drivers, from the largest rise to the deepest fall.
fn list_reasons(found: Explanation, earlier: Period, count: Int) -> List<Reason> {
  var rows = found.drivers[..count].map(driver => describe(driver, earlier))
  if found.calendar.cents != 0 { rows.push(calendar_reason(found, earlier)) }
  rows.sorted_by(row => -row.change.cents)
}

fn calendar_reason(found: Explanation, earlier: Period) -> Reason {
  (days, earlier_days) = (state.period.length(), earlier.length())
  Reason {
    title: if days > earlier_days { "A longer month" } else { "A shorter month" },
    detail: "{days} days against {earlier_days}, at {earlier.label()}’s daily rate",
    change: found.calendar,
  }
}

fn describe(driver: Driver, earlier: Period) -> Reason {
  var detail = "{daily(driver.before, earlier)} → {daily(driver.now, state.period)} a day"
  if driver.cause.source is :platform(platform) {
    for note in meter_notes(platform, earlier) { detail.add(" · {note}") }
  }

  Reason { title: title(driver.cause), detail, change: driver.change, kind: driver.cause.kind }
}

fn daily(cents: Int, period: Period) -> Text {
  dollars((cents + period.length() / 2) / period.length())
}

fn title(cause: Cause) -> Text {
  match (cause.kind, cause.source) {
    (some(:unassigned), :platform(platform)) => "Unassigned at {platform.label}"
    (_, :platform(platform)) => "Inherited from {platform.label}"
    (some(:unassigned), :item(name)) => "{name}, with no owner"
    (some(:unused), :item(name)) => "{name}, left idle"
    (_, :item(name)) => name
  }
}

// An inherited cost also moves when others use less, or while a meter is out.
fn meter_notes(platform: Platform, earlier: Period) -> List<Text> {
  periods = [earlier, state.period]
  var notes = List<Text>()
  if state.filters.choice(:payer) is some(:payer(:team(team))) {
    parts = periods.map(period => state.books.bill.part_of_usage(platform, :team(team), period))
    notes.push(
      "{parts.map(((used, all)) => percent(used, all)).join(" → ")} of its {platform.unit}"
    )
  }

  for period in periods {
    days = state.books.bill.unmetered_days(platform, period).size
    if days > 0 {
      notes.push("unmetered for {days.with_noun("day", "days")} in {period.label()}")
    }
  }

  notes
}
