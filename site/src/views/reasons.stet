import icons { Icon }
import widgets/toasts
import ../answer { Answer, Reason, Subtotal }
import ../copying { Copier }
import ../rules/share { Kind }
import ../state
import ../wording { subject }
import ./amount { Amount }
import ./bars { percent_of }
import ./trace_sheet { open_trace }

// The bars share a scale, which runs for `span` cents from the deepest fall.
data Scale { deepest_fall: Int, span: Int }

pub view Reasons() {
  <section class="panel reasons" id="reasons" tabindex="-1">
    if state.answer is some(answer) {
      <ReasonList answer={answer}/>
    } else {
      <h2>"Why it changed"</h2>
      <p class="empty">"The bill begins here, so there’s nothing earlier to compare with."</p>
    }
  </section>
}

// One line for the summary.
pub view MainReason() {
  main = state.answer?.biggest else return

  <p class="main-reason">
    <span>
      "Biggest reason: " <b>{main.title}</b>", " <Amount cents={main.change.cents}/>"."
    </span>" "
    if main.is_estimate { <EstimateMark/>" " }
    <button class="link" on.click={go_to_reasons()}>"See why"</button>
  </p>
}

view EstimateMark() {
  <em class="badge estimate">"Estimate"</em>
}

fn go_to_reasons() {
  Window.focus("reasons")
  Window.scroll_to("reasons")
}

view ReasonList(answer: Answer) {
  live folded_cents = answer.folded.sum(row => row.change.cents)
  live scale = scale_for(answer.reasons.map(row => row.change.cents) + [@folded_cents])

  <header>
    <hgroup>
      <h2>{answer.heading()}</h2>
      <p>
        "{subject(state.filters)}, from {answer.periods.earlier.label()} to {state.period.label()}. The reasons add up to the change."
      </p>
    </hgroup>
    <button class="small" on.click={await copy_answer(answer)}>
      <Icon name={icons.clipboard_copy}/>"Copy this answer"
    </button>
  </header>
  <WhoseDoing sums={answer.subtotals}/>
  if answer.outage_note is some(note) {
    <p class="note kind-unassigned"><i class="swatch"></i>" {note}"</p>
  }
  if answer.listed.is_empty() { <p class="empty">"Nothing rose or fell."</p> }
  <ul class="reason-list">
    for row in answer.listed { <ReasonRow reason={row} scale={@scale}/> }
    if not answer.folded.is_empty() {
      <Opener cents={@folded_cents} scale={@scale}>
        view about() {
          <b>"Everything else"</b>
          <small>{answer.folded.size.with_noun("smaller change", "smaller changes")}</small>
        }
        <ul class="folded">
          for row in answer.folded { <ReasonRow reason={row} scale={@scale}/> }
        </ul>
      </Opener>
    }
  </ul>
}

fn copy_answer(answer: Answer) {
  outcome = await Copier.write(answer.plain_text(state.books, state.filters, state.adoptions))
  if outcome is :copied {
    toasts.show("Copied the answer.", kind: :success)
  } else {
    toasts.show("Couldn’t copy the answer. The browser didn’t allow it.", kind: :error)
  }
}

view WhoseDoing(sums: [Subtotal]) {
  if sums.is_empty() { return }
  <dl class="stats subtotals">
    for sum in sums {
      <div>
        <dt>{sum.label}</dt>
        <dd>
          <Amount cents={sum.cents}/>
          if sum.is_estimate { " " <EstimateMark/> }
        </dd>
      </div>
    }
  </dl>
}

fn scale_for(amounts: [Int]) -> Scale {
  deepest_fall = max(0, -(amounts.min() else 0))
  Scale { deepest_fall, span: deepest_fall + max(0, amounts.max() else 0) }
}

view ReasonRow(reason: Reason, scale: Scale) {
  <Opener cents={reason.change.cents} kind={reason.kind} scale={scale}>
    view about() {
      <b>{reason.title}</b>
      if reason.is_estimate { " " <EstimateMark/> }
      <small>{reason.detail}</small>
      if reason.paid is some(paid) { <span class="paid">{paid}</span> }
      for part in reason.parts {
        <span class="part">
          <span>"{part.label} " <Amount cents={part.cents}/></span>
          if part.detail is some(detail) { <small>{detail}</small> }
        </span>
      }
    }
    <ul class="behind" aria-label="Charges behind {reason.title}">
      for charge in reason.change.charges {
        <li>
          <button
            class="link"
            aria-label="Trace {charge.item}, behind {reason.title}"
            on.click={open_trace(charge.item)}
          >
            {charge.item}
          </button>
          <Amount cents={charge.cents}/>
        </li>
      }
    </ul>
  </Opener>
}

// A row with its bar, which opens to what it's made of.
view Opener(cents: Int, scale: Scale, about: view(), children: view(), kind: Kind? = none) {
  <li>
    <details>
      <summary>
        <div class="about">
          <Icon class="arrow" name={icons.chevron_right}/>
          about()
        </div>
        <span class="track">
          <i class="zero" style.left="{percent_of(scale.deepest_fall, scale.span)}%"></i>
          <i
            class="swing painted kind-{kind?.name else "none"}"
            style.left="{percent_of(scale.deepest_fall + min(0, cents), scale.span)}%"
            style.width="{percent_of(cents.abs(), scale.span)}%"
          ></i>
        </span>
        <strong><Amount cents={cents}/></strong>
      </summary>
      children()
    </details>
  </li>
}
