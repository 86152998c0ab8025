import ../rules/breakdown { Breakdown }
import ../rules/share { Kind }
import ../wording { dollars }

// A bar with a segment for each kind. It fills its box when the amount is as large as `scale`.
pub view StackedBar(amount: Breakdown, scale: Int, is_upright: Bool = false) {
  <span class="bar painted" class.upright={is_upright}>
    for kind in Kind.all if amount.part(kind) > 0 {
      <i class="kind-{kind.name}" style.flex-basis="{percent_of(amount.part(kind), scale)}%"></i>
    }
  </span>
}

pub fn percent_of(part: Int, scale: Int) -> F64 {
  if scale == 0 { 0.0 } else { (F64(part) * 10_000.0 / F64(scale)).round() / 100.0 }
}

pub fn bar_tip(title: Str, amount: Breakdown) -> Text {
  kinds = Kind.all.filter(kind => amount.part(kind) > 0)
  lines = kinds.map(kind => "\n{kind.label} {dollars(amount.part(kind))}")
  "{title}: {dollars(amount.total())}{lines.join("")}"
}
