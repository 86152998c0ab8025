// Money is counted in whole cents, and this is the only place where any is rounded.

pub type Cents = Int where it >= 0

// Whether `part` is less than a cent from `weight / whole` of the amount.
pub spec fn is_in_proportion(part: Int, amount: Int, weight: Int, whole: Int) -> Bool {
  -whole < part * whole - amount * weight < whole
}

// Returns `weight / whole` of an amount, to the nearest cent. The weight may be negative.
pub fn prorate(amount: Int, weight: Int, whole: Int) -> Int {
  require whole > 0
  claim 0 <= amount * weight + whole / 2 - result * whole < whole

  Int((i128(amount) * weight + whole / 2).floor_div(whole))
}

// Divides an amount in proportion to the weights, without losing or making a cent.
pub fn split(amount: Cents, weights: [Size]) -> List<Cents> {
  require weights.sum() > 0
  claim result.size == weights.size and result.sum() == amount
  claim every i, part in result { is_in_proportion(part, amount, weights[i], weights.sum()) }
  claim every i, part in result { weights[i] > 0 or part == 0 }

  scale(weights, amount, weights.sum())
}

// Multiplies each value by `times / over`, and rounds so that their sum stays right too.
fn scale(values: [Size], times: Int, over: Int) -> List<Cents> {
  require times >= 0, over > 0
  claim result.size == values.size and is_in_proportion(result.sum(), values.sum(), times, over)
  claim every i, part in result { is_in_proportion(part, values[i], times, over) }

  // What's rounded off one part is carried to the next. Starting from half a cent rounds to the
  // nearest, where starting from nothing would always favor the first in the list.
  var parts = List<Cents>(), carry = over / 2
  for at, value in values {
    invariant 0 <= carry < over and parts.size == at
    invariant parts.sum() * over + carry == times * values[..at].sum() + over / 2

    // 128 bits are slow in a browser, so they're kept for the products that may need them.
    if max(value, max(times, over)) <= 2_000_000_000 {
      due = times * value + carry
      parts.push(due / over)
      carry = due % over
    } else {
      due = i128(times) * value + carry
      parts.push(Int(due / over))
      carry = Int(due % over)
    }
  }

  parts
}
