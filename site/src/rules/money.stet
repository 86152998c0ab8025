// Money is counted in whole cents, and this is the only place where any is rounded.

pub type Cents = Int where it >= 0

// Whether `part` is less than a cent from `weight / whole` of the amount.
pub spec fn is_in_proportion(part: Int, amount: Int, weight: Int, whole: Int) -> Bool {
  -whole < part * whole - amount * weight < whole
}

// Divides an amount in proportion to the weights, without losing or making a cent.
pub fn split(amount: Cents, weights: [Size]) -> List<Cents> {
  require weights.sum() > 0
  claim result.size == weights.size and result.sum() == amount
  claim every i, part in result { is_in_proportion(part, amount, weights[i], weights.sum()) }
  claim every i, part in result { weights[i] > 0 or part == 0 }

  whole: Int = weights.sum()

  // What's rounded off one part is carried to the next. Starting from half a cent rounds to the
  // nearest, where starting from nothing would always favor the first in the list.
  var parts = List<Cents>(), carry = whole / 2
  for at, weight in weights {
    invariant 0 <= carry < whole and parts.size == at
    invariant parts.sum() * whole + carry == amount * weights[..at].sum() + whole / 2

    // 128 bits are slow in a browser, so they're kept for the products that may need them.
    if max(amount, whole) <= 2_000_000_000 {
      due = amount * weight + carry
      parts.push(due / whole)
      carry = due % whole
    } else {
      due = i128(amount) * weight + carry
      parts.push(Int(due / whole))
      carry = Int(due % whole)
    }
  }

  parts
}
