// Checks, in whole numbers, the weights that the exchange finds in floating point.
import ./bill { Meters, Reading }
import ./company { Platform }

pub const parts_in_whole = 1_000_000_000

// `exits[first][last]` is how many parts of a cost that's billed to `first` leave by `last`.
pub spec fn is_square(exits: [List<Size>]) -> Bool {
  exits.size == Platform.all.size and exits.all(weights => weights.size == Platform.all.size)
}

// The equations of the reciprocal method, to within a few parts in a billion.
pub spec fn is_reciprocal(exits: [List<Size>], meters: Meters) -> Bool {
  opaque

  is_square(exits) and every first: Platform {
    (exits[Int(first)].sum() - 1_000_000_000).abs() <= 3 and every last: Platform {
      keeps_equation(exits, meters.get(first) else [], first, last)
    }
  }
}

// A platform's cost goes where its users' costs go, in proportion to their readings. If it recorded
// nothing, it keeps the cost.
pub spec fn keeps_equation(
  exits: [List<Size>],
  readings: [Reading],
  first: Platform,
  last: Platform,
) -> Bool {
  require is_square(exits)

  staying = if first == last { 1_000_000_000 } else { 0 }
  total = readings.sum(reading => reading.units)
  by_users = weight_by_users(exits, readings, first, last)
  weight = exits[Int(first)][Int(last)]
  if total == 0 { weight == staying } else { (weight * total - by_users).abs() <= 2 * total }
}

pub spec fn weight_by_users(
  exits: [List<Size>],
  readings: [Reading],
  first: Platform,
  last: Platform,
) -> Int {
  require is_square(exits)

  readings.sum(reading => match reading.user {
    :team(_) => if first == last { reading.units * 1_000_000_000 } else { 0 }
    :platform(user) => reading.units * exits[Int(user)][Int(last)]
  })
}

pub fn is_balanced(exits: [List<Size>], meters: Meters) -> Bool {
  proved require is_square(exits)
  claim result == is_reciprocal(exits, meters)

  Platform.all.all(first => {
    readings = meters.get(first) else []
    (exits[Int(first)].sum() - parts_in_whole).abs() <= 3
      and Platform.all.all(last => is_exit_balanced(exits, readings, first, last))
  })
}

fn is_exit_balanced(
  exits: [List<Size>],
  readings: [Reading],
  first: Platform,
  last: Platform,
) -> Bool {
  proved require is_square(exits)
  claim result == keeps_equation(exits, readings, first, last)

  weight = exits[Int(first)][Int(last)]
  staying = if first == last { parts_in_whole } else { 0 }
  total = readings.sum(reading => reading.units)
  if total == 0 { return weight == staying }

  var by_users: i128 = 0
  for at, reading in readings {
    // The prover can find this, but only by a long search.
    invariant by_users == weight_by_users(exits, readings[..at], first, last)

    onward = if reading.user is :platform(user) { exits[Int(user)][Int(last)] } else { staying }
    if onward > 0 { by_users += i128(reading.units) * onward }
  }

  i128(weight - 2) * total <= by_users <= i128(weight + 2) * total
}
