// Platforms serve each other, so a cost can go round in circles before it reaches a team. This
// works out where it finally comes out, which accountants call the reciprocal method.
//
// The answer is only a set of weights for `money.split`, so floating point can't lose any money.
import ./balance { is_balanced, is_reciprocal, parts_in_whole }
import ./bill { Meters, Reading }
import ./company { Platform }
import ./fairness { reaches, serves }

part proofs/exchange

// Where one platform's costs go. Both lists have a place for each platform: `onward` is what goes
// to it to be passed along again, and `leaving` is what leaves the platforms there.
type Outflow { onward: List<F64>, leaving: List<F64> }
  claim @onward.size == Platform.all.size and @leaving.size == Platform.all.size

// One day's meters, and what follows from them.
pub type Exchange { pub readonly meters: Meters, pub readonly exits: List<List<Size>> }
  claim exits_are_in_reach(@exits, @meters) and is_reciprocal(@exits, @meters)

// A cost leaves only by a platform that a chain of readings leads to.
spec fn exits_are_in_reach(exits: [List<Size>], meters: Meters) -> Bool {
  exits.size == Platform.all.size and every first: Platform {
    weights = exits[Int(first)]
    weights.size == Platform.all.size
      and every last: Platform { weights[Int(last)] == 0 or reaches(meters, first, last) }
  }
}

pub fn Exchange.new(take meters: Meters) -> Exchange {
  claim identical(result.meters, meters)

  exits = solve_exits(meters)
  if not is_balanced(exits, meters) { panic("the platforms' costs don't follow their readings") }
  Exchange { exits, meters }
}

// Returns how much of a cost that was billed to `first` leaves by each platform.
pub fn Exchange.exit_weights(self, first: Platform) -> [Size] {
  claim result.size == Platform.all.size
  claim every last: Platform { result[Int(last)] == 0 or reaches(@meters, first, last) }

  @exits[Int(first)]
}

// Takes the platforms out of the circle one at a time. Whatever was sent to one is sent straight on
// to where it would have gone next, so in the end nothing goes onward.
fn solve_exits(meters: Meters) -> List<List<Size>> {
  claim exits_are_in_reach(result, meters)

  proof chains_join(meters)
  var outflows = Platform.all.map(it => Outflow.measured(it, meters.get(it) else []))
  for at in 0..outflows.size {
    invariant every from: Platform { stays_in_reach(outflows[Int(from)], from, meters) }

    bypass = (copy outflows[at]).without_return_to(at)
    outflows[at] = bypass
    prove stays_in_reach(bypass, Platform.all[at], meters)
    for edit outflow in outflows { outflow.redirect(at, bypass) }
  }

  outflows.map(outflow => outflow.leaving.map(as_weight))
}

fn as_weight(fraction: F64) -> Size {
  claim result == 0 or is_something(fraction)

  (fraction * F64(parts_in_whole)).round().to_int_clamped(0, parts_in_whole)
}

fn Outflow.measured(platform: Platform, readings: [Reading]) -> Outflow {
  claim every to: Platform {
    if sends(result, Int(to)) {
      to == platform or readings.any(it => it.user == :platform(to) and it.units > 0)
    }
  }

  nothing = List.filled(Platform.all.size, 0.0)
  var outflow = Outflow { onward: nothing, leaving: nothing }
  for reading in readings {
    match reading.user {
      :team(_) => outflow.leaving[Int(platform)] += F64(reading.units)
      :platform(user) => outflow.onward[Int(user)] += F64(reading.units)
    }
  }

  outflow
}

// What returns to a platform is shared out again in the same proportions, so it can be left out if
// the rest is scaled up to a whole. If there's no rest, the cost has nowhere to go and ends here.
fn Outflow.without_return_to(take self, at: Int) -> Outflow {
  claim every to in 0..Platform.all.size {
    if sends(result, to) { to == at or sends(old self, to) }
  }

  @onward[at] = 0.0
  if @total() == 0.0 { @leaving[at] = 1.0 }
  total = @total()
  Outflow { onward: @onward.map(it => it / total), leaving: @leaving.map(it => it / total) }
}

fn Outflow.total(self) -> F64 { @onward.sum() + @leaving.sum() }

fn Outflow.redirect(edit self, at: Int, bypass: Outflow) {
  claim every to in 0..Platform.all.size {
    if sends(self, to) {
      sends(old self, to) or (sends(old self, at) and sends(bypass, to))
    }
  }

  sent = replace(edit @onward[at], 0.0)
  for next in 0..@onward.size {
    @onward[next] += sent * bypass.onward[next]
    @leaving[next] += sent * bypass.leaving[next]
  }
}
