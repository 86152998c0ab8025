part of exchange

// NaN counts as nothing, as it does in `as_weight`, so the proof needs no bounds on the floats.
spec fn is_something(amount: F64) -> Bool { amount > 0.0 or amount < 0.0 }

spec fn sends(outflow: Outflow, to: Int) -> Bool {
  0 <= to < Platform.all.size
    and (is_something(outflow.onward[to]) or is_something(outflow.leaving[to]))
}

spec fn stays_in_reach(outflow: Outflow, from: Platform, meters: Meters) -> Bool {
  every to: Platform {
    if sends(outflow, Int(to)) { reaches(meters, from, to) }
  }
}

proof fn chains_join(meters: Meters) {
  claim every from: Platform {
    every to: Platform {
      if from == to or serves(meters, from, to) { reaches(meters, from, to) }
    }
  }

  claim every from: Platform {
    every via: Platform {
      every to: Platform {
        if reaches(meters, from, via) and reaches(meters, via, to) { reaches(meters, from, to) }
      }
    }
  }
}
