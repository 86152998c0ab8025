// A slow model of README.md's "How costs are divided". It never rounds to cents, and on purpose it
// calls none of the code that it checks.
import ../samples/invented { invent_bill }
import ./bill { Bill, Charge, Meters }
import ./company { Owner, Platform, Team }
import ./helpers { generated_meters, nodes, prepaid }
import ./ledger { Ledger }
import ./share { Share }

// Money is held in a list, with a place for each platform and then for each team.
const platform_count = Platform.all.size
const place_count = platform_count + Team.all.size

pub fn place(owner: Owner) -> Int {
  match owner {
    :platform(platform) => Int(platform)
    :team(team) => platform_count + Int(team)
  }
}

fn as_fractions(held: [F64]) -> List<F64> {
  whole = held.sum()
  held.map(it => it / whole)
}

// Each platform passes on what it holds, by its row of `moves`, and each team keeps what it has.
fn passed_on(held: [F64], moves: [List<F64>]) -> List<F64> {
  var next = List.filled_by(place_count, at => if at < platform_count { 0.0 } else { held[at] })
  for from, row in moves {
    for to, fraction in row { next[to] += held[from] * fraction }
  }

  next
}

// Returns where each platform's money ends up, if it's passed on again and again.
pub fn final_moves(meters: Meters) -> List<List<F64>> {
  var moves = Platform.all.map(platform => {
    var used = List.filled(place_count, 0.0)
    for reading in (meters.get(platform) else []) {
      used[place(reading.user)] += F64(reading.units)
    }

    if used.sum() == 0.0 { used[Int(platform)] = 1.0 }
    as_fractions(used)
  })

  // Each turn doubles the number of rounds, so even a circle that barely leaks is emptied.
  for _ in 0..200 {
    doubled = moves.map(row => as_fractions(passed_on(row, moves)))
    if doubled == moves { break }
    moves = doubled
  }

  moves
}

// Returns who holds a charge's used or unused cents, before any platform passes them on.
fn first_holders(charge: Charge, is_unused: Bool) -> List<F64> {
  var held = List.filled(place_count, 0.0), left = F64(charge.cents)
  if charge.coverage is some(plan) {
    hourly = left / F64(max(plan.capacity, plan.draws.sum(draw => draw.units)))
    for draw in plan.draws {
      left -= hourly * F64(draw.units)
      if not is_unused { held[place(draw.user)] += hourly * F64(draw.units) }
    }
  }

  if charge.owner is some(owner) and is_unused == (charge.coverage is not none) {
    held[place(owner)] += left
  }

  held
}

fn final_holder(share: Share) -> Owner? {
  match share.route {
    :untagged => none
    :direct(team) | :shared(_, _, some(team)) => :team(team)
    :shared(_, last, none) => :platform(last)
  }
}

// The most cents that rounding can move. A cost is split among the platforms and then the teams,
// and a plan is first split into a part for each draw, and one that's idle.
fn rounding_limit(charge: Charge) -> F64 {
  plan = charge.coverage else return F64(2 * platform_count)
  F64((plan.draws.size + 1) * (2 * platform_count + 1))
}

// Lists each team, and each platform with no readings, that's left with the wrong part of a charge.
fn disagreements(original: Bill) -> List<Text> {
  var found = List<Text>(), moves = Map<Int, List<List<F64>>>()
  for entry in Ledger(original).entries {
    origin = entry.charge.origin
    meters = original.meters.get(origin.day) else Map()
    if not moves.has(origin.day) { moves[origin.day] = final_moves(meters) }
    unmetered =
      Platform.all.filter(it => (meters.get(it) else []).all(reading => reading.units == 0))
    holders = Team.all.map(it => Owner.team(it)) + unmetered.map(it => Owner.platform(it))

    for is_unused in [false, true] {
      expected = passed_on(first_holders(entry.charge, is_unused), moves[origin.day])
      var actual = List.filled(place_count, 0)
      for part in entry.shares {
        holder = final_holder(part) else continue
        if part.is_unused == is_unused { actual[place(holder)] += part.cents }
      }

      for holder in holders {
        (has, due) = (actual[place(holder)], expected[place(holder)])
        if (F64(has) - due).abs() < rounding_limit(entry.charge) { continue }
        found.push("{origin.item}, day {origin.day}: {holder.label()} has {has}, not {due}")
      }
    }
  }

  found
}

test "each charge of an invented bill is divided as the model divides it" {
  set_time_limit(120s)
  expect disagreements(invent_bill(each(1, 2, 9999))).first() is none
}

type Draws = List<(Owner, u32)> where it.size <= 6
type Capacity = u32 where it > 0

test "a charge is divided as the model divides it, whatever the readings" (
  rows: List<(Platform, Owner, u32)>,
  draws: Draws,
  capacity: Capacity,
  buyer: Owner?,
) {
  hours = draws.map(((user, units)) => (user, Size(units)))
  var original = Bill { charges: [], meters: Map() }
  original.meters[1] = generated_meters(rows)

  // The days on either side have no readings of their own.
  for day in 0..3 {
    original.charges.push(nodes(day, buyer, 1_000_000_00))
    original.charges.push(prepaid(day, buyer, 1_000_000_00, hours, capacity: capacity))
    for it in Platform.all {
      original.charges.push(nodes(day, :platform(it), 1_000_000_00))
    }
  }

  expect disagreements(original).first() is none
}
