// What adopting must never do, for any bill and whatever an address asks for.
import ./adoption { Adoptions, allowed, stops_unmetered, with_adoptions }
import ./bill { Bill }
import ./calendar { Period }
import ./company { Team }
import ./ledger { Entry, Ledger, cents_among, cents_where, only }

pub proof fn adopting_keeps_the_total(original: Bill, adoptions: Adoptions, period: Period) {
  claim with_adoptions(original, adoptions).total(period) == original.total(period)
}

pub proof fn only_adopted_charges_move(original: Bill, adoptions: Adoptions) {
  claim if Ledger(original) returns before {
    if Ledger(with_adoptions(original, adoptions)) returns after {
      moves_only(adoptions, before.entries, after.entries)
    }
  }
}

// So a team that adopts nothing pays what it did.
pub proof fn a_team_gains_just_what_it_adopts(
  original: Bill,
  wanted: Adoptions,
  team: Team,
  period: Period,
) {
  claim if Ledger(original) returns before {
    if allowed(before, wanted) returns adoptions {
      if Ledger(with_adoptions(original, adoptions)) returns after {
        cents_where(after.entries, period, only(:team(team)))
          == cents_where(before.entries, period, only(:team(team)))
            + adopted_cents(before.entries, adoptions, team, period)
      }
    }
  }

  if Ledger(original) returns before {
    if allowed(before, wanted) returns adoptions {
      if Ledger(with_adoptions(original, adoptions)) returns after {
        only_adopted_charges_move(original, adoptions)
        gains_add_up(before.entries, after.entries, adoptions, team, period)
      }
    }
  }
}

// An adopted charge is no longer shared, so the ledger's own guarantee wouldn't notice this.
pub proof fn an_unmetered_cost_is_never_adopted(original: Bill, wanted: Adoptions) {
  claim if Ledger(original) returns before {
    if allowed(before, wanted) returns adoptions {
      every entry in before.entries {
        if entry.shares.any(share => stops_unmetered(share, original)) {
          not adoptions.has(entry.charge.origin.item)
        }
      }
    }
  }
}

// An adopted charge is all its team's direct spending, and every other is divided as it was.
spec fn moves_only(adoptions: Adoptions, before: [Entry], after: [Entry]) -> Bool {
  after.size == before.size and every at, entry in before {
    if adoptions.get(entry.charge.origin.item) is some(team) {
      after[at].charge.origin == entry.charge.origin
        and after[at].charge.cents == entry.charge.cents
        and after[at].shares.all(share => share.route == :direct(team) and not share.is_unused)
    } else {
      identical(after[at], entry)
    }
  }
}

spec fn adopted_cents(entries: [Entry], adoptions: Adoptions, team: Team, period: Period) -> Int {
  entries.sum(entry => {
    origin = entry.charge.origin
    is_counted = period.has(origin.day) and adoptions.get(origin.item) == team
    if is_counted { entry.charge.cents } else { 0 }
  })
}

proof fn gains_add_up(
  before: [Entry],
  after: [Entry],
  adoptions: Adoptions,
  team: Team,
  period: Period,
) {
  require moves_only(adoptions, before, after)
  require every entry in before {
    if adoptions.has(entry.charge.origin.item) {
      entry.shares.all(share => share.route.team() is none)
    }
  }

  claim cents_where(after, period, only(:team(team)))
    == cents_where(before, period, only(:team(team)))
      + adopted_cents(before, adoptions, team, period)

  if before.size > 0 {
    if adoptions.get(before[0].charge.origin.item) is some(adopter) {
      prove cents_among(before[0].shares, it => it.route.team() == team) == 0
      prove cents_among(after[0].shares, it => it.route.team() == team)
        == if adopter == team { before[0].charge.cents } else { 0 }
    }

    gains_add_up(before[1..], after[1..], adoptions, team, period)
  }
}
