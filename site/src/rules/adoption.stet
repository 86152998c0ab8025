// A team can adopt a charge that nobody pays, which then counts as tagged to it.
import ./bill { Bill, Charge, total_usage }
import ./company { Team }
import ./ledger { Ledger }
import ./share { Share }

// Each adopted item's one team.
pub type Adoptions = Map<Text, Team>

// A shared cost with no recorded usage has to stay unassigned, so it's `unmetered` and not
// `adoptable`, though no team pays it.
pub type Standing = adoptable | unknown | paid | unmetered

pub spec fn can_be_adopted(books: Ledger, item: Str) -> Bool {
  books.entries.any(entry => entry.charge.origin.item == item) and every entry in books.entries {
    if entry.charge.origin.item == item {
      every share in entry.shares {
        share.kind() == :unassigned and not stops_unmetered(share, books.bill)
      }
    }
  }
}

pub spec fn stops_unmetered(share: Share, original: Bill) -> Bool {
  :shared(_, last, _) = share.route else return false
  readings = original.meters_on(share.origin.day).get(last) else return true
  readings.all(reading => reading.units == 0)
}

// `books` has no adoptions in it, so an adopted item can still go to another team.
pub fn standing(books: Ledger, item: Str) -> Standing {
  claim (result == :adoptable) == can_be_adopted(books, item)

  entries = books.entries.filter(entry => entry.charge.origin.item == item)
  if entries.is_empty() { return :unknown }
  if entries.any(entry => entry.shares.any(it => it.route.team() is not none)) { return :paid }
  if entries.any(entry => entry.shares.any(it => is_unmetered(it, books.bill))) {
    return :unmetered
  }

  :adoptable
}

fn is_unmetered(share: Share, original: Bill) -> Bool {
  share.route is :shared(_, last, _)
    and total_usage(original.meters_on(share.origin.day), last) == 0
}

pub fn allowed(books: Ledger, wanted: Adoptions) -> Adoptions {
  claim every item: Text {
    result.get(item) == if can_be_adopted(books, item) { wanted.get(item) } else { none }
  }

  var kept: Adoptions = Map()
  for item, team in wanted {
    if standing(books, item) == :adoptable { kept[item] = team }
  }

  kept
}

// Returns the bill with each adopted item as an ordinary charge of its team's.
pub fn with_adoptions(original: Bill, adoptions: Adoptions) -> Bill {
  claim if adoptions.size == 0 { identical(result, original) }

  Bill { ..original, charges: original.charges.map(charge => retagged(charge, adoptions)) }
}

fn retagged(charge: Charge, adoptions: Adoptions) -> Charge {
  team = adoptions.get(charge.origin.item) else return charge
  Charge { origin: charge.origin, cents: charge.cents, owner: :team(team) }
}
