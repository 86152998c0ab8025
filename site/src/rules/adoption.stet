// A team can adopt a charge that nobody pays, which then counts as tagged to it.
import ./bill { Bill, Charge, total_usage }
import ./company { Team }
import ./ledger { Ledger }
import ./share { Share }

// Each adopted item's one team.
pub type Adoptions = Map<Text, Team>

// A shared cost with no recorded usage has to stay unassigned, so it's `unmetered` and not
// `adoptable`, though no team pays it.
pub type Standing = adoptable | unknown | paid | unmetered

// `books` has no adoptions in it, so an adopted item can still go to another team.
pub fn standing(books: Ledger, item: Str) -> Standing {
  entries = books.entries.filter(entry => entry.charge.origin.item == item)
  if entries.is_empty() { return :unknown }
  if entries.any(entry => entry.shares.any(it => it.route.team() is not none)) { return :paid }
  if entries.any(entry => entry.shares.any(it => is_unmetered(it, books.bill))) {
    return :unmetered
  }

  :adoptable
}

fn is_unmetered(share: Share, original: Bill) -> Bool {
  share.route is :shared(_, last, _)
    and total_usage(original.meters_on(share.origin.day), last) == 0
}

pub fn allowed(books: Ledger, wanted: Adoptions) -> Adoptions {
  var kept: Adoptions = Map()
  for item, team in wanted {
    if standing(books, item) == :adoptable { kept[item] = team }
  }

  kept
}

// Returns the bill with each adopted item as an ordinary charge of its team's.
pub fn with_adoptions(original: Bill, adoptions: Adoptions) -> Bill {
  Bill { ..original, charges: original.charges.map(charge => retagged(charge, adoptions)) }
}

fn retagged(charge: Charge, adoptions: Adoptions) -> Charge {
  team = adoptions.get(charge.origin.item) else return charge
  Charge { origin: charge.origin, cents: charge.cents, owner: :team(team) }
}
