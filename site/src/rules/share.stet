// A share is the part of one charge that reached one payer by one route.
import ./bill { Origin }
import ./company { Platform, Team }
import ./money { Cents }

// A shared cost is billed to the platform `first`, and handed to a team by `last`. They differ if
// one platform served another. With no team, the cost got no further than `last`.
pub type Route = direct(Team) | untagged | shared(first: Platform, last: Platform, team: Team?)

pub data Share { origin: Origin, route: Route, is_unused: Bool, cents: Cents }

pub table Kind | label: Str {
  direct       | "Direct"
  inherited    | "Inherited"
  unused       | "Unused prepaid"
  unassigned   | "Unassigned"
}

// Returns the team that pays, or none if the cost is unassigned.
pub fn Route.team(self) -> Team? {
  match self {
    :direct(team) => team
    :untagged => none
    :shared(_, _, team) => team
  }
}

pub fn Route.touches(self, platform: Platform) -> Bool {
  self is :shared(first, last, _) and (first == platform or last == platform)
}

pub fn Share.kind(self) -> Kind {
  claim (result == :unassigned) == (@route.team() is none)
  claim (result == :unused) == (@is_unused and @route.team() is not none)
  claim (result == :direct) == (not @is_unused and @route is :direct(_))
  claim (result == :inherited) == (not @is_unused and @route is :shared(_, _, some(_)))

  match @route {
    :untagged | :shared(_, _, none) => :unassigned
    _ if @is_unused => :unused
    :direct(_) => :direct
    :shared(_, _, _) => :inherited
  }
}
