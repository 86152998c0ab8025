// A filter only chooses among shares that are already allocated. Allocation never sees it.
import ./company { Platform, Service, Team }
import ./share { Kind, Route, Share }

pub type Payer = team(Team) | nobody
pub type Lane = direct | platform(Platform) | untagged

// One thing that can be said of a share. Its intake is the lane that it was billed to, and its
// outlet is the lane that it left by.
pub type Facet = service(Service) | intake(Lane) | outlet(Lane) | payer(Payer) | kind(Kind)
pub type Dimension = service | intake | outlet | payer | kind

const lanes: List<Lane> =
  [Lane.direct] + Platform.all.map(it => Lane.platform(it)) + [Lane.untagged]

pub fn Dimension.facets(self) -> List<Facet> {
  match self {
    :service => Service.all.map(it => Facet.service(it))
    :intake => lanes.map(it => Facet.intake(it))
    :outlet => lanes.map(it => Facet.outlet(it))
    :payer => Team.all.map(it => Facet.payer(:team(it))) + [Facet.payer(:nobody)]
    :kind => Kind.all.map(it => Facet.kind(it))
  }
}

pub fn Dimension.facet_of(self, share: Share) -> Facet {
  match self {
    :service => :service(share.origin.service)
    :intake => :intake(intake(share.route))
    :outlet => :outlet(outlet(share.route))
    :payer => :payer(if share.route.team() is some(team) { :team(team) } else { :nobody })
    :kind => :kind(share.kind())
  }
}

fn intake(route: Route) -> Lane {
  match route {
    :direct(_) => :direct
    :untagged => :untagged
    :shared(first, _, _) => :platform(first)
  }
}

fn outlet(route: Route) -> Lane {
  if route is :shared(_, last, _) { :platform(last) } else { intake(route) }
}

pub fn Facet.dimension(self) -> Dimension {
  match self {
    :service(_) => :service
    :intake(_) => :intake
    :outlet(_) => :outlet
    :payer(_) => :payer
    :kind(_) => :kind
  }
}

pub fn Facet.label(self) -> Str {
  match self {
    :service(service) => service.label
    :intake(:platform(platform)) | :outlet(:platform(platform)) => platform.label
    :intake(:direct) => "A team"
    :outlet(:direct) => "No platform"
    :intake(:untagged) | :outlet(:untagged) => "No owner"
    :payer(:team(team)) => team.label
    :payer(:nobody) => "Unassigned"
    :kind(kind) => kind.label
  }
}

pub fn Facet.matches(self, share: Share) -> Bool {
  // The ledger's claims call this too, so they wouldn't notice a mistake in it.
  claim result == match self {
    :service(service) => share.origin.service == service
    :payer(:team(team)) => share.route.team() == team
    :payer(:nobody) => share.route.team() is none
    :kind(kind) => share.kind() == kind
    :intake(:direct) | :outlet(:direct) => share.route is :direct(_)
    :intake(:untagged) | :outlet(:untagged) => share.route is :untagged
    :intake(:platform(platform)) => share.route is :shared(first, _, _) and first == platform
    :outlet(:platform(platform)) => share.route is :shared(_, last, _) and last == platform
  }

  @dimension().facet_of(share) == self
}

pub data Filter { facets: List<Facet> = [] }

pub fn Filter.only(facet: Facet) -> Filter { Filter { facets: [facet] } }

pub fn Filter.matches(self, share: Share) -> Bool {
  claim result == every facet in @facets { facet.matches(share) }

  @facets.all(facet => facet.matches(share))
}

pub fn Filter.choice(self, dimension: Dimension) -> Facet? {
  @facets.first_where(facet => facet.dimension() == dimension)
}

pub fn Filter.team(self) -> Team? {
  if @choice(:payer) is some(:payer(:team(team))) { team } else { none }
}

pub fn Filter.without(self, dimension: Dimension) -> Filter {
  Filter { facets: @facets.filter(facet => facet.dimension() != dimension) }
}

// The facet takes the place of any other in its dimension.
pub fn Filter.choosing(self, facet: Facet) -> Filter {
  claim every other: Facet {
    result.facets.has(other)
      == (other == facet or (@facets.has(other) and other.dimension() != facet.dimension()))
  }

  Filter { facets: @without(facet.dimension()).facets + [facet] }
}

pub fn Filter.toggling(self, facet: Facet) -> Filter {
  if @facets.has(facet) { @without(facet.dimension()) } else { @choosing(facet) }
}
