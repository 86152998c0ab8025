import ./bill { Origin }

const search = Facet.payer(:team(:search))
const media = Facet.payer(:team(:media))
const gpus = Facet.service(:gpus)

const nodes = Share {
  origin: Origin { day: 0, item: "Nodes", service: :gpus },
  route: :shared(:kubernetes, :monitoring, :search),
  is_unused: false,
  cents: 1,
}

expect Dimension.all.map(it => Text(it.facet_of(nodes).label()))
  == ["GPUs", "Kubernetes", "Monitoring", "Search", "Inherited"]

test "a share has to match every facet" {
  expect Filter {}.matches(nodes) and Filter { facets: [search, gpus] }.matches(nodes)
  expect not Filter { facets: [media, gpus] }.matches(nodes)
}

test "toggling replaces a choice of the same sort, and removes one that's already made" {
  filter = Filter {}.toggling(search).toggling(gpus)
  expect filter.toggling(media).facets == [gpus, media]
  expect filter.toggling(search).facets == [gpus]
}

test "any share has exactly one facet in each dimension" (any_share: Share, dimension: Dimension) {
  expect dimension.facets().count(facet => facet.matches(any_share)) == 1
}
