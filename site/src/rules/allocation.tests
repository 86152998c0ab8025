import ./company { Owner }
import ./helpers { generated_meters, kubernetes_plan, meters_of, nodes }

fn routes(owner: Owner?, rows: [(Platform, Owner, Size)]) -> List<(Route, Int)> {
  allocate(nodes(3, owner, 900), Exchange(meters_of(rows))).map(it => (it.route, Int(it.cents)))
}

expect routes(:team(:media), []) == [(:direct(:media), 900)]
expect routes(none, [(:kubernetes, :team(:media), 5)]) == [(:untagged, 900)]

test "a cost goes through platforms that serve each other, and out by usage" {
  expect routes(:platform(:kubernetes), [
    (:kubernetes, :team(:search), 3), (:kubernetes, :team(:mobile), 1),
    (:kubernetes, :platform(:monitoring), 4),
    (:monitoring, :team(:media), 8), (:monitoring, :platform(:kubernetes), 8),
  ])
    == [
      (:shared(:kubernetes, :kubernetes, :search), 450),
      (:shared(:kubernetes, :kubernetes, :mobile), 150),
      (:shared(:kubernetes, :monitoring, :media), 300),
    ]
}

test "a platform with no readings, only zeros, or only its own use keeps its cost" {
  stranded: List<(Route, Int)> = [(:shared(:data_lake, :data_lake, none), 900)]
  expect routes(:platform(:data_lake), [(:kubernetes, :team(:search), 3)]) == stranded
  expect routes(:platform(:data_lake), [(:data_lake, :team(:search), 0)]) == stranded
  expect routes(:platform(:data_lake), [(:data_lake, :platform(:data_lake), 7)]) == stranded
}

test "what's passed to a platform with no readings stops there" {
  expect routes(:platform(:kubernetes), [
    (:kubernetes, :team(:search), 2), (:kubernetes, :platform(:legacy_vpn), 1),
  ])
    == [
      (:shared(:kubernetes, :kubernetes, :search), 600),
      (:shared(:kubernetes, :legacy_vpn, none), 300),
    ]
}

test "a circle that no team uses is unassigned" {
  expect routes(:platform(:kubernetes), [
    (:kubernetes, :platform(:data_lake), 3), (:data_lake, :platform(:kubernetes), 4),
  ]).map(((route, cents)) => (route.team(), cents)) == [(none, 900)]
}

test "a shared cost is unassigned only where no team was measured" (
  rows: List<(Platform, Owner, u32)>,
  first: Platform,
) {
  for share in allocate(nodes(3, :platform(first), 900), Exchange(generated_meters(rows))) {
    :shared(_, last, none) = share.route else continue
    expect not rows.any(
      ((platform, user, units)) => platform == last and user is :team(_) and units > 0
    )
  }
}

test "a platform's idle hours reach its users as unused prepaid" {
  meters = meters_of([(:kubernetes, :team(:search), 3), (:kubernetes, :team(:media), 1)])
  expect allocate(kubernetes_plan, Exchange(meters)).map(it => (it.kind(), Int(it.cents)))
    == [(:inherited, 450), (:inherited, 150), (:unused, 300), (:unused, 100)]
  expect allocate(kubernetes_plan, Exchange(Map())).map(it => it.kind())
    == [:unassigned, :unassigned]
}
