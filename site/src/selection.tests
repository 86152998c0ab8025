import ./samples/catalog { Item }

fn read_query(query: Str) -> Selection { Selection.read(name => url.find_param(query, name)) }

expect read_query("bill=0&period=week-26&payer=nobody-we-know&kind=") == Selection {}

test "a selection is read back from its address" (sample: Sample, period: Period, facet: Facet) {
  chosen = Selection { sample, period, filter: Filter.only(facet) }
  expect read_query(chosen.query()) == chosen
}

test "so are its adoptions" (pairs: List<(Item, Team)>) {
  var chosen = Selection {}
  for (item, team) in pairs { chosen.adoptions[item.label] = team }

  expect read_query(chosen.query()) == chosen
}

test "an address keeps a charge's last real team, and drops what it can't read" {
  chosen = read_query("adopt=Disks:search,,Nodes,Disks:media,Logs:nobody,Disks:,Logs:media:search")
  expect chosen.query() == "bill=1&period=month-5&adopt=Disks%3Amedia"
}
