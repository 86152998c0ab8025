fn read_query(query: Str) -> Selection {
  pairs = query.split('&').list()
  Selection.read(name => pairs.filter_map(pair => Text(try pair.strip_prefix("{name}="))).first())
}

expect read_query("bill=0&period=week-26&payer=nobody-we-know&kind=") == Selection {}

test "a selection is read back from its address" (sample: Sample, period: Period, facet: Facet) {
  chosen = Selection { sample, period, filter: Filter.only(facet) }
  expect read_query(chosen.query()) == chosen
}
