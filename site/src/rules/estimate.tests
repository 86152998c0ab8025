import ./helpers { meters_of }

// Monitoring records 100 units more than the day's number, and zero on the days that it's out.
fn bill_with_outages(out: [Int]) -> Bill {
  var meters = Map<Day, Meters>()
  for day in 0..day_count {
    meters[day] = meters_of([
      (:monitoring, :team(:search), if out.has(day) { 0 } else { 100 + day }),
      (:kubernetes, :team(:search), 500 + day),
    ])
  }

  Bill { charges: [], meters }
}

fn units_on(original: Bill, platform: Platform, day: Day) -> Int {
  total_usage(without_outages(original).meters_on(day), platform)
}

test "an outage takes the nearest earlier same weekday, even if a later one is nearer" {
  original = bill_with_outages([17, 24, 31])
  expect units_on(original, :monitoring, each(17, 24, 31)) == 110
}

test "with no earlier readings, it takes the nearest later ones" {
  expect units_on(bill_with_outages([3, 10]), :monitoring, each(3, 10)) == 117
}

test "with neither, it stays unmetered" {
  original = bill_with_outages(List.filled_by(26, week => week * 7 + 6))
  expect units_on(original, :monitoring, each(6, 90, 181)) == 0
  expect units_on(original, :legacy_vpn, 40) == 0
}

test "the day's other meters keep their own readings" {
  expect units_on(bill_with_outages([17]), :kubernetes, 17) == 517
}

test "a day that's missing altogether is filled in" {
  var original = bill_with_outages([])
  _ = original.meters.swap_remove(181)
  expect units_on(original, :monitoring, 181) == 274 and units_on(original, :kubernetes, 181) == 674
}
