expect months.map(month => month.label())
  == ["December", "January", "February", "March", "April", "May"]

expect weeks[25].label() == "the week of May 25"
expect months[0].previous() is none and weeks[0].previous() is none
expect months[3].previous() == months[2] and weeks[9].previous() == weeks[8]

// The week of March 30 has five days in April.
expect weeks[17].main_month() == months[4]

test "every day is in one month and one week, as a real calendar has them" {
  for day in 0..day_count {
    date = date_of(day)
    expect months.filter(it => it.has(day)).map(it => date_of(it.first())) == [date.with_day(1)]
    expect weeks.filter(it => it.has(day)).map(it => date_of(it.first())) == [date.monday()]
    expect is_weekend(day) == (date.weekday() >= 6)
  }
}
