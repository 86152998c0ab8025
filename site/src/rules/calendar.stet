// The bill runs from December 2025 to May 2026, which is both six whole months and 26 whole weeks.
import time { Date }

pub const day_count = 182

// Days, weeks and months count from the start of the bill.
pub type Day = Int where 0 <= it < day_count
pub type Week = Int where 0 <= it < 26
pub type Month = Int where 0 <= it < 6
pub type Period = month(Month) | week(Week)

pub const months: List<Period> = List.filled_by(6, number => Period.month(number))
pub const weeks: List<Period> = List.filled_by(26, number => Period.week(number))

const first_date = Date { year: 2025, month: 12, day: 1 }
const month_starts = [0, 31, 62, 90, 121, 151, 182]

const month_names: List<Text> = [
  "January", "February", "March", "April", "May", "June", "July", "August", "September", "October",
  "November", "December",
]

pub fn date_of(day: Day) -> Date {
  first_date.plus_days(day) else panic("half a year later is still a date")
}

pub fn month_name(day: Day) -> Text { month_names[date_of(day).month - 1] }

pub fn day_label(day: Day) -> Text { "{month_name(day).first_bytes(3)} {date_of(day).day}" }

pub fn is_weekend(day: Day) -> Bool { day % 7 >= 5 }

pub fn Period.first(self) -> Day {
  match self {
    :month(number) => month_starts[number]
    :week(number) => number * 7
  }
}

pub fn Period.last(self) -> Day {
  match self {
    :month(number) => month_starts[number + 1] - 1
    :week(number) => number * 7 + 6
  }
}

pub fn Period.length(self) -> Int { @last() - @first() + 1 }

pub fn Period.days(self) -> List<Day> {
  List.filled_by(@length(), offset => Day(@first() + offset))
}

pub fn Period.has(self, day: Day) -> Bool { @first() <= day <= @last() }

pub fn Period.previous(self) -> Period? {
  match self {
    :month(number) => :month(try Month.of(number - 1))
    :week(number) => :week(try Week.of(number - 1))
  }
}

// Returns the month that has most of this period's days.
pub fn Period.main_month(self) -> Period {
  middle = (@first() + @last()) / 2
  months.first_where(month => month.has(middle)) else panic("the months cover every day")
}

pub fn Period.label(self) -> Text {
  match self {
    :month(_) => month_name(@first())
    :week(_) => "the week of {day_label(@first())}"
  }
}
