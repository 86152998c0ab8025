expect dollars(123_456_705) == "$1,234,567.05" and dollars(0) == "$0.00"
expect signed_dollars(-7) == "−$0.07" and signed_dollars(150) == "+$1.50"
expect percent(2, 3) == "67%" and percent(0, 0) == "0%" and percent(5, 5) == "100%"
expect percent(1, 1000) == "<1%" and percent(999, 1000) == ">99%"
expect growth(200, 250) == "▲ 25%" and growth(250, 200) == "▼ 20%"
expect growth(0, 5) == "new" and growth(0, 0) == "same"

expect [0, 42, 885_49, 999_50, 12_952_00].map(rough_dollars)
  == ["$0", "$0.42", "$885", "$1k", "$13k"]

expect units_a_day(70, 7) == "10" and units_a_day(71, 7) == "10.14" and units_a_day(0, 7) == "0"
expect units_a_day(1, 31) == "0.03226" and units_a_day(1_200_000, 31) == "38,710"
expect unit_price(140_00, 70) == "$2.00" and unit_price(100_00, 7000) == "$0.01429"
expect unit_price(0, 5) == "$0.00" and unit_price(0, 0) == "no price"

type Positive = u32 where it > 0

test "a change of 1% shows, in a price or in units of any size" (amount: Positive, over: Positive) {
  (before, now) = (Int(amount) * 100, Int(amount) * each(99, 101))
  expect unit_price(before, over) != unit_price(now, over)
  expect units_a_day(before, over) != units_a_day(now, over)
}
