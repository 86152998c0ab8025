expect dollars(123_456_705) == "$1,234,567.05" and dollars(0) == "$0.00"
expect signed_dollars(-7) == "−$0.07" and signed_dollars(150) == "+$1.50"
expect percent(2, 3) == "67%" and percent(0, 0) == "0%" and percent(5, 5) == "100%"
expect percent(1, 1000) == "<1%" and percent(999, 1000) == ">99%"
expect growth(200, 250) == "▲ 25%" and growth(250, 200) == "▼ 20%"
expect growth(0, 5) == "new" and growth(0, 0) == "same"

expect [0, 42, 885_49, 999_50, 12_952_00].map(rough_dollars)
  == ["$0", "$0.42", "$885", "$1k", "$13k"]
