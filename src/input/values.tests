expect name("\u{3000}青木 鉄鋼 ") == "青木 鉄鋼"
expect yen("1,200,000") == 1_200_000 and yen("1200000") == 1_200_000 and yen("-1,500") == -1500

test "a name is one visible line" {
  expect name(each("", " ", "a\nb", "a\tb")) fails Mistake { .. }
}

test "an amount is whole yen" {
  expect yen(each("", "1.5", "1,20", ",120", "1e3", "9223372036854775808")) fails Mistake { .. }
}
