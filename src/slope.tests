const one_in_twelve = Slope { rise: 1, run: 12 }

test "a slope at the limit passes, and one a millimeter shorter doesn't" {
  expect Slope { rise: 760, run: 9120 }.is_within(one_in_twelve)
  expect not Slope { rise: 760, run: 9119 }.is_within(one_in_twelve)
}

test "slopes that floating point would call equal are told apart" {
  most = Int.max_value()
  gentler = Slope { rise: most - 2, run: most - 1 }
  steeper = Slope { rise: most - 1, run: most }
  expect gentler.is_within(steeper) and not steeper.is_within(gentler)
}

test "a slope reads back as it's shown" (slope: Slope) { expect parse_slope("{slope}") == slope }

test "only two whole numbers make a slope, and the run can't be 0" {
  text =
    each("", "1", "1:", ":12", "1:0", "-1:12", "1:12.5", "8%", "1:2:3", "1:9223372036854775808")
  expect parse_slope(text) is none
}
