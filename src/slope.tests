const one_in_twelve = Slope { rise: 1, run: 12 }

test "a slope at the limit passes, and one a millimeter shorter doesn't" {
  expect Slope { rise: 760, run: 9120 }.is_within(one_in_twelve)
  expect not Slope { rise: 760, run: 9119 }.is_within(one_in_twelve)
}

test "slopes that floating point would call equal are told apart" {
  most = Int.max_value()
  gentler = Slope { rise: most - 2, run: most - 1 }
  steeper = Slope { rise: most - 1, run: most }
  expect gentler.is_within(steeper) and not steeper.is_within(gentler)
}

test "a slope reads back as it's shown" (slope: Slope) { expect parse_slope("{slope}") == slope }

test "only two whole numbers make a ratio, and the run can't be 0" {
  text = each("", "1", "1:", ":12", "1:0", "-1:12", "1:12.5", "1:2:3", "1:9223372036854775808")
  expect parse_slope(text) is none
}

fn percent(hundredths: Length) -> Slope {
  Slope { rise: hundredths, run: 10_000, is_percent: true }
}

test "a percent is read exactly, and shown with no needless zeros" {
  (text, hundredths, shown) = each(
    ("2.5%", 250, "2.5%"),
    ("2.05%", 205, "2.05%"),
    ("3.50%", 350, "3.5%"),
    ("4.0%", 400, "4%"),
    ("0.00%", 0, "0%"),
    ("0.07%", 7, "0.07%"),
    ("10%", 1000, "10%"),
    ("100.00%", 10_000, "100%"),
    ("000000000000000000000007.10%", 710, "7.1%"),
    ("123456%", 12_345_600, "123456%"),
    ("92233720368547758.07%", Int.max_value(), "92233720368547758.07%"),
  )
  expect parse_slope(text) == percent(hundredths) and "{percent(hundredths)}" == shown
}

test "every percent up to 200 reads back as it's shown" {
  for hundredths in 0..=20_000 {
    expect parse_slope("{percent(hundredths)}") == percent(hundredths)
  }
}

test "a badly written percent is refused" {
  for text in [
    ".5%", "5.%", "-2%", "2.083%", "2.5", "%", ".%", "+2%", "2.500%", "2,5%", "2.-5%", "2.+5%",
    "1.2.%", "2..5%", "2%%", "%2", "2%5", "1e1%", "1_0%", "1:12%", "1%:12", "?%", "2 %", "２%",
    "2％", "92233720368547758.08%", "92233720368547759%", "9223372036854775808%",
  ] {
    expect parse_slope(text) is none
  }
}

test "a percent and a ratio are compared exactly" {
  expect percent(833).is_within(one_in_twelve) and not percent(834).is_within(one_in_twelve)
  expect not one_in_twelve.is_within(percent(833))

  one_in_twenty = Slope { rise: 1, run: 20 }
  expect percent(500).is_within(one_in_twenty) and one_in_twenty.is_within(percent(500))
}
