import ./season { Money }

test "cents are printed as a Money is" (cents: Int) {
  expect money(cents) == Money.units(cents).text().with_commas()
}

expect money(-5) == "-0.05"
