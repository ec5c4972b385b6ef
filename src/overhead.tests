test "overhead on the spending alone" {
  terms = Terms { rate: 150_000 }
  expect terms.overhead_on(1000) == 150
  expect terms.largest_base(1150) == 1000
}

test "overhead on the total including overhead" {
  terms = Terms { rate: 150_000, basis: :total }
  expect terms.overhead_on(850) == 150
  expect terms.overhead_on(1000) == 176.47
  expect terms.largest_base(1000) == 850
}

test "half a cent rounds up" {
  terms = Terms { rate: 100_000 }
  expect terms.overhead_on(0.04) == 0
  expect terms.overhead_on(0.05) == 0.01
  expect terms.largest_base(0.05) == 0.04
}

test "spending past the cap bears no more overhead" {
  terms = Terms { rate: 100_000, cap: 50 }
  expect terms.overhead_on(400) == 40
  expect terms.overhead_on(900) == 50
  expect terms.largest_base(440) == 400
  expect terms.largest_base(1000) == 950
}

test "the largest budget doesn't overflow, even at the highest rate" {
  budget: Amount = Usd.units(Int.max_value())
  expect Terms { rate: 0 }.largest_base(budget) == budget
  expect Terms { rate: whole - 1, basis: :total }.largest_base(budget) == 92_233_720_368.54
}
