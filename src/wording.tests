test "a percentage is rounded to the nearest, and a half goes up" {
  expect [percent(0, 1), percent(1, 3), percent(2, 3), percent(1, 8), percent(999, 999)]
    == ["0%", "33%", "67%", "13%", "100%"]
  expect [percent(1, 2000), percent(1, 2001), percent(2000, 3000)] == ["0.1%", "0.0%", "66.7%"]
  expect percent(Int.max_value(), Int.max_value()) == "100.0%"
}

test "a share has its counts and its percentage" {
  expect share(1, 1, "round") == "1 of 1 round (100%)"
  expect share(1500, 2000, "time") == "1,500 of 2,000 times (75.0%)"
}
