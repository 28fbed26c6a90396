test "a percentage is rounded to the nearest, and a half goes up" {
  expect [percent(0, 1), percent(1, 3), percent(2, 3), percent(1, 8), percent(999, 999)]
    == ["0%", "33%", "67%", "13%", "100%"]
  expect [percent(1, 2000), percent(1, 2001), percent(2000, 3000)] == ["0.1%", "0.0%", "66.7%"]
  expect percent(Int.max_value(), Int.max_value()) == "100.0%"
}

test "a share has its counts and its percentage" {
  expect share(1, 1, "round") == "1 of 1 round (100%)"
  expect share(1500, 2000, "time") == "1,500 of 2,000 times (75.0%)"
}

test "sittings are named by their numbers" {
  expect sittings(3, 3) == "Sitting 3" and sittings(1, 2) == "Sittings 1 to 2"
  expect sittings(1000, 1000) == "Sitting 1,000" and sittings(1, 1996) == "Sittings 1 to 1,996"
}

fn told(cue: List<Mark>, action: Action) -> Text { sentence(Habit { cue, action }, "you") }

test "a habit reads as a sentence" {
  expect told([], :play(:tails)) == "Overall, you played tails."
  expect told([:won], :stay) == "After a win, you kept the same side."
  expect told([:lost, :lost], :switch) == "After two losses in a row, you switched sides."
  expect told([:stayed, :stayed], :switch)
    == "After the same side three times running, you switched sides."
  expect told([:heads, :heads, :tails], :play(:heads))
    == "After heads, heads and then tails, you played heads."
  expect told([:switched_and_lost, :switched_and_lost], :stay)
    == "After a losing switch and then a losing switch, you kept the same side."
}

test "a mark's words say what its columns do" {
  mark = each(Mark.all)
  words = one(mark)
  expect words.contains("heads") == (mark.side == :heads)
  expect words.contains("tails") == (mark.side == :tails)
  expect words.contains("switch") == (mark.is_switch == true)
  expect words.contains("repeat") == (mark.is_switch == false)
  expect words.contains("win") == (mark.is_win == true)
  expect words.contains("los") == (mark.is_win == false)
}

test "different habits have different sentences" (first: Habit, second: Habit) {
  expect (sentence(first, "you") == sentence(second, "you")) == (first == second)
}

test "different contexts have different phrases" {
  expect Set.of(contexts.all.map(context => context_phrase(context))).size == contexts.count
}
