test "classmates' lists depend on neither the player's list nor secrets that they lack" {
  day = Day.new(7)
  var other_day = Day.new(7)
  other_day.buy(player, :ask(:animal(4)))
  other_day.buy(player, :feed(4))
  expect collect_lists(day, [0]).apprentices[1..]
    == collect_lists(other_day, [5, 4, 3]).apprentices[1..]
}

test "classmates spend all their treats on what's allowed, and none of the player's" (seed: Int) {
  var day = Day.new(seed)
  spend_treats(edit day)
  expect classmates.all(classmate => day.treats_left(classmate) == 0)
  expect day.treats_left(player) == 5
}

test "a classmate asks her two favorites, and feeds the likelier one until she's first" {
  var notebook = Notebook {}
  notebook.apprentices[1] = [3, 4, 0, 1, 2, 5]
  expect next_purchase(notebook, 1, 6) == :ask(:animal(3))
  notebook.animals[3] = [0, 2, 3, 1, 4, 5]
  expect next_purchase(notebook, 1, 5) == :ask(:animal(4))
  notebook.animals[4] = [0, 1, 2, 3, 4, 5]
  expect next_purchase(notebook, 1, 4) == :feed(4)
  notebook.animals[4] = [1, 0, 2, 3, 4, 5]
  expect next_purchase(notebook, 1, 2) == :feed(3)
  expect next_purchase(notebook, 1, 1) == :ask(:animal(0))
  expect next_purchase(notebook, 1, 0) is none
}
