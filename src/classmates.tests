test "classmates' lists depend on neither the player's list nor secrets that they lack" {
  day = Day.new(7)
  var other_day = Day.new(7)
  other_day.buy(player, :ask(:animal(4)))
  other_day.buy(player, :feed(4))
  expect collect_lists(day, [0]).apprentices[1..]
    == collect_lists(other_day, [5, 4, 3]).apprentices[1..]
}
