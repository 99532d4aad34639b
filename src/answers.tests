import ./classmates
import ./helpers { blank_notebook, played_term, single_day }

test "the crystal ball goes by the rankings that were paid for, and no others" {
  var day = single_day(7), notebook = blank_notebook()
  notebook.apprentices[player] = [4, 2, 5, 1, 3, 0]
  blind = strategy.imagine(notebook, player, day.dice[player])
  expect answer(edit day, :try_list([4, 2])) == pages.crystal_ball(blind, [[4, 2]])

  day.buy(player, :ask(:animal(4)))
  notebook.animals[4] = [5, 2, 1, 3, 4, 0]
  informed = strategy.imagine(notebook, player, day.dice[player])
  lists: List<List<cast.Animal>> = [
    [4, 2, 5, 1, 3, 0],
    [4, 2, 5, 1, 3],
    [4, 2, 5, 1],
    [4, 2, 5],
    [4, 2],
    [4],
  ]
  expect answer(edit day, :try_shortenings) == pages.crystal_ball(informed, lists)
  expect pages.crystal_ball(informed, lists) != pages.crystal_ball(blind, lists)
}

test "the standings are last evening's, whatever has been spent today" {
  last_evening = played_term(7, 5, 2)
  var day = Day.new(7, last_evening)
  classmates.spend_treats(edit day)
  day.buy(player, :ask(:animal(4)))
  expect answer(edit day, :standings) == pages.standings(last_evening)
  expect answer(edit day, :next) == "Hand in your list first."
}

test "whatever is typed, odds are never shown without the warning straight after their last row" (
  seed: Int,
  is_term: Bool,
  typed: [Command; 3],
) {
  var day = if is_term { Day.new(seed, played_term(seed, 5, 2)) } else { single_day(seed) }
  for command in typed {
    said = answer(edit day, command) else continue
    if command is not (:try_list(_) | :try_shortenings) {
      expect not said.contains("%")
      continue
    }

    // A title and a heading come first, and then a row for each list.
    row_count = if command is :try_list(_) { 1 } else { 6 }
    expect said.lines()[2 + row_count..]
      == ["  Classmates can surprise you, so neither 100.0% nor a dash is a promise."]
  }
}
