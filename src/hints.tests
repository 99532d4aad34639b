import ./cast { player }

const mittens: Animal = 0

fn notebook_with(mittens_ranking: Ranking, times_fed: Size) -> Notebook {
  var notebook = Notebook {}
  notebook.apprentices[player] = [1, 2, 0, 3, 4, 5]
  notebook.animals[mittens] = mittens_ranking
  notebook.times_fed[mittens] = times_fed
  notebook
}

test "the higher a cat puts an apprentice, the less she's guessed to want it" {
  notebook = notebook_with([5, 4, 3, 0, 2, 1], 0)
  var rng = random.new(1), totals = [0; class_size]
  for _ in 0..500 {
    guess = guess_wishes(notebook, player, edit rng)
    for seat in seats {
      totals[seat] += place(guess.apprentices[seat] else panic("a guess is missing"), mittens)
    }
  }

  expect totals[5] > totals[4] > totals[3] > totals[player] > totals[2] > totals[1]
}

test "the guesser's own feeding is taken out of a hint, as far as last place" {
  expect before_own_feeding(notebook_with([5, 0, 4, 3, 2, 1], 0), mittens, player)
    == [5, 0, 4, 3, 2, 1]
  expect before_own_feeding(notebook_with([5, 0, 4, 3, 2, 1], 2), mittens, player)
    == [5, 4, 3, 0, 2, 1]
  expect before_own_feeding(notebook_with([5, 4, 3, 2, 1, 0], 1), mittens, player)
    == [5, 4, 3, 2, 1, 0]
}

test "rankings that no deal could give are still guessed from" (
  seed: Int,
  guesser: Apprentice,
  is_known: [Bool; class_size],
  times_fed: [u8; class_size],
) {
  var rng = random.new(seed), notebook = Notebook {}
  for seat in seats {
    if is_known[seat] or seat == guesser { notebook.apprentices[seat] = rng.sample(seats, 6) }
    notebook.animals[seat] = rng.sample(seats, 6)
    notebook.times_fed[seat] = times_fed[seat]
  }

  guess = guess_wishes(notebook, guesser, edit rng)
  expect guess.apprentices.all(ranking => ranking is not none)
}
