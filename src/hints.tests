import ./cast { player }
import ./helpers { blank_notebook, idle_term }
import ./term { Term }

const mittens: Animal = 0

fn notebook_with(mittens_ranking: Ranking, times_fed: Size) -> Notebook {
  var notebook = blank_notebook()
  notebook.apprentices[player] = [1, 2, 0, 3, 4, 5]
  notebook.animals[mittens] = mittens_ranking
  notebook.times_fed[mittens] = times_fed
  notebook
}

test "the higher a cat puts an apprentice, the less she's guessed to want it" {
  notebook = notebook_with([5, 4, 3, 0, 2, 1], 0)
  var rng = random.new(1), totals = [0; class_size]
  for _ in 0..500 {
    guess = guess_wishes(notebook, player, edit rng)
    for seat in seats {
      totals[seat] += place(guess.apprentices[seat] else panic("a guess is missing"), mittens)
    }
  }

  expect totals[5] > totals[4] > totals[3] > totals[player] > totals[2] > totals[1]
}

test "the guesser's own feeding is taken out of a hint, as far as last place" {
  expect before_own_feeding(notebook_with([5, 0, 4, 3, 2, 1], 0), mittens, player)
    == [5, 0, 4, 3, 2, 1]
  expect before_own_feeding(notebook_with([5, 0, 4, 3, 2, 1], 2), mittens, player)
    == [5, 4, 3, 0, 2, 1]
  expect before_own_feeding(notebook_with([5, 4, 3, 2, 1, 0], 1), mittens, player)
    == [5, 4, 3, 2, 1, 0]
}

test "rankings that no deal could give are still guessed from" (
  seed: Int,
  guesser: Apprentice,
  is_known: [Bool; class_size],
  times_fed: [u8; class_size],
) {
  var rng = random.new(seed), notebook = Notebook { term: each(Term.new(1), idle_term(0, 5, 4)) }
  for seat in seats {
    if is_known[seat] or seat == guesser { notebook.apprentices[seat] = rng.sample(seats, 6) }
    notebook.animals[seat] = rng.sample(seats, 6)
    notebook.times_fed[seat] = times_fed[seat]
  }

  guess = guess_wishes(notebook, guesser, edit rng)
  expect guess.apprentices.all(ranking => ranking is not none)
}

// How many of 2,000 guesses give each apprentice Mittens as her first wish.
fn admirers(notebook: Notebook) -> [Int; class_size] {
  var rng = random.new(1), counts = [0; class_size]
  for _ in 0..2000 {
    for seat, ranking in guess_wishes(notebook, player, edit rng).apprentices {
      if ranking is some(wished) and wished[0] == mittens { counts[seat] += 1 }
    }
  }

  counts
}

test "a high place hints more at a first wish if the standings show the treats for a long climb" {
  // Briar is first, and Agnes second.
  notebook = notebook_with([2, 1, 3, 0, 4, 5], 0)
  poor = admirers(Notebook { ..notebook, term: Term.new(5) })
  rich = admirers(Notebook { ..notebook, term: idle_term(0, 5, 2) })
  for seat in [1, 2] { expect rich[seat] > 4 * poor[seat] and rich[seat] > 200 }
}

test "a ranking that the classmates' habits can't explain rules no guess out" {
  // With her treats, Briar would have climbed from last place if Mittens were her first wish.
  notebook = Notebook { ..notebook_with([1, 3, 0, 4, 5, 2], 0), term: idle_term(0, 5, 2) }
  expect 0 < admirers(notebook)[2] < 200
}
