import random
import ./helpers { blank_notebook, played_term }
import ./registrar { Lists }
import ./strategy

test "the crystal ball counts each outcome, and averages the points" {
  // Mittens would have the player on one day of the four, and Soot on three.
  both = Lists { apprentices: [[], [], [], [], [], []], animals: [[0], [0], [], [], [], []] }
  soot = Lists { ..both, animals: [[], [0], [], [], [], []] }
  neither = Lists { ..both, animals: [[], [], [], [], [], []] }
  outlook = Outlook {
    apprentice: player,
    ranking: [1, 0, 2, 3, 4, 5],
    days: [both, soot, soot, neither],
  }

  expect crystal_ball(outlook, [[0, 1], [2]]) == """
    THE CRYSTAL BALL (4 guesses at what you don't know)
      List   Soot  Mittens  Quill  Vesper  Pudding  Wart  nobody  Points
      M S   50.0%    25.0%      -       -        -     -   25.0%     6.8
      Q         -        -      -       -        -     -  100.0%     0.0
      Classmates can surprise you, so neither 100.0% nor a dash is a promise.
    """
}

test "the crystal ball's odds are just the shares of its guesses, so they add up to 100%" (
  seed: Int,
  list: List<Animal>,
) {
  var notebook = blank_notebook()
  notebook.apprentices[player] = seats
  outlook = strategy.imagine(notebook, player, random.new(seed))
  outcomes = outlook.outcomes(list)
  cells = crystal_ball(outlook, [list]).lines()[2].words().list().last_items(8)[..7]
  odds = cells.map(cell => if cell == "-" { some(0.0) } else { cell.trim_suffix("%").to_float() })
  columns_familiars: [Animal?] = [0, 1, 2, 3, 4, 5, none]
  for at, familiar in columns_familiars {
    guesses = outcomes.count(outcome => outcome == familiar)
    expect odds[at] == 100.0 * F64(guesses) / F64(outcomes.size)
  }
}

test "the standings add up the days, and show what each apprentice kept" {
  expect standings(played_term(7, 5, 2)) == """
    THE STANDINGS (2 of 5 days played)
          Apprentice  Points  Familiars' points  Treats kept
      1.  Edith           17                 12            0
      2.  Briar           13                 17            2
      3.  Agnes           13                 12            2
      4.  Cora            11                 14            4
      5.  You              7                 17           10
      6.  Dulcie           7                 10            0
    """
}

test "a later morning has just its heading and the notebook" {
  notebook = Notebook { term: played_term(7, 5, 1) }
  expect morning(notebook) == "DAY 2 OF 5\n\n{notebook_page(notebook)}"
}
