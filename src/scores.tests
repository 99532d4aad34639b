test "points follow the ranking, and going home alone earns none" {
  ranking: Ranking = [3, 1, 4, 0, 5, 2]
  expect ranking.map(seat => points(ranking, seat)) == [10, 7, 5, 3, 2, 1]
  expect points(ranking, none) == 0
}

test "a tie goes to the happier familiar, and is shared if they're as happy" {
  var wishes = Wishes { apprentices: [seats; class_size], animals: [seats; class_size] }
  wishes.apprentices[1] = [1, 0, 2, 3, 4, 5]
  wishes.apprentices[3] = [3, 0, 1, 2, 4, 5]
  wishes.animals[3] = [3, 0, 1, 2, 4, 5]
  pairs: [Seat?; class_size] = [0, 1, 2, 3, none, none]
  table_rows = standings(wishes, Matching { familiars: pairs, owners: pairs })
  expect table_rows.map(row => (row.rank, row.apprentice, row.score.own, row.score.familiar))
    == [(1, 0, 10, 10), (1, 3, 10, 10), (3, 1, 10, 7), (4, 2, 5, 5), (5, 4, 0, 0), (5, 5, 0, 0)]
}

test "points lead, familiars' points break a tie, and equals share a place in seat order" {
  totals = [(9, 40), (20, 3), (20, 4), (9, 40), (20, 4), (0, 0)].map(((own, familiar)) => Score {
    own,
    familiar,
  })

  expect ranked(totals).map(row => (row.rank, row.apprentice))
    == [(1, 2), (1, 4), (3, 1), (4, 0), (4, 3), (6, 5)]
  expect leaders(totals) == [2, 4]
}
