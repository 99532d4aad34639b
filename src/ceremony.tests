import ./cast { Seat, class_size }

test "each kind of event has its line, under the one that began its chain" {
  lists = Lists {
    apprentices: [[0, 4], [4, 0], [0], [2], [2], []],
    animals: [[1, 0], [], [4, 3], [], [0, 1], []],
  }

  expect proceedings(registrar.register(lists).events) == """
    THE PROPOSALS
      You proposed to Mittens, who purred yes.
      Agnes proposed to Pudding, who croaked yes.
      Briar proposed to Mittens, who hissed no.
        Briar had nobody left to ask.
      Cora proposed to Quill, who hooted yes.
      Dulcie proposed to Quill, who hooted yes and jilted Cora.
        Cora had nobody left to ask.
      Edith had nobody left to ask.

    THE ANIMALS TRADE UP
      Mittens jilted you to hold out for someone better.
        You proposed to Pudding, who croaked yes and jilted Agnes.
        Agnes proposed to Mittens, who purred yes.
    """
}

test "no event is left out" (lists: Lists) {
  events = registrar.register(lists).events
  printed = proceedings(events).lines().filter(line => line.starts_with(" "))
  expect printed.map(line => "{line.trim()}") == events.map(event => sentence(event))
}

test "the scoreboard has every apprentice and every animal" {
  var wishes = Wishes { apprentices: [seats; class_size], animals: [seats; class_size] }
  wishes.apprentices[1] = [1, 0, 2, 3, 4, 5]
  wishes.animals[1] = [1, 0, 2, 3, 4, 5]
  pairs: [Seat?; class_size] = [0, 1, 2, 3, 4, none]
  expect scoreboard(wishes, Matching { familiars: pairs, owners: pairs }) == """
    THE SCORES
          Apprentice  Familiar          True wish  Points  Familiar's points
      1.  You         Mittens the cat   1st            10                 10
      1.  Agnes       Soot the cat      1st            10                 10
      3.  Briar       Quill the owl     3rd             5                  5
      4.  Cora        Vesper the owl    4th             3                  3
      5.  Dulcie      Pudding the toad  5th             2                  2
      6.  Edith       nobody            -               0                  -
      Wart the toad stays in the basket, with 0 points.

    The Silver Broom goes to you and Agnes!
    """
}

test "a list is labeled by how it differs from the truth" {
  ranking: Ranking = [3, 1, 4, 0, 5, 2]
  expect honesty(ranking, ranking) == "honest"
  expect honesty(ranking, [3, 4]) == "shortened"
  expect honesty(ranking, [1, 3, 4, 0, 5, 2]) == "reordered"
  expect honesty(ranking, [1, 3]) == "shortened and reordered"
}

test "hindsight names a better list only if there was one" {
  // Mittens and Soot would swap the player and Agnes, unless the player leaves Soot out.
  var lists = Lists {
    apprentices: [seats, [1, 0], [], [], [], []],
    animals: [[1, 0], [0, 1], [], [], [], []],
  }

  expect hindsight(seats, lists) == """
    IN HINDSIGHT
      The best you could have had was Mittens (10 points), with this list:
      Mittens.
    """

  lists.apprentices[player] = [0, 5]
  expect hindsight(seats, lists) == """
    IN HINDSIGHT
      Honesty would have brought you Soot (7 points).
      No list would have earned you more than yours did.
    """
}

test "the Golden Cauldron goes to all in first place" {
  nobody = Lists { apprentices: [[]; class_size], animals: [[]; class_size] }
  last_day = Day.new(7, Term.after_day(Day.new(7, Term.new(2)), nobody))
  expect cauldron(Term.after_day(last_day, nobody))
    == "The Golden Cauldron goes to you, Agnes, Briar, Cora, Dulcie and Edith!"

  var lists = nobody
  lists.apprentices[2] = [0]
  lists.animals[0] = [2]
  expect cauldron(Term.after_day(last_day, lists)) == "The Golden Cauldron goes to Briar."
}
