import ./registrar { Lists }

test "the crystal ball counts each outcome, and averages the points" {
  // Mittens would have the player on one day of the four, and Soot on three.
  both = Lists { apprentices: [[], [], [], [], [], []], animals: [[0], [0], [], [], [], []] }
  soot = Lists { ..both, animals: [[], [0], [], [], [], []] }
  neither = Lists { ..both, animals: [[], [], [], [], [], []] }
  outlook = Outlook {
    apprentice: player,
    ranking: [1, 0, 2, 3, 4, 5],
    days: [both, soot, soot, neither],
  }

  expect crystal_ball(outlook, [[0, 1], [2]]) == """
    THE CRYSTAL BALL (4 guesses at what you don't know)
      List  Soot  Mittens  Quill  Vesper  Pudding  Wart  nobody  Points
      M S    50%      25%      -       -        -     -     25%     6.8
      Q        -        -      -       -        -     -    100%     0.0
    """
}
