// What was taken back leaves no trace in the ceremony, the standings or the next day.
import server/scenarios
import /src/main { transcript, with_game }
import ./expected { new_notebook, opening, seed_7_wishes, term_opening }

// Seed 7's ceremony, if the player tempts Dulcie with Soot and then lists Pudding and Quill.
fn tempted_ceremony(spending: Str) -> Text {
  """
    THE TREATS
      You     {spending}
      Agnes   asked Mittens, asked Soot, fed Mittens, asked Vesper
      Briar   asked Wart, asked Mittens, fed Mittens, asked Vesper
      Cora    asked Mittens, asked Soot, fed Mittens, asked Quill
      Dulcie  asked Pudding, asked Soot, fed Soot, asked Quill
      Edith   asked Mittens, asked Soot, fed Soot, asked Wart

    THE LISTS
      You      Pudding, Quill (shortened)
                 truly: Pudding, Quill, Wart, Soot, Vesper, Mittens
      Agnes    Mittens, Soot, Vesper, Quill, Wart (shortened)
                 truly: Mittens, Soot, Vesper, Quill, Wart, Pudding
      Briar    Wart, Mittens, Vesper (shortened)
                 truly: Wart, Mittens, Vesper, Pudding, Quill, Soot
      Cora     Mittens, Soot, Quill, Pudding, Wart (shortened)
                 truly: Mittens, Soot, Quill, Pudding, Wart, Vesper
      Dulcie   Soot, Pudding, Quill, Mittens (shortened)
                 truly: Soot, Pudding, Quill, Mittens, Vesper, Wart
      Edith    Mittens, Soot, Wart, Quill (shortened)
                 truly: Mittens, Soot, Wart, Quill, Vesper, Pudding
      Mittens  You, Briar, Dulcie, Cora, Agnes, Edith
      Soot     Briar, You, Edith, Dulcie, Agnes, Cora
      Quill    Edith, Briar, Agnes, Cora, You, Dulcie
      Vesper   Edith, Cora, Dulcie, You, Agnes, Briar
      Pudding  Edith, Briar, Agnes, Cora, Dulcie, You
      Wart     Cora, You, Edith, Dulcie, Agnes, Briar

    THE PROPOSALS
      You proposed to Pudding, who croaked yes.
      Agnes proposed to Mittens, who purred yes.
      Briar proposed to Wart, who croaked yes.
      Cora proposed to Mittens, who purred yes and jilted Agnes.
        Agnes proposed to Soot, who purred yes.
      Dulcie proposed to Soot, who purred yes and jilted Agnes.
        Agnes proposed to Vesper, who hooted yes.
      Edith proposed to Mittens, who hissed no.
        Edith proposed to Soot, who purred yes and jilted Dulcie.
        Dulcie proposed to Pudding, who croaked yes and jilted you.
        You proposed to Quill, who hooted yes.

    No animal could trade up any further, so the matches stand.

    THE SCORES
          Apprentice  Familiar          True wish  Points  Familiar's points
      1.  Cora        Mittens the cat   1st            10                  3
      2.  Briar       Wart the toad     1st            10                  1
      3.  Edith       Soot the cat      2nd             7                  5
      4.  You         Quill the owl     2nd             7                  2
      4.  Dulcie      Pudding the toad  2nd             7                  2
      6.  Agnes       Vesper the owl    3rd             5                  2

    The Silver Broom goes to Cora.

    IN HINDSIGHT
      Honesty would have brought you Wart (5 points).
      No list would have earned you more than yours did.
    """
}

// The first ceremony of a two-day term on seed 7, if the player lists Pudding and Quill.
fn term_ceremony(spending: Str, quills_ranking: Str, quills_points: Int) -> Text {
  """
    THE TREATS
      You     {spending}
      Agnes   asked Mittens
      Briar   asked Wart, fed Wart, fed Wart
      Cora    asked Mittens, fed Mittens, fed Mittens
      Dulcie  asked Pudding, fed Pudding, fed Pudding
      Edith   asked Mittens

    THE LISTS
      You      Pudding, Quill (shortened)
                 truly: Pudding, Quill, Wart, Soot, Vesper, Mittens
      Agnes    Mittens, Soot, Vesper, Quill, Pudding (shortened)
                 truly: Mittens, Soot, Vesper, Quill, Wart, Pudding
      Briar    Wart, Mittens, Vesper, Pudding (shortened)
                 truly: Wart, Mittens, Vesper, Pudding, Quill, Soot
      Cora     Mittens, Soot, Quill, Pudding (shortened)
                 truly: Mittens, Soot, Quill, Pudding, Wart, Vesper
      Dulcie   Pudding, Soot, Quill, Wart, Mittens (shortened and reordered)
                 truly: Pudding, Soot, Quill, Mittens, Vesper, Wart
      Edith    Mittens, Soot, Wart, Quill, Vesper, Pudding (honest)
      Mittens  You, Cora, Dulcie, Briar, Agnes, Edith
      Soot     Briar, You, Edith, Dulcie, Agnes, Cora
      Quill    {quills_ranking}
      Vesper   Edith, Cora, Dulcie, You, Agnes, Briar
      Pudding  Edith, Briar, Dulcie, Agnes, Cora, You
      Wart     Cora, You, Edith, Briar, Dulcie, Agnes

    THE PROPOSALS
      You proposed to Pudding, who croaked yes.
      Agnes proposed to Mittens, who purred yes.
      Briar proposed to Wart, who croaked yes.
      Cora proposed to Mittens, who purred yes and jilted Agnes.
        Agnes proposed to Soot, who purred yes.
      Dulcie proposed to Pudding, who croaked yes and jilted you.
        You proposed to Quill, who hooted yes.
      Edith proposed to Mittens, who hissed no.
        Edith proposed to Soot, who purred yes and jilted Agnes.
        Agnes proposed to Vesper, who hooted yes.

    No animal could trade up any further, so the matches stand.

    THE SCORES
          Apprentice  Familiar          True wish  Points  Familiar's points
      1.  Cora        Mittens the cat   1st            10                  7
      2.  Dulcie      Pudding the toad  1st            10                  5
      3.  Briar       Wart the toad     1st            10                  3
      4.  Edith       Soot the cat      2nd             7                  5
      5.  You         Quill the owl     2nd             7                  {quills_points}
      6.  Agnes       Vesper the owl    3rd             5                  2

    The Silver Broom goes to Cora.

    IN HINDSIGHT
      Honesty would have brought you Quill (7 points).
      No list would have earned you more than yours did.
    """
}

// The standings after that ceremony, if she has kept two treats.
fn term_standings(quills_points: Int) -> Text {
  """
    THE STANDINGS (1 of 2 days played)
          Apprentice  Points  Familiars' points  Treats kept
      1.  Cora            10                  7            0
      2.  Dulcie          10                  5            0
      3.  Briar           10                  3            0
      4.  Edith            7                  5            4
      5.  You              7                  {quills_points}            2
      6.  Agnes            5                  2            4
    """
}

test "what was taken back isn't in the ceremony" with scenarios {
  with_game(() => {
    printed = transcript(
      "--seed 7",
      "ask Pudding\nask Dulcie\ntempt Dulcie Soot\nfeed Pudding\nundo\nsubmit Pudding Quill\n",
    )
    expect printed == """
      {opening(seed_7_wishes)}

      You have 5 treats. What now?
      Pudding takes the treat and confides: Edith, Briar, Agnes, Cora, Dulcie, You.

      You have 4 treats. What now?
      Dulcie takes the treat and confides: Pudding, Soot, Quill, Mittens, Vesper, Wart.

      You have 3 treats. What now?
      Dulcie warms to Soot: Soot, Pudding, Quill, Mittens, Vesper, Wart.

      You have 2 treats. What now?
      Pudding warms to you: Edith, Briar, Agnes, Cora, You, Dulcie.

      You have 0 treats. What now?
      You take back 2 treats from Pudding: Edith, Briar, Agnes, Cora, Dulcie, You.

      You have 2 treats. What now?
      {tempted_ceremony("asked Pudding, asked Dulcie, tempted Dulcie with Soot")}

      To play this again, use --seed 7.

      """
  })
}

test "the ceremony has every ask in its order, and nothing that was undone past one"
    with scenarios {
  with_game(() => {
    printed = transcript(
      "--seed 7",
      "ask Pudding\nfeed Pudding\nask Dulcie\ntempt Dulcie Soot\nundo\nundo\n"
        + "ask Quill\ntempt Dulcie Soot\nsubmit Pudding Quill\n",
    )
    expect printed == """
      {opening(seed_7_wishes)}

      You have 5 treats. What now?
      Pudding takes the treat and confides: Edith, Briar, Agnes, Cora, Dulcie, You.

      You have 4 treats. What now?
      Pudding warms to you: Edith, Briar, Agnes, Cora, You, Dulcie.

      You have 2 treats. What now?
      Dulcie takes the treat and confides: Pudding, Soot, Quill, Mittens, Vesper, Wart.

      You have 1 treat. What now?
      Dulcie warms to Soot: Soot, Pudding, Quill, Mittens, Vesper, Wart.

      You have 0 treats. What now?
      You take back 1 treat from Dulcie: Pudding, Soot, Quill, Mittens, Vesper, Wart.

      You have 1 treat. What now?
      You take back 2 treats from Pudding: Edith, Briar, Agnes, Cora, Dulcie, You.

      You have 3 treats. What now?
      Quill takes the treat and confides: Edith, Briar, Agnes, Cora, You, Dulcie.

      You have 2 treats. What now?
      Dulcie warms to Soot: Soot, Pudding, Quill, Mittens, Vesper, Wart.

      You have 1 treat. What now?
      {tempted_ceremony("asked Pudding, asked Dulcie, asked Quill, tempted Dulcie with Soot")}

      To play this again, use --seed 7.

      """
  })
}

test "treats that were taken back are kept, and a day that's handed in is final" with scenarios {
  with_game(() => {
    printed = transcript(
      "--seed 7 --days 2",
      "ask Quill\nfeed Quill\nfeed Quill\nundo\nsubmit Pudding Quill\n"
        + "undo\nnext\nundo\nstandings\nquit\n",
    )
    first_ceremony = term_ceremony(
      spending: "asked Quill, fed Quill",
      quills_ranking: "Edith, Briar, Agnes, You, Cora, Dulcie",
      quills_points: 3,
    )
    expect printed == """
      {term_opening(2, seed_7_wishes)}

      You have 5 treats. What now?
      Quill takes the treat and confides: Edith, Briar, Agnes, Cora, You, Dulcie.

      You have 4 treats. What now?
      Quill warms to you: Edith, Briar, Agnes, You, Cora, Dulcie.

      You have 2 treats. What now?
      Quill warms to you: Edith, Briar, You, Agnes, Cora, Dulcie.

      You have 0 treats. What now?
      You take back 2 treats from Quill: Edith, Briar, Agnes, You, Cora, Dulcie.

      You have 2 treats. What now?
      {first_ceremony}

      {term_standings(quills_points: 3)}

      Type next for day 2.
      Type next for day 2.

      DAY 2 OF 2

      {new_notebook("Vesper, Wart, Soot, Quill, Mittens, Pudding")}

      You have 7 treats. What now?
      There's nothing to take back.

      You have 7 treats. What now?
      {term_standings(quills_points: 3)}

      You have 7 treats. What now?
      You slip away before the term is over.

      To play this again, use --seed 7 --days 2.

      """
  })
}

test "the odds and the standings are as if a feeding behind two asks was never made"
    with scenarios {
  with_game(() => {
    printed = transcript(
      "--seed 7 --days 2",
      "ask Quill\nfeed Quill\nask Pudding\nask Wart\nundo\ntry Pudding Quill\n"
        + "submit Pudding Quill\nundo\nnext\nundo\nquit\n",
    )
    first_ceremony = term_ceremony(
      spending: "asked Quill, asked Pudding, asked Wart",
      quills_ranking: "Edith, Briar, Agnes, Cora, You, Dulcie",
      quills_points: 2,
    )
    expect printed == """
      {term_opening(2, seed_7_wishes)}

      You have 5 treats. What now?
      Quill takes the treat and confides: Edith, Briar, Agnes, Cora, You, Dulcie.

      You have 4 treats. What now?
      Quill warms to you: Edith, Briar, Agnes, You, Cora, Dulcie.

      You have 2 treats. What now?
      Pudding takes the treat and confides: Edith, Briar, Dulcie, Agnes, Cora, You.

      You have 1 treat. What now?
      Wart takes the treat and confides: Cora, You, Edith, Briar, Dulcie, Agnes.

      You have 0 treats. What now?
      You take back 2 treats from Quill: Edith, Briar, Agnes, Cora, You, Dulcie.

      You have 2 treats. What now?
      THE CRYSTAL BALL (200 guesses at what you don't know)
        List  Pudding  Quill  Wart  Soot  Vesper  Mittens  nobody  Points
        P Q      9.0%  55.5%     -     -       -        -   35.5%     4.8
        Classmates can surprise you, so neither 100.0% nor a dash is a promise.

      You have 2 treats. What now?
      {first_ceremony}

      {term_standings(quills_points: 2)}

      Type next for day 2.
      Type next for day 2.

      DAY 2 OF 2

      {new_notebook("Vesper, Wart, Soot, Quill, Mittens, Pudding")}

      You have 7 treats. What now?
      There's nothing to take back.

      You have 7 treats. What now?
      You slip away before the term is over.

      To play this again, use --seed 7 --days 2.

      """
  })
}
