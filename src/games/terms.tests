// Terms of several days, with their standings and the Golden Cauldron.
import server/scenarios
import /src/main { transcript, with_game }
import ./expected { new_notebook, opening, seed_7_wishes, term_opening, term_rules }

test "a term has its own opening, standings and rules" with scenarios {
  with_game(() => {
    printed = transcript("--days 3 --seed 7", "standings\nrules\nnext\nquit\n")
    expect printed == """
      {term_opening(3, seed_7_wishes)}

      You have 5 treats. What now?
      THE STANDINGS (0 of 3 days played)
            Apprentice  Points  Familiars' points  Treats kept
        1.  You              0                  0            0
        1.  Agnes            0                  0            0
        1.  Briar            0                  0            0
        1.  Cora             0                  0            0
        1.  Dulcie           0                  0            0
        1.  Edith            0                  0            0

      You have 5 treats. What now?
      {term_rules}

      You have 5 treats. What now?
      Hand in your list first.

      You have 5 treats. What now?
      You slip away before the term is over.

      To play this again, use --seed 7 --days 3.

      """
  })
}

test "the standings don't show today's spending" with scenarios {
  with_game(() => {
    printed =
      transcript("--seed 33 --days 2", "ask Wart\nask Quill\nask Pudding\nask Vesper\nstandings\n")
    expect printed == """
      {term_opening(2, "Quill, Pudding, Mittens, Wart, Soot, Vesper")}

      You have 5 treats. What now?
      Wart takes the treat and confides: Dulcie, Agnes, You, Cora, Briar, Edith.

      You have 4 treats. What now?
      Quill takes the treat and confides: Edith, Dulcie, Cora, Briar, Agnes, You.

      You have 3 treats. What now?
      Pudding takes the treat and confides: Agnes, Edith, Briar, Dulcie, You, Cora.

      You have 2 treats. What now?
      Vesper takes the treat and confides: Cora, You, Briar, Dulcie, Edith, Agnes.

      You have 1 treat. What now?
      THE STANDINGS (0 of 2 days played)
            Apprentice  Points  Familiars' points  Treats kept
        1.  You              0                  0            0
        1.  Agnes            0                  0            0
        1.  Briar            0                  0            0
        1.  Cora             0                  0            0
        1.  Dulcie           0                  0            0
        1.  Edith            0                  0            0

      You have 1 treat. What now?
      You slip away before the term is over.

      To play this again, use --seed 33 --days 2.

      """
  })
}

test "nobody can borrow from a later day" with scenarios {
  with_game(() => {
    printed = transcript(
      "--seed -40 --days 30",
      "ask Vesper\nfeed Vesper\nfeed Vesper\nfeed Vesper\nquit\n",
    )
    expect printed == """
      {term_opening(30, "Vesper, Pudding, Quill, Wart, Soot, Mittens")}

      You have 5 treats. What now?
      Vesper takes the treat and confides: Briar, Dulcie, Agnes, Cora, You, Edith.

      You have 4 treats. What now?
      Vesper warms to you: Briar, Dulcie, Agnes, You, Cora, Edith.

      You have 2 treats. What now?
      Vesper warms to you: Briar, Dulcie, You, Agnes, Cora, Edith.

      You have 0 treats. What now?
      You don't have enough treats for that.

      You have 0 treats. What now?
      You slip away before the term is over.

      To play this again, use --seed -40 --days 30.

      """
  })
}

test "between days, only next and quit do anything" with scenarios {
  with_game(() => {
    input = "submit p\n\nstandings\nask p\nsubmit p\ndance\n{each("", "quit\nnext\n")}"
    printed = transcript("--seed 7 --days 3", input)
    prompts = "Type next for day 2.\n".repeat(6)
    expect printed.count("THE STANDINGS") == 1
    expect printed.ends_with("""


      {prompts}You slip away before the term is over.

      To play this again, use --seed 7 --days 3.

      """)
  })
}

test "a term goes from evening to morning, and ends with the Golden Cauldron" with scenarios {
  with_game(() => {
    printed = transcript("--seed 7 --days 2", "ask p\nsubmit p\nnext\nsubmit s\nnext\n")
    expect printed.count("The Silver Broom goes to") == 2
    expect printed.count("IN HINDSIGHT") == 2 and printed.count("COMMANDS") == 1
    expect printed.contains("\n\nType next for day 2.\n\nDAY 2 OF 2\n\nYOUR NOTEBOOK")
    expect printed.contains("  Wart the toad     ?\n\nYou have 9 treats. What now?\nTHE TREATS")
    last_words =
      printed.cut_text(".\n\nTHE STANDINGS (2 of 2 days played)\n").1 else panic("no standings")
    expect last_words.lines()[7..] == [
      "",
      "The Golden Cauldron goes to {last_words.lines()[1].words().get(1) else "nobody"}.",
      "",
      "To play this again, use --seed 7 --days 2.",
    ]
  })
}

test "a term of one day is the single day" with scenarios {
  with_game(() => {
    input = "standings\nnext\nsubmit Pudding Quill\n"
    printed = transcript("--seed 7 --days 1", input)
    expect printed == transcript("--seed 7", input)
    expect printed == """
      {opening(seed_7_wishes)}

      You have 5 treats. What now?
      There's no command "standings". Type help to see them.

      You have 5 treats. What now?
      There's no command "next". Type help to see them.

      You have 5 treats. What now?
      THE TREATS
        You     spent none
        Agnes   asked Mittens, asked Soot, fed Mittens, asked Vesper
        Briar   asked Wart, asked Mittens, fed Mittens, asked Vesper
        Cora    asked Mittens, asked Soot, fed Mittens, asked Quill
        Dulcie  asked Pudding, asked Soot, fed Soot, asked Quill
        Edith   asked Mittens, asked Soot, fed Soot, asked Wart

      THE LISTS
        You      Pudding, Quill (shortened)
                   truly: Pudding, Quill, Wart, Soot, Vesper, Mittens
        Agnes    Mittens, Soot, Vesper, Quill, Wart (shortened)
                   truly: Mittens, Soot, Vesper, Quill, Wart, Pudding
        Briar    Wart, Mittens, Vesper (shortened)
                   truly: Wart, Mittens, Vesper, Pudding, Quill, Soot
        Cora     Mittens, Soot, Quill, Pudding, Wart (shortened)
                   truly: Mittens, Soot, Quill, Pudding, Wart, Vesper
        Dulcie   Pudding, Soot, Quill, Mittens (shortened)
                   truly: Pudding, Soot, Quill, Mittens, Vesper, Wart
        Edith    Mittens, Soot, Wart, Quill (shortened)
                   truly: Mittens, Soot, Wart, Quill, Vesper, Pudding
        Mittens  You, Briar, Dulcie, Cora, Agnes, Edith
        Soot     Briar, You, Edith, Dulcie, Agnes, Cora
        Quill    Edith, Briar, Agnes, Cora, You, Dulcie
        Vesper   Edith, Cora, Dulcie, You, Agnes, Briar
        Pudding  Edith, Briar, Agnes, Cora, Dulcie, You
        Wart     Cora, You, Edith, Dulcie, Agnes, Briar

      THE PROPOSALS
        You proposed to Pudding, who croaked yes.
        Agnes proposed to Mittens, who purred yes.
        Briar proposed to Wart, who croaked yes.
        Cora proposed to Mittens, who purred yes and jilted Agnes.
          Agnes proposed to Soot, who purred yes.
        Dulcie proposed to Pudding, who croaked yes and jilted you.
          You proposed to Quill, who hooted yes.
        Edith proposed to Mittens, who hissed no.
          Edith proposed to Soot, who purred yes and jilted Agnes.
          Agnes proposed to Vesper, who hooted yes.

      No animal could trade up any further, so the matches stand.

      THE SCORES
            Apprentice  Familiar          True wish  Points  Familiar's points
        1.  Cora        Mittens the cat   1st            10                  3
        2.  Dulcie      Pudding the toad  1st            10                  2
        3.  Briar       Wart the toad     1st            10                  1
        4.  Edith       Soot the cat      2nd             7                  5
        5.  You         Quill the owl     2nd             7                  2
        6.  Agnes       Vesper the owl    3rd             5                  2

      The Silver Broom goes to Cora.

      IN HINDSIGHT
        Honesty would have brought you Wart (5 points).
        No list would have earned you more than yours did.

      To play this again, use --seed 7.

      """
  })
}

test "the player's familiars win her the Golden Cauldron on a tie" with scenarios {
  with_game(() => {
    printed = transcript(
      "--seed 1 --days 2",
      "submit Pudding Vesper\nNEXT please\nask Mittens\nfeed Mittens\nfeed Mittens\n"
        + "feed Mittens\nfeed Mittens\nsubmit Mittens\n",
    )
    expect printed == """
      {term_opening(2, "Pudding, Vesper, Mittens, Quill, Wart, Soot")}

      You have 5 treats. What now?
      THE TREATS
        You     spent none
        Agnes   asked Mittens, fed Mittens
        Briar   asked Wart, fed Wart, fed Wart
        Cora    asked Mittens
        Dulcie  asked Quill, fed Quill, fed Quill
        Edith   asked Mittens

      THE LISTS
        You      Pudding, Vesper (shortened)
                   truly: Pudding, Vesper, Mittens, Quill, Wart, Soot
        Agnes    Mittens, Quill, Pudding (shortened)
                   truly: Mittens, Quill, Wart, Pudding, Soot, Vesper
        Briar    Wart, Pudding, Soot (shortened)
                   truly: Wart, Pudding, Soot, Mittens, Quill, Vesper
        Cora     Mittens, Soot, Vesper, Pudding, Wart, Quill (honest)
        Dulcie   Quill, Mittens, Vesper, Wart (shortened)
                   truly: Quill, Mittens, Vesper, Wart, Soot, Pudding
        Edith    Mittens, Wart, Vesper, Pudding, Soot, Quill (honest)
        Mittens  Briar, Agnes, You, Dulcie, Cora, Edith
        Soot     You, Agnes, Edith, Dulcie, Briar, Cora
        Quill    Edith, Cora, Dulcie, You, Briar, Agnes
        Vesper   Briar, Agnes, Edith, You, Dulcie, Cora
        Pudding  Cora, Edith, Dulcie, Agnes, You, Briar
        Wart     Cora, You, Agnes, Briar, Edith, Dulcie

      THE PROPOSALS
        You proposed to Pudding, who croaked yes.
        Agnes proposed to Mittens, who purred yes.
        Briar proposed to Wart, who croaked yes.
        Cora proposed to Mittens, who hissed no.
          Cora proposed to Soot, who purred yes.
        Dulcie proposed to Quill, who hooted yes.
        Edith proposed to Mittens, who hissed no.
          Edith proposed to Wart, who burped no.
          Edith proposed to Vesper, who hooted yes.

      No animal could trade up any further, so the matches stand.

      THE SCORES
            Apprentice  Familiar          True wish  Points  Familiar's points
        1.  Agnes       Mittens the cat   1st            10                  7
        2.  Dulcie      Quill the owl     1st            10                  5
        3.  Briar       Wart the toad     1st            10                  3
        4.  You         Pudding the toad  1st            10                  2
        5.  Cora        Soot the cat      2nd             7                  1
        6.  Edith       Vesper the owl    3rd             5                  5

      The Silver Broom goes to Agnes.

      IN HINDSIGHT
        Honesty would have brought you Wart (2 points).
        No list would have earned you more than yours did.

      THE STANDINGS (1 of 2 days played)
            Apprentice  Points  Familiars' points  Treats kept
        1.  Agnes           10                  7            2
        2.  Dulcie          10                  5            0
        3.  Briar           10                  3            0
        4.  You             10                  2            5
        5.  Cora             7                  1            4
        6.  Edith            5                  5            4

      Type next for day 2.

      DAY 2 OF 2

      {new_notebook("Mittens, Wart, Pudding, Quill, Soot, Vesper")}

      You have 10 treats. What now?
      Mittens takes the treat and confides: Cora, Dulcie, Edith, Briar, Agnes, You.

      You have 9 treats. What now?
      Mittens warms to you: Cora, Dulcie, Edith, Briar, You, Agnes.

      You have 7 treats. What now?
      Mittens warms to you: Cora, Dulcie, Edith, You, Briar, Agnes.

      You have 5 treats. What now?
      Mittens warms to you: Cora, Dulcie, You, Edith, Briar, Agnes.

      You have 3 treats. What now?
      Mittens warms to you: Cora, You, Dulcie, Edith, Briar, Agnes.

      You have 1 treat. What now?
      THE TREATS
        You     asked Mittens, fed Mittens, fed Mittens, fed Mittens, fed Mittens
        Agnes   asked Soot, fed Soot, fed Soot, fed Soot
        Briar   asked Vesper, fed Vesper, fed Vesper
        Cora    asked Wart, fed Wart, fed Wart, fed Wart, fed Wart
        Dulcie  asked Quill, fed Quill, fed Quill
        Edith   asked Soot, fed Soot, fed Soot, fed Soot, fed Soot

      THE LISTS
        You      Mittens (shortened)
                   truly: Mittens, Wart, Pudding, Quill, Soot, Vesper
        Agnes    Soot, Mittens, Pudding, Wart, Quill (shortened)
                   truly: Soot, Mittens, Pudding, Wart, Vesper, Quill
        Briar    Vesper, Wart, Soot, Mittens (shortened)
                   truly: Vesper, Wart, Soot, Mittens, Pudding, Quill
        Cora     Wart, Vesper, Pudding, Soot, Quill (shortened and reordered)
                   truly: Wart, Vesper, Soot, Pudding, Quill, Mittens
        Dulcie   Quill, Soot, Pudding, Vesper, Wart, Mittens (honest)
        Edith    Soot, Quill, Vesper, Pudding (shortened)
                   truly: Soot, Quill, Vesper, Mittens, Wart, Pudding
        Mittens  Cora, You, Dulcie, Edith, Briar, Agnes
        Soot     You, Edith, Agnes, Cora, Briar, Dulcie
        Quill    Briar, Cora, Agnes, Dulcie, You, Edith
        Vesper   You, Agnes, Briar, Dulcie, Edith, Cora
        Pudding  Dulcie, Briar, Edith, You, Agnes, Cora
        Wart     Dulcie, Cora, Briar, Edith, You, Agnes

      THE PROPOSALS
        You proposed to Mittens, who purred yes.
        Agnes proposed to Soot, who purred yes.
        Briar proposed to Vesper, who hooted yes.
        Cora proposed to Wart, who croaked yes.
        Dulcie proposed to Quill, who hooted yes.
        Edith proposed to Soot, who purred yes and jilted Agnes.
          Agnes proposed to Mittens, who hissed no.
          Agnes proposed to Pudding, who croaked yes.

      THE ANIMALS TRADE UP
        Quill jilted Dulcie to hold out for someone better.
          Dulcie proposed to Soot, who hissed no.
          Dulcie proposed to Pudding, who croaked yes and jilted Agnes.
          Agnes proposed to Wart, who burped no.
          Agnes proposed to Quill, who hooted yes.

      THE SCORES
            Apprentice  Familiar          True wish  Points  Familiar's points
        1.  You         Mittens the cat   1st            10                  7
        1.  Cora        Wart the toad     1st            10                  7
        1.  Edith       Soot the cat      1st            10                  7
        4.  Briar       Vesper the owl    1st            10                  5
        5.  Dulcie      Pudding the toad  3rd             5                 10
        6.  Agnes       Quill the owl     6th             1                  5

      The Silver Broom goes to you, Cora and Edith!

      IN HINDSIGHT
        Honesty would have brought you Mittens (10 points).
        No list would have earned you more than yours did.

      THE STANDINGS (2 of 2 days played)
            Apprentice  Points  Familiars' points  Treats kept
        1.  You             20                  9            1
        2.  Briar           20                  8            0
        3.  Cora            17                  8            0
        4.  Dulcie          15                 15            0
        5.  Edith           15                 12            0
        6.  Agnes           11                 12            0

      The Golden Cauldron goes to you!

      To play this again, use --seed 1 --days 2.

      """
  })
}

test "leaving between days gives the seed, and no Golden Cauldron" with scenarios {
  with_game(() => {
    printed = transcript(
      "--seed 9223372036854775807 --days 4",
      "submit Soot Quill Wart\nstandings\n\nquit\nnext\n",
    )
    expect printed == """
      {term_opening(4, "Mittens, Soot, Vesper, Quill, Pudding, Wart")}

      You have 5 treats. What now?
      THE TREATS
        You     spent none
        Agnes   asked Pudding
        Briar   asked Mittens, fed Mittens, fed Mittens
        Cora    asked Wart
        Dulcie  asked Pudding, fed Pudding, fed Pudding
        Edith   asked Vesper

      THE LISTS
        You      Soot, Quill, Wart (shortened)
                   truly: Mittens, Soot, Vesper, Quill, Pudding, Wart
        Agnes    Pudding, Soot, Mittens, Quill, Wart (shortened)
                   truly: Pudding, Soot, Mittens, Quill, Wart, Vesper
        Briar    Mittens, Vesper, Quill (shortened)
                   truly: Mittens, Vesper, Quill, Pudding, Wart, Soot
        Cora     Wart, Quill, Soot, Vesper, Mittens, Pudding (honest)
        Dulcie   Pudding, Wart, Quill, Vesper (shortened)
                   truly: Pudding, Wart, Quill, Vesper, Soot, Mittens
        Edith    Vesper, Wart, Soot, Mittens (shortened)
                   truly: Vesper, Wart, Soot, Mittens, Quill, Pudding
        Mittens  Dulcie, Cora, Edith, Briar, Agnes, You
        Soot     Briar, Dulcie, Cora, Edith, Agnes, You
        Quill    Edith, Agnes, Dulcie, You, Cora, Briar
        Vesper   Agnes, Dulcie, Cora, You, Briar, Edith
        Pudding  You, Briar, Edith, Dulcie, Cora, Agnes
        Wart     You, Agnes, Edith, Briar, Dulcie, Cora

      THE PROPOSALS
        You proposed to Soot, who purred yes.
        Agnes proposed to Pudding, who croaked yes.
        Briar proposed to Mittens, who purred yes.
        Cora proposed to Wart, who croaked yes.
        Dulcie proposed to Pudding, who croaked yes and jilted Agnes.
          Agnes proposed to Soot, who purred yes and jilted you.
          You proposed to Quill, who hooted yes.
        Edith proposed to Vesper, who hooted yes.

      THE ANIMALS TRADE UP
        Mittens jilted Briar to hold out for someone better.
          Briar proposed to Vesper, who hooted yes and jilted Edith.
          Edith proposed to Wart, who croaked yes and jilted Cora.
          Cora proposed to Quill, who screeched no.
          Cora proposed to Soot, who purred yes and jilted Agnes.
          Agnes proposed to Mittens, who hissed no.
          Agnes proposed to Quill, who hooted yes and jilted you.
          You proposed to Wart, who croaked yes and jilted Edith.
          Edith proposed to Soot, who hissed no.
          Edith proposed to Mittens, who purred yes.

      THE SCORES
            Apprentice  Familiar          True wish  Points  Familiar's points
        1.  Dulcie      Pudding the toad  1st            10                  3
        2.  Briar       Vesper the owl    2nd             7                  2
        3.  Cora        Soot the cat      3rd             5                  5
        4.  Agnes       Quill the owl     4th             3                  7
        5.  Edith       Mittens the cat   4th             3                  5
        6.  You         Wart the toad     6th             1                 10

      The Silver Broom goes to Dulcie.

      IN HINDSIGHT
        Honesty would have brought you Pudding (2 points).
        The best you could have had was Vesper (5 points), with this list:
        Mittens, Soot, Vesper, Quill.

      THE STANDINGS (1 of 4 days played)
            Apprentice  Points  Familiars' points  Treats kept
        1.  Dulcie          10                  3            0
        2.  Briar            7                  2            0
        3.  Cora             5                  5            4
        4.  Agnes            3                  7            4
        5.  Edith            3                  5            4
        6.  You              1                 10            5

      Type next for day 2.
      Type next for day 2.
      Type next for day 2.
      You slip away before the term is over.

      To play this again, use --seed 9223372036854775807 --days 4.

      """
  })
}
