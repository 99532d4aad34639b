// Terms of several days, with their standings and the Golden Cauldron.
import server/scenarios
import /src/main { transcript, with_game }
import ./expected { opening, seed_7_wishes, term_opening, term_rules }

test "a term has its own opening, standings and rules" with scenarios {
  with_game(() => {
    printed = transcript("--days 3 --seed 7", "standings\nrules\nnext\nquit\n")
    expect printed == """
      {term_opening(3, seed_7_wishes)}

      You have 5 treats. What now?
      THE STANDINGS (0 of 3 days played)
            Apprentice  Points  Familiars' points  Treats kept
        1.  You              0                  0            0
        1.  Agnes            0                  0            0
        1.  Briar            0                  0            0
        1.  Cora             0                  0            0
        1.  Dulcie           0                  0            0
        1.  Edith            0                  0            0

      You have 5 treats. What now?
      {term_rules}

      You have 5 treats. What now?
      Hand in your list first.

      You have 5 treats. What now?
      You slip away before the term is over.

      To play this again, use --seed 7 --days 3.

      """
  })
}

test "the standings don't show today's spending" with scenarios {
  with_game(() => {
    printed =
      transcript("--seed 33 --days 2", "ask Wart\nask Quill\nask Pudding\nask Vesper\nstandings\n")
    expect printed == """
      {term_opening(2, "Quill, Pudding, Mittens, Wart, Soot, Vesper")}

      You have 5 treats. What now?
      Wart takes the treat and confides: Dulcie, Agnes, You, Cora, Briar, Edith.

      You have 4 treats. What now?
      Quill takes the treat and confides: Edith, Dulcie, Cora, Briar, Agnes, You.

      You have 3 treats. What now?
      Pudding takes the treat and confides: Agnes, Edith, Briar, Dulcie, You, Cora.

      You have 2 treats. What now?
      Vesper takes the treat and confides: Cora, You, Briar, Dulcie, Edith, Agnes.

      You have 1 treat. What now?
      THE STANDINGS (0 of 2 days played)
            Apprentice  Points  Familiars' points  Treats kept
        1.  You              0                  0            0
        1.  Agnes            0                  0            0
        1.  Briar            0                  0            0
        1.  Cora             0                  0            0
        1.  Dulcie           0                  0            0
        1.  Edith            0                  0            0

      You have 1 treat. What now?
      You slip away before the term is over.

      To play this again, use --seed 33 --days 2.

      """
  })
}

test "nobody can borrow from a later day" with scenarios {
  with_game(() => {
    printed = transcript(
      "--seed -40 --days 30",
      "ask Vesper\nfeed Vesper\nfeed Vesper\nfeed Vesper\nquit\n",
    )
    expect printed == """
      {term_opening(30, "Vesper, Pudding, Quill, Wart, Soot, Mittens")}

      You have 5 treats. What now?
      Vesper takes the treat and confides: Briar, Dulcie, Agnes, Cora, You, Edith.

      You have 4 treats. What now?
      Vesper warms to you: Briar, Dulcie, Agnes, You, Cora, Edith.

      You have 2 treats. What now?
      Vesper warms to you: Briar, Dulcie, You, Agnes, Cora, Edith.

      You have 0 treats. What now?
      You don't have enough treats for that.

      You have 0 treats. What now?
      You slip away before the term is over.

      To play this again, use --seed -40 --days 30.

      """
  })
}

test "between days, only next and quit do anything" with scenarios {
  with_game(() => {
    input = "submit p\n\nstandings\nask p\nsubmit p\ndance\n{each("", "quit\nnext\n")}"
    printed = transcript("--seed 7 --days 3", input)
    prompts = "Type next for day 2.\n".repeat(6)
    expect printed.count("THE STANDINGS") == 1
    expect printed.ends_with("""


      {prompts}You slip away before the term is over.

      To play this again, use --seed 7 --days 3.

      """)
  })
}

test "a term goes from evening to morning, and ends with the Golden Cauldron" with scenarios {
  with_game(() => {
    printed = transcript("--seed 7 --days 2", "ask p\nsubmit p\nnext\nsubmit s\nnext\n")
    expect printed.count("The Silver Broom goes to") == 2
    expect printed.count("IN HINDSIGHT") == 2 and printed.count("COMMANDS") == 1
    expect printed.contains("\n\nType next for day 2.\n\nDAY 2 OF 2\n\nYOUR NOTEBOOK")
    expect printed.contains("  Wart the toad     ?\n\nYou have 9 treats. What now?\nTHE TREATS")
    last_words =
      printed.cut_text(".\n\nTHE STANDINGS (2 of 2 days played)\n").1 else panic("no standings")
    expect last_words.lines()[7..] == [
      "",
      "The Golden Cauldron goes to {last_words.lines()[1].words().get(1) else "nobody"}.",
      "",
      "To play this again, use --seed 7 --days 2.",
    ]
  })
}

test "a term of one day is the single day" with scenarios {
  with_game(() => {
    input = "standings\nnext\nsubmit Pudding Quill\n"
    printed = transcript("--seed 7 --days 1", input)
    expect printed == transcript("--seed 7", input)
    expect printed == """
      {opening(seed_7_wishes)}

      You have 5 treats. What now?
      There's no command "standings". Type help to see them.

      You have 5 treats. What now?
      There's no command "next". Type help to see them.

      You have 5 treats. What now?
      THE TREATS
        You     spent none
        Agnes   asked Mittens, asked Soot, fed Mittens, asked Vesper
        Briar   asked Wart, asked Mittens, fed Mittens, asked Vesper
        Cora    asked Mittens, asked Soot, fed Mittens, asked Quill
        Dulcie  asked Pudding, asked Soot, fed Soot, asked Quill
        Edith   asked Mittens, asked Soot, fed Soot, asked Wart

      THE LISTS
        You      Pudding, Quill (shortened)
                   truly: Pudding, Quill, Wart, Soot, Vesper, Mittens
        Agnes    Mittens, Soot, Vesper, Quill, Wart (shortened)
                   truly: Mittens, Soot, Vesper, Quill, Wart, Pudding
        Briar    Wart, Mittens, Vesper (shortened)
                   truly: Wart, Mittens, Vesper, Pudding, Quill, Soot
        Cora     Mittens, Soot, Quill, Pudding, Wart (shortened)
                   truly: Mittens, Soot, Quill, Pudding, Wart, Vesper
        Dulcie   Pudding, Soot, Quill, Mittens (shortened)
                   truly: Pudding, Soot, Quill, Mittens, Vesper, Wart
        Edith    Mittens, Soot, Wart, Quill (shortened)
                   truly: Mittens, Soot, Wart, Quill, Vesper, Pudding
        Mittens  You, Briar, Dulcie, Cora, Agnes, Edith
        Soot     Briar, You, Edith, Dulcie, Agnes, Cora
        Quill    Edith, Briar, Agnes, Cora, You, Dulcie
        Vesper   Edith, Cora, Dulcie, You, Agnes, Briar
        Pudding  Edith, Briar, Agnes, Cora, Dulcie, You
        Wart     Cora, You, Edith, Dulcie, Agnes, Briar

      THE PROPOSALS
        You proposed to Pudding, who croaked yes.
        Agnes proposed to Mittens, who purred yes.
        Briar proposed to Wart, who croaked yes.
        Cora proposed to Mittens, who purred yes and jilted Agnes.
          Agnes proposed to Soot, who purred yes.
        Dulcie proposed to Pudding, who croaked yes and jilted you.
          You proposed to Quill, who hooted yes.
        Edith proposed to Mittens, who hissed no.
          Edith proposed to Soot, who purred yes and jilted Agnes.
          Agnes proposed to Vesper, who hooted yes.

      No animal could trade up any further, so the matches stand.

      THE SCORES
            Apprentice  Familiar          True wish  Points  Familiar's points
        1.  Cora        Mittens the cat   1st            10                  3
        2.  Dulcie      Pudding the toad  1st            10                  2
        3.  Briar       Wart the toad     1st            10                  1
        4.  Edith       Soot the cat      2nd             7                  5
        5.  You         Quill the owl     2nd             7                  2
        6.  Agnes       Vesper the owl    3rd             5                  2

      The Silver Broom goes to Cora.

      IN HINDSIGHT
        Honesty would have brought you Wart (5 points).
        No list would have earned you more than yours did.

      To play this again, use --seed 7.

      """
  })
}
