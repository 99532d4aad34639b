// A single day, from its mistakes and purchases to its ceremony.
import server/scenarios
import /src/main { transcript, with_game }
import ./expected { help_page, opening, seed_7_wishes }

test "a mistake is explained, and the day goes on" with scenarios {
  with_game(() => {
    printed = transcript("--seed 7", "dance\n\nsubmit soot soot\nsubmit soot")
    expect printed.contains("There's no command \"dance\".")
    expect printed.contains("Soot can be on your list only once.")
    expect printed.contains("THE SCORES")
  })
}

test "treats reveal and sway rankings, and the animal hands in its new one" with scenarios {
  with_game(() => {
    printed =
      transcript("--seed 7", "feed p\nask p\nfeed p\nask a\nfeed p\ntempt a s\nlook\nsubmit p\n")
    for line in [
      "You can't sway a stranger. First ask Pudding.\n\nYou have 5 treats.",
      "Pudding takes the treat and confides: Edith, Briar, Agnes, Cora, Dulcie, You.",
      "Pudding warms to you: Edith, Briar, Agnes, Cora, You, Dulcie.\n\nYou have 2 treats.",
      "Agnes warms to Soot: Soot, Mittens, Vesper, Quill, Wart, Pudding.",
      "You don't have enough treats for that.\n\nYou have 1 treat.",
      "  Pudding the toad  Edith, Briar, Agnes, Cora, You, Dulcie\n  Wart the toad     ?\n",
      "  You     asked Pudding, fed Pudding, asked Agnes, tempted Agnes with Soot\n  Agnes   asked",
      "  Pudding  Edith, Briar, Agnes, Cora, You, Dulcie\n",
    ] {
      expect printed.contains(line)
    }
  })
}

test "a list is handed in, matched and scored" with scenarios {
  with_game(() => {
    printed = transcript("--seed 7", "submit wart soot\n")
    expect printed.contains("THE LISTS\n  You      Wart, Soot (shortened)\n")
    expect printed.contains("THE PROPOSALS\n  You proposed to Wart, who croaked yes.\n")
    expect printed.contains("The Silver Broom goes to")
  })
}

test "each mistyped command is explained, and costs nothing" with scenarios {
  with_game(() => {
    printed = transcript(
      "--seed 7",
      "ask\nask Soot Quill\nfeed\ntempt Agnes\nask Zed\n"
        + "feed Cora\ntempt Soot Wart\ntry Sooty\n\n?\nquit\n",
    )
    expect printed == """
      {opening(seed_7_wishes)}

      You have 5 treats. What now?
      Write it like this: ask Soot

      You have 5 treats. What now?
      Write it like this: ask Soot

      You have 5 treats. What now?
      Write it like this: feed Soot

      You have 5 treats. What now?
      Write it like this: tempt Agnes Wart

      You have 5 treats. What now?
      Nobody is called "zed". Type look to see who's here.

      You have 5 treats. What now?
      No animal is called "cora". They are Mittens, Soot, Quill, Vesper, Pudding, Wart.

      You have 5 treats. What now?
      No classmate is called "soot". They are Agnes, Briar, Cora, Dulcie, Edith.

      You have 5 treats. What now?
      No animal is called "sooty". They are Mittens, Soot, Quill, Vesper, Pudding, Wart.

      You have 5 treats. What now?
      You have 5 treats. What now?
      {help_page}

      You have 5 treats. What now?
      You slip away without handing in a list.

      To play this again, use --seed 7.

      """
  })
}

test "each refused purchase is explained, and costs nothing" with scenarios {
  with_game(() => {
    printed = transcript(
      "--seed 7",
      "ask You\ntempt You Wart\ntempt Agnes Wart\nask Mittens\nask m\n"
        + "feed Mittens\nask Agnes\ntempt Agnes Mittens\nundo\n",
    )
    expect printed == """
      {opening(seed_7_wishes)}

      You have 5 treats. What now?
      You know that ranking already. Type look to see it.

      You have 5 treats. What now?
      Your own heart can't be bought.

      You have 5 treats. What now?
      You can't sway a stranger. First ask Agnes.

      You have 5 treats. What now?
      Mittens takes the treat and confides: You, Briar, Dulcie, Cora, Agnes, Edith.

      You have 4 treats. What now?
      You know that ranking already. Type look to see it.

      You have 4 treats. What now?
      There's no higher place than first, so you keep your treats.

      You have 4 treats. What now?
      Agnes takes the treat and confides: Mittens, Soot, Vesper, Quill, Wart, Pudding.

      You have 3 treats. What now?
      There's no higher place than first, so you keep your treats.

      You have 3 treats. What now?
      You can't take back asking Agnes, since you've seen the ranking.

      You have 3 treats. What now?
      You slip away without handing in a list.

      To play this again, use --seed 7.

      """
  })
}

test "the animals trade up, and pass an honest player down her list" with scenarios {
  with_game(() => {
    printed = transcript("--seed 7", "SUBMIT pud, q,Wart  s v m\n")
    expect printed == """
      {opening(seed_7_wishes)}

      You have 5 treats. What now?
      THE TREATS
        You     spent none
        Agnes   asked Mittens, asked Soot, fed Mittens, asked Vesper
        Briar   asked Wart, asked Mittens, fed Mittens, asked Vesper
        Cora    asked Mittens, asked Soot, fed Mittens, asked Quill
        Dulcie  asked Pudding, asked Soot, fed Soot, asked Quill
        Edith   asked Mittens, asked Soot, fed Soot, asked Wart

      THE LISTS
        You      Pudding, Quill, Wart, Soot, Vesper, Mittens (honest)
        Agnes    Mittens, Soot, Vesper, Quill, Wart (shortened)
                   truly: Mittens, Soot, Vesper, Quill, Wart, Pudding
        Briar    Wart, Mittens, Vesper (shortened)
                   truly: Wart, Mittens, Vesper, Pudding, Quill, Soot
        Cora     Mittens, Soot, Quill, Pudding, Wart (shortened)
                   truly: Mittens, Soot, Quill, Pudding, Wart, Vesper
        Dulcie   Pudding, Soot, Quill, Mittens (shortened)
                   truly: Pudding, Soot, Quill, Mittens, Vesper, Wart
        Edith    Mittens, Soot, Wart, Quill (shortened)
                   truly: Mittens, Soot, Wart, Quill, Vesper, Pudding
        Mittens  You, Briar, Dulcie, Cora, Agnes, Edith
        Soot     Briar, You, Edith, Dulcie, Agnes, Cora
        Quill    Edith, Briar, Agnes, Cora, You, Dulcie
        Vesper   Edith, Cora, Dulcie, You, Agnes, Briar
        Pudding  Edith, Briar, Agnes, Cora, Dulcie, You
        Wart     Cora, You, Edith, Dulcie, Agnes, Briar

      THE PROPOSALS
        You proposed to Pudding, who croaked yes.
        Agnes proposed to Mittens, who purred yes.
        Briar proposed to Wart, who croaked yes.
        Cora proposed to Mittens, who purred yes and jilted Agnes.
          Agnes proposed to Soot, who purred yes.
        Dulcie proposed to Pudding, who croaked yes and jilted you.
          You proposed to Quill, who hooted yes.
        Edith proposed to Mittens, who hissed no.
          Edith proposed to Soot, who purred yes and jilted Agnes.
          Agnes proposed to Vesper, who hooted yes.

      THE ANIMALS TRADE UP
        Mittens jilted Cora to hold out for someone better.
          Cora proposed to Soot, who hissed no.
          Cora proposed to Quill, who hooted yes and jilted you.
          You proposed to Wart, who croaked yes and jilted Briar.
          Briar proposed to Mittens, who purred yes.

      THE SCORES
            Apprentice  Familiar          True wish  Points  Familiar's points
        1.  Dulcie      Pudding the toad  1st            10                  2
        2.  Briar       Mittens the cat   2nd             7                  7
        3.  Edith       Soot the cat      2nd             7                  5
        4.  You         Wart the toad     3rd             5                  7
        5.  Cora        Quill the owl     3rd             5                  3
        6.  Agnes       Vesper the owl    3rd             5                  2

      The Silver Broom goes to Dulcie.

      IN HINDSIGHT
        The best you could have had was Quill (7 points), with this list:
        Pudding, Quill.

      To play this again, use --seed 7.

      """
  })
}

test "the player shares the Silver Broom with her equal" with scenarios {
  with_game(() => {
    printed = transcript("--seed 4", "submit Soot Wart\n")
    expect printed == """
      {opening("Soot, Wart, Vesper, Mittens, Pudding, Quill")}

      You have 5 treats. What now?
      THE TREATS
        You     spent none
        Agnes   asked Quill, asked Pudding, fed Quill, asked Mittens
        Briar   asked Quill, asked Pudding, fed Pudding, asked Soot
        Cora    asked Vesper, asked Mittens, fed Mittens, asked Soot
        Dulcie  asked Pudding, asked Quill, fed Pudding, asked Soot
        Edith   asked Pudding, asked Mittens, fed Pudding, asked Quill

      THE LISTS
        You      Soot, Wart (shortened)
                   truly: Soot, Wart, Vesper, Mittens, Pudding, Quill
        Agnes    Quill, Pudding, Mittens, Soot, Vesper (shortened)
                   truly: Quill, Pudding, Mittens, Soot, Vesper, Wart
        Briar    Quill, Pudding, Soot (shortened)
                   truly: Quill, Pudding, Soot, Mittens, Vesper, Wart
        Cora     Vesper, Mittens, Soot, Quill, Pudding (shortened)
                   truly: Vesper, Mittens, Soot, Quill, Wart, Pudding
        Dulcie   Pudding, Quill, Wart, Soot (shortened and reordered)
                   truly: Pudding, Quill, Soot, Wart, Vesper, Mittens
        Edith    Pudding, Mittens, Quill, Vesper (shortened)
                   truly: Pudding, Mittens, Quill, Vesper, Wart, Soot
        Mittens  Dulcie, You, Briar, Cora, Agnes, Edith
        Soot     Edith, Agnes, Cora, Briar, Dulcie, You
        Quill    You, Cora, Edith, Dulcie, Agnes, Briar
        Vesper   Agnes, Briar, Dulcie, Edith, You, Cora
        Pudding  You, Briar, Dulcie, Edith, Cora, Agnes
        Wart     Agnes, Dulcie, Cora, Edith, Briar, You

      THE PROPOSALS
        You proposed to Soot, who purred yes.
        Agnes proposed to Quill, who hooted yes.
        Briar proposed to Quill, who screeched no.
          Briar proposed to Pudding, who croaked yes.
        Cora proposed to Vesper, who hooted yes.
        Dulcie proposed to Pudding, who burped no.
          Dulcie proposed to Quill, who hooted yes and jilted Agnes.
          Agnes proposed to Pudding, who burped no.
          Agnes proposed to Mittens, who purred yes.
        Edith proposed to Pudding, who burped no.
          Edith proposed to Mittens, who hissed no.
          Edith proposed to Quill, who hooted yes and jilted Dulcie.
          Dulcie proposed to Wart, who croaked yes.

      No animal could trade up any further, so the matches stand.

      THE SCORES
            Apprentice  Familiar          True wish  Points  Familiar's points
        1.  You         Soot the cat      1st            10                  1
        1.  Cora        Vesper the owl    1st            10                  1
        3.  Briar       Pudding the toad  2nd             7                  7
        4.  Edith       Quill the owl     3rd             5                  5
        5.  Agnes       Mittens the cat   3rd             5                  2
        6.  Dulcie      Wart the toad     4th             3                  7

      The Silver Broom goes to you and Cora!

      IN HINDSIGHT
        Honesty would have brought you Mittens (3 points).
        No list would have earned you more than yours did.

      To play this again, use --seed 4.

      """
  })
}
