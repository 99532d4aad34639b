// These tests run the real main on a simulated machine. So do those in games/, which has a file for
// each subject.
import server/scenarios { run_command }
import ./games/expected { opening, seed_7_wishes, slipping_away, term_opening, term_rules }

pub fn with_game(scene: fn()) { scenarios.run(main, autostart: false, scene) }

// Plays a game that has to end with no error, and returns all that's printed.
pub fn transcript(arguments: Str, input: Str) -> Text {
  run = run_command(arguments, input: input)
  expect run.exit_code == 0 and run.stderr == ""
  run.stdout
}

test "a list is handed in, matched and scored" with scenarios {
  with_game(() => {
    printed = transcript("--seed 7", "submit wart soot\n")
    expect printed.contains("THE LISTS\n  You      Wart, Soot (shortened)\n")
    expect printed.contains("THE PROPOSALS\n  You proposed to Wart, who croaked yes.\n")
    expect printed.contains("The Silver Broom goes to")
  })
}

test "README.md's example is true" with scenarios {
  with_game(() => {
    printed = transcript("--seed 7", "submit Pudding Quill\n")
    expect printed.contains("You         Quill the owl     2nd")
    expect printed.contains("Honesty would have brought you Wart (5 points).")
  })
}

test "treats reveal and sway rankings, and the animal hands in its new one" with scenarios {
  with_game(() => {
    printed =
      transcript("--seed 7", "feed p\nask p\nfeed p\nask a\nfeed p\ntempt a s\nlook\nsubmit p\n")
    for line in [
      "You can't sway a stranger. First ask Pudding.\n\nYou have 5 treats.",
      "Pudding takes the treat and confides: Edith, Briar, Agnes, Cora, Dulcie, You.",
      "Pudding warms to you: Edith, Briar, Agnes, Cora, You, Dulcie.\n\nYou have 2 treats.",
      "Agnes warms to Soot: Soot, Mittens, Vesper, Quill, Wart, Pudding.",
      "You don't have enough treats for that.\n\nYou have 1 treat.",
      "  Pudding the toad  Edith, Briar, Agnes, Cora, You, Dulcie\n  Wart the toad     ?\n",
      "  You     asked Pudding, fed Pudding, asked Agnes, tempted Agnes with Soot\n  Agnes   asked",
      "  Pudding  Edith, Briar, Agnes, Cora, You, Dulcie\n",
    ] {
      expect printed.contains(line)
    }
  })
}

test "the crystal ball is free, and changes nothing" with scenarios {
  with_game(() => {
    printed = transcript("--seed 7", "try\ntry q p\nsubmit q\n")
    expect printed.contains("\n  P Q W S V M  ") and printed.contains("\n  Q P  ")
    expect printed.count("You have 5 treats.") == 3
    expect printed.cut_text("THE TREATS").1
      == transcript("--seed 7", "submit q\n").cut_text("THE TREATS").1
  })
}

test "the same notebook gives the same odds, however it was filled" with scenarios {
  with_game(() => {
    first = transcript("--seed 7", "ask p\nfeed p\nask w\nask a\ntry\n")
    second = transcript("--seed 7", "ask a\ntry q\nask w\nfeed p\nask p\ntry\nfeed p\nlook\ntry\n")
    expect first.split_text("THE CRYSTAL BALL").last()
      == second.split_text("THE CRYSTAL BALL").last()
  })
}

test "the crystal ball doesn't promise an animal that one of its own guesses loses" with scenarios {
  with_game(() => {
    (seed, odds) = each((918, "- - - 98.5% - - 1.5% 3.0"), (9061, "- - - - - 99.5% 0.5% 1.0"))
    printed = transcript("--seed {seed}", "ask v\nask e\ntry v\nsubmit v\n")
    row = printed.lines().first_where(line => line.starts_with("  V  ")) else panic("no odds")
    expect row.words().list().join(" ") == "V {odds}"
    expect printed.contains("You had nobody left to ask.")
  })
}

// The proof that secrets are kept is about `answer`, so main mustn't add to what that says.
test "before a list is in, only the opening, the prompts and the answers are printed"
    with scenarios {
  with_game(() => {
    lines = [
      "try", "undo", "ask p", "undo", "feed p", "undo", "feed p", "ask a", "tempt a s", "feed w",
      "try p q", "look", "rules", "?",
    ]
    var day = Day.new(7)
    classmates.spend_treats(edit day)
    var expected =
      "{pages.welcome}\n\n{pages.notebook_page(day.notebook(player))}\n\n{pages.help(day.term)}\n\n"
    for line in lines {
      expected.add("{pages.prompt(day.treats_left(player))}\n")
      command = commands.parse(line) else panic("no line is blank")
      said = answers.answer(edit day, command) else panic("no line ends the day")
      expected.add("{said}\n\n")
    }

    expected.add("You have 0 treats. What now?\n{slipping_away(7)}")
    expect transcript("--seed 7", lines.join("\n")) == expected
  })
}

test "a mistake is explained, and the day goes on" with scenarios {
  with_game(() => {
    printed = transcript("--seed 7", "dance\n\nsubmit soot soot\nsubmit soot")
    expect printed.contains("There's no command \"dance\".")
    expect printed.contains("Soot can be on your list only once.")
    expect printed.contains("THE SCORES")
  })
}

test "a bad option prints no seed" with scenarios {
  with_game(() => {
    run = run_command("--seed soon")
    expect run.exit_code == 2 and run.stdout == "" and run.stderr.contains("--seed")
  })
}

test "a term has its own opening, standings and rules" with scenarios {
  with_game(() => {
    printed = transcript("--days 3 --seed 7", "standings\nrules\nnext\nquit\n")
    expect printed == """
      {term_opening(3, seed_7_wishes)}

      You have 5 treats. What now?
      THE STANDINGS (0 of 3 days played)
            Apprentice  Points  Familiars' points  Treats kept
        1.  You              0                  0            0
        1.  Agnes            0                  0            0
        1.  Briar            0                  0            0
        1.  Cora             0                  0            0
        1.  Dulcie           0                  0            0
        1.  Edith            0                  0            0

      You have 5 treats. What now?
      {term_rules}

      You have 5 treats. What now?
      Hand in your list first.

      You have 5 treats. What now?
      You slip away before the term is over.

      To play this again, use --seed 7 --days 3.

      """
  })
}

test "the standings don't show today's spending" with scenarios {
  with_game(() => {
    printed =
      transcript("--seed 33 --days 2", "ask Wart\nask Quill\nask Pudding\nask Vesper\nstandings\n")
    expect printed == """
      {term_opening(2, "Quill, Pudding, Mittens, Wart, Soot, Vesper")}

      You have 5 treats. What now?
      Wart takes the treat and confides: Dulcie, Agnes, You, Cora, Briar, Edith.

      You have 4 treats. What now?
      Quill takes the treat and confides: Edith, Dulcie, Cora, Briar, Agnes, You.

      You have 3 treats. What now?
      Pudding takes the treat and confides: Agnes, Edith, Briar, Dulcie, You, Cora.

      You have 2 treats. What now?
      Vesper takes the treat and confides: Cora, You, Briar, Dulcie, Edith, Agnes.

      You have 1 treat. What now?
      THE STANDINGS (0 of 2 days played)
            Apprentice  Points  Familiars' points  Treats kept
        1.  You              0                  0            0
        1.  Agnes            0                  0            0
        1.  Briar            0                  0            0
        1.  Cora             0                  0            0
        1.  Dulcie           0                  0            0
        1.  Edith            0                  0            0

      You have 1 treat. What now?
      You slip away before the term is over.

      To play this again, use --seed 33 --days 2.

      """
  })
}

test "nobody can borrow from a later day" with scenarios {
  with_game(() => {
    printed = transcript(
      "--seed -40 --days 30",
      "ask Vesper\nfeed Vesper\nfeed Vesper\nfeed Vesper\nquit\n",
    )
    expect printed == """
      {term_opening(30, "Vesper, Pudding, Quill, Wart, Soot, Mittens")}

      You have 5 treats. What now?
      Vesper takes the treat and confides: Briar, Dulcie, Agnes, Cora, You, Edith.

      You have 4 treats. What now?
      Vesper warms to you: Briar, Dulcie, Agnes, You, Cora, Edith.

      You have 2 treats. What now?
      Vesper warms to you: Briar, Dulcie, You, Agnes, Cora, Edith.

      You have 0 treats. What now?
      You don't have enough treats for that.

      You have 0 treats. What now?
      You slip away before the term is over.

      To play this again, use --seed -40 --days 30.

      """
  })
}

test "a term of one day is the single day" with scenarios {
  with_game(() => {
    input = "standings\nnext\nsubmit Pudding Quill\n"
    printed = transcript("--seed 7 --days 1", input)
    expect printed == transcript("--seed 7", input)
    expect printed == """
      {opening(seed_7_wishes)}

      You have 5 treats. What now?
      There's no command "standings". Type help to see them.

      You have 5 treats. What now?
      There's no command "next". Type help to see them.

      You have 5 treats. What now?
      THE TREATS
        You     spent none
        Agnes   asked Mittens, asked Soot, fed Mittens, asked Vesper
        Briar   asked Wart, asked Mittens, fed Mittens, asked Vesper
        Cora    asked Mittens, asked Soot, fed Mittens, asked Quill
        Dulcie  asked Pudding, asked Soot, fed Soot, asked Quill
        Edith   asked Mittens, asked Soot, fed Soot, asked Wart

      THE LISTS
        You      Pudding, Quill (shortened)
                   truly: Pudding, Quill, Wart, Soot, Vesper, Mittens
        Agnes    Mittens, Soot, Vesper, Quill, Wart (shortened)
                   truly: Mittens, Soot, Vesper, Quill, Wart, Pudding
        Briar    Wart, Mittens, Vesper (shortened)
                   truly: Wart, Mittens, Vesper, Pudding, Quill, Soot
        Cora     Mittens, Soot, Quill, Pudding, Wart (shortened)
                   truly: Mittens, Soot, Quill, Pudding, Wart, Vesper
        Dulcie   Pudding, Soot, Quill, Mittens (shortened)
                   truly: Pudding, Soot, Quill, Mittens, Vesper, Wart
        Edith    Mittens, Soot, Wart, Quill (shortened)
                   truly: Mittens, Soot, Wart, Quill, Vesper, Pudding
        Mittens  You, Briar, Dulcie, Cora, Agnes, Edith
        Soot     Briar, You, Edith, Dulcie, Agnes, Cora
        Quill    Edith, Briar, Agnes, Cora, You, Dulcie
        Vesper   Edith, Cora, Dulcie, You, Agnes, Briar
        Pudding  Edith, Briar, Agnes, Cora, Dulcie, You
        Wart     Cora, You, Edith, Dulcie, Agnes, Briar

      THE PROPOSALS
        You proposed to Pudding, who croaked yes.
        Agnes proposed to Mittens, who purred yes.
        Briar proposed to Wart, who croaked yes.
        Cora proposed to Mittens, who purred yes and jilted Agnes.
          Agnes proposed to Soot, who purred yes.
        Dulcie proposed to Pudding, who croaked yes and jilted you.
          You proposed to Quill, who hooted yes.
        Edith proposed to Mittens, who hissed no.
          Edith proposed to Soot, who purred yes and jilted Agnes.
          Agnes proposed to Vesper, who hooted yes.

      No animal could trade up any further, so the matches stand.

      THE SCORES
            Apprentice  Familiar          True wish  Points  Familiar's points
        1.  Cora        Mittens the cat   1st            10                  3
        2.  Dulcie      Pudding the toad  1st            10                  2
        3.  Briar       Wart the toad     1st            10                  1
        4.  Edith       Soot the cat      2nd             7                  5
        5.  You         Quill the owl     2nd             7                  2
        6.  Agnes       Vesper the owl    3rd             5                  2

      The Silver Broom goes to Cora.

      IN HINDSIGHT
        Honesty would have brought you Wart (5 points).
        No list would have earned you more than yours did.

      To play this again, use --seed 7.

      """
  })
}

test "a term can't have any other length" with scenarios {
  with_game(() => {
    run = run_command("--seed 7 --days {each("0", "31", "many", "-2", "2.5", "")}")
    expect run.exit_code == 2 and run.stdout == "" and run.stderr.contains("--days")
  })
}

test "between days, only next and quit do anything" with scenarios {
  with_game(() => {
    input = "submit p\n\nstandings\nask p\nsubmit p\ndance\n{each("", "quit\nnext\n")}"
    printed = transcript("--seed 7 --days 3", input)
    prompts = "Type next for day 2.\n".repeat(6)
    expect printed.count("THE STANDINGS") == 1
    expect printed.ends_with("""


      {prompts}You slip away before the term is over.

      To play this again, use --seed 7 --days 3.

      """)
  })
}

test "a term goes from evening to morning, and ends with the Golden Cauldron" with scenarios {
  with_game(() => {
    printed = transcript("--seed 7 --days 2", "ask p\nsubmit p\nnext\nsubmit s\nnext\n")
    expect printed.count("The Silver Broom goes to") == 2
    expect printed.count("IN HINDSIGHT") == 2 and printed.count("COMMANDS") == 1
    expect printed.contains("\n\nType next for day 2.\n\nDAY 2 OF 2\n\nYOUR NOTEBOOK")
    expect printed.contains("  Wart the toad     ?\n\nYou have 9 treats. What now?\nTHE TREATS")
    last_words =
      printed.cut_text(".\n\nTHE STANDINGS (2 of 2 days played)\n").1 else panic("no standings")
    expect last_words.lines()[7..] == [
      "",
      "The Golden Cauldron goes to {last_words.lines()[1].words().get(1) else "nobody"}.",
      "",
      "To play this again, use --seed 7 --days 2.",
    ]
  })
}

test "each table of odds ends by saying that it's no promise" with scenarios {
  with_game(() => {
    printed = transcript("--seed 7", "try\ntry Quill Wart\ntry Quill Quill\nquit\n")
    expect printed == """
      {opening(seed_7_wishes)}

      You have 5 treats. What now?
      THE CRYSTAL BALL (200 guesses at what you don't know)
        List         Pudding  Quill   Wart   Soot  Vesper  Mittens  nobody  Points
        P Q W S V M    12.0%  18.5%  31.5%  24.0%   11.0%     3.0%       -     5.0
        P Q W S V      12.0%  19.0%  31.5%  25.5%   11.5%        -    0.5%     5.1
        P Q W S        12.5%  20.5%  34.0%  31.5%       -        -    1.5%     5.3
        P Q W          18.5%  25.5%  42.0%      -       -        -   14.0%     5.7
        P Q            24.5%  36.0%      -      -       -        -   39.5%     5.0
        P              31.0%      -      -      -       -        -   69.0%     3.1
        Classmates can surprise you, so neither 100.0% nor a dash is a promise.

      You have 5 treats. What now?
      THE CRYSTAL BALL (200 guesses at what you don't know)
        List  Pudding  Quill   Wart  Soot  Vesper  Mittens  nobody  Points
        Q W         -  30.0%  47.5%     -       -        -   22.5%     4.5
        Classmates can surprise you, so neither 100.0% nor a dash is a promise.

      You have 5 treats. What now?
      Quill can be on your list only once.

      You have 5 treats. What now?
      You slip away without handing in a list.

      To play this again, use --seed 7.

      """
  })
}

test "the ball warns of a 100% that a classmate's reordered list then spoils" with scenarios {
  with_game(() => {
    asks = "msvqwpabcde".char_list().map(initial => "ask {initial}\n").join("")
    input = "submit m\nnext\nsubmit m\nnext\n{asks}try p\nsubmit p\n"
    printed = transcript("--seed 86 --days 3", input)
    expect printed.contains("""
      THE CRYSTAL BALL (200 guesses at what you don't know)
        List  Pudding  Mittens  Quill  Soot  Vesper  Wart  nobody  Points
        P      100.0%        -      -     -       -     -       -    10.0
        Classmates can surprise you, so neither 100.0% nor a dash is a promise.

      You have 4 treats. What now?
      """)

    last_day = printed.cut_text("DAY 3 OF 3").1 else panic("no third day")
    expect last_day.contains(
      "Dulcie   Vesper, Soot, Quill, Pudding, Mittens (shortened and reordered)"
    )
    expect last_day.contains("Pudding, who croaked yes and jilted you.\n    You had nobody left")
  })
}
