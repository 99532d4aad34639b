// These tests run the real main on a simulated machine. So do those in games/, which has a file for
// each subject.
import server/scenarios { run_command }
import ./games/expected { opening, seed_7_wishes, slipping_away }

pub fn with_game(scene: fn()) { scenarios.run(main, autostart: false, scene) }

// Plays a game that has to end with no error, and returns all that's printed.
pub fn transcript(arguments: Str, input: Str) -> Text {
  run = run_command(arguments, input: input)
  expect run.exit_code == 0 and run.stderr == ""
  run.stdout
}

test "a list is handed in, matched and scored" with scenarios {
  with_game(() => {
    printed = transcript("--seed 7", "submit wart soot\n")
    expect printed.contains("THE LISTS\n  You      Wart, Soot (shortened)\n")
    expect printed.contains("THE PROPOSALS\n  You proposed to Wart, who croaked yes.\n")
    expect printed.contains("The Silver Broom goes to")
  })
}

test "README.md's example is true" with scenarios {
  with_game(() => {
    printed = transcript("--seed 7", "submit Pudding Quill\n")
    expect printed.contains("You         Quill the owl     2nd")
    expect printed.contains("Honesty would have brought you Wart (5 points).")
  })
}

test "treats reveal and sway rankings, and the animal hands in its new one" with scenarios {
  with_game(() => {
    printed =
      transcript("--seed 7", "feed p\nask p\nfeed p\nask a\nfeed p\ntempt a s\nlook\nsubmit p\n")
    for line in [
      "You can't sway a stranger. First ask Pudding.\n\nYou have 5 treats.",
      "Pudding takes the treat and confides: Edith, Briar, Agnes, Cora, Dulcie, You.",
      "Pudding warms to you: Edith, Briar, Agnes, Cora, You, Dulcie.\n\nYou have 2 treats.",
      "Agnes warms to Soot: Soot, Mittens, Vesper, Quill, Wart, Pudding.",
      "You don't have enough treats for that.\n\nYou have 1 treat.",
      "  Pudding the toad  Edith, Briar, Agnes, Cora, You, Dulcie\n  Wart the toad     ?\n",
      "  You     asked Pudding, fed Pudding, asked Agnes, tempted Agnes with Soot\n  Agnes   asked",
      "  Pudding  Edith, Briar, Agnes, Cora, You, Dulcie\n",
    ] {
      expect printed.contains(line)
    }
  })
}

test "the crystal ball is free, and changes nothing" with scenarios {
  with_game(() => {
    printed = transcript("--seed 7", "try\ntry q p\nsubmit q\n")
    expect printed.contains("\n  P Q W S V M  ") and printed.contains("\n  Q P  ")
    expect printed.count("You have 5 treats.") == 3
    expect printed.cut_text("THE TREATS").1
      == transcript("--seed 7", "submit q\n").cut_text("THE TREATS").1
  })
}

test "the same notebook gives the same odds, however it was filled" with scenarios {
  with_game(() => {
    first = transcript("--seed 7", "ask p\nfeed p\nask w\nask a\ntry\n")
    second = transcript("--seed 7", "ask a\ntry q\nask w\nfeed p\nask p\ntry\nfeed p\nlook\ntry\n")
    expect first.split_text("THE CRYSTAL BALL").last()
      == second.split_text("THE CRYSTAL BALL").last()
  })
}

test "the crystal ball doesn't promise an animal that one of its own guesses loses" with scenarios {
  with_game(() => {
    (seed, odds) = each((918, "- - - 98.5% - - 1.5% 3.0"), (9061, "- - - - - 99.5% 0.5% 1.0"))
    printed = transcript("--seed {seed}", "ask v\nask e\ntry v\nsubmit v\n")
    row = printed.lines().first_where(line => line.starts_with("  V  ")) else panic("no odds")
    expect row.words().list().join(" ") == "V {odds}"
    expect printed.contains("You had nobody left to ask.")
  })
}

// The proof that secrets are kept is about `answer`, so main mustn't add to what that says.
test "before a list is in, only the opening, the prompts and the answers are printed"
    with scenarios {
  with_game(() => {
    lines = [
      "try", "undo", "ask p", "undo", "feed p", "undo", "feed p", "ask a", "tempt a s", "feed w",
      "try p q", "look", "rules", "?",
    ]
    var day = Day.new(7)
    classmates.spend_treats(edit day)
    var expected =
      "{pages.welcome}\n\n{pages.notebook_page(day.notebook(player))}\n\n{pages.help(day.term)}\n\n"
    for line in lines {
      expected.add("{pages.prompt(day.treats_left(player))}\n")
      command = commands.parse(line) else panic("no line is blank")
      said = answers.answer(edit day, command) else panic("no line ends the day")
      expected.add("{said}\n\n")
    }

    expected.add("You have 0 treats. What now?\n{slipping_away(7)}")
    expect transcript("--seed 7", lines.join("\n")) == expected
  })
}

test "a mistake is explained, and the day goes on" with scenarios {
  with_game(() => {
    printed = transcript("--seed 7", "dance\n\nsubmit soot soot\nsubmit soot")
    expect printed.contains("There's no command \"dance\".")
    expect printed.contains("Soot can be on your list only once.")
    expect printed.contains("THE SCORES")
  })
}

test "a bad option prints no seed" with scenarios {
  with_game(() => {
    run = run_command("--seed soon")
    expect run.exit_code == 2 and run.stdout == "" and run.stderr.contains("--seed")
  })
}

test "a term can't have any other length" with scenarios {
  with_game(() => {
    run = run_command("--seed 7 --days {each("0", "31", "many", "-2", "2.5", "")}")
    expect run.exit_code == 2 and run.stdout == "" and run.stderr.contains("--days")
  })
}

test "each table of odds ends by saying that it's no promise" with scenarios {
  with_game(() => {
    printed = transcript("--seed 7", "try\ntry Quill Wart\ntry Quill Quill\nquit\n")
    expect printed == """
      {opening(seed_7_wishes)}

      You have 5 treats. What now?
      THE CRYSTAL BALL (200 guesses at what you don't know)
        List         Pudding  Quill   Wart   Soot  Vesper  Mittens  nobody  Points
        P Q W S V M    12.0%  18.5%  31.5%  24.0%   11.0%     3.0%       -     5.0
        P Q W S V      12.0%  19.0%  31.5%  25.5%   11.5%        -    0.5%     5.1
        P Q W S        12.5%  20.5%  34.0%  31.5%       -        -    1.5%     5.3
        P Q W          18.5%  25.5%  42.0%      -       -        -   14.0%     5.7
        P Q            24.5%  36.0%      -      -       -        -   39.5%     5.0
        P              31.0%      -      -      -       -        -   69.0%     3.1
        Classmates can surprise you, so neither 100.0% nor a dash is a promise.

      You have 5 treats. What now?
      THE CRYSTAL BALL (200 guesses at what you don't know)
        List  Pudding  Quill   Wart  Soot  Vesper  Mittens  nobody  Points
        Q W         -  30.0%  47.5%     -       -        -   22.5%     4.5
        Classmates can surprise you, so neither 100.0% nor a dash is a promise.

      You have 5 treats. What now?
      Quill can be on your list only once.

      You have 5 treats. What now?
      You slip away without handing in a list.

      To play this again, use --seed 7.

      """
  })
}

test "the ball warns of a 100% that a classmate's reordered list then spoils" with scenarios {
  with_game(() => {
    asks = "msvqwpabcde".char_list().map(initial => "ask {initial}\n").join("")
    input = "submit m\nnext\nsubmit m\nnext\n{asks}try p\nsubmit p\n"
    printed = transcript("--seed 86 --days 3", input)
    expect printed.contains("""
      THE CRYSTAL BALL (200 guesses at what you don't know)
        List  Pudding  Mittens  Quill  Soot  Vesper  Wart  nobody  Points
        P      100.0%        -      -     -       -     -       -    10.0
        Classmates can surprise you, so neither 100.0% nor a dash is a promise.

      You have 4 treats. What now?
      """)

    last_day = printed.cut_text("DAY 3 OF 3").1 else panic("no third day")
    expect last_day.contains(
      "Dulcie   Vesper, Soot, Quill, Pudding, Mittens (shortened and reordered)"
    )
    expect last_day.contains("Pudding, who croaked yes and jilted you.\n    You had nobody left")
  })
}
