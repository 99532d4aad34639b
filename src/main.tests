// These tests run the real main on a simulated machine.
import server/scenarios { run_command, start_command }
import ./term { Term }

fn with_game(scene: fn()) { scenarios.run(main, autostart: false, scene) }

// Plays the day with seed 7, and returns all that's printed.
fn transcript(input: Str) -> Text {
  run = run_command("--seed 7", input: input)
  expect run.exit_code == 0 and run.stderr == ""
  run.stdout
}

fn slipping_away(seed: Int) -> Text {
  "You slip away without handing in a list.\n\nTo play this again, use --seed {seed}.\n"
}

fn printed_seed(printed: Str) -> Int {
  last_words = printed.cut_text("\n\nTo play this again, use --seed ").1
  last_words?.strip_suffix(".\n")?.to_int() else panic("the last line doesn't have the seed")
}

test "a list is handed in, matched and scored" with scenarios {
  with_game(() => {
    printed = transcript("submit wart soot\n")
    expect printed.contains("THE LISTS\n  You      Wart, Soot (shortened)\n")
    expect printed.contains("THE PROPOSALS\n  You proposed to Wart, who croaked yes.\n")
    expect printed.contains("The Silver Broom goes to")
  })
}

test "README.md's example is true" with scenarios {
  with_game(() => {
    printed = transcript("submit Pudding Quill\n")
    expect printed.contains("You         Quill the owl     2nd")
    expect printed.contains("Honesty would have brought you Wart (5 points).")
  })
}

test "treats reveal and sway rankings, and the animal hands in its new one" with scenarios {
  with_game(() => {
    printed = transcript("feed p\nask p\nfeed p\nask a\nfeed p\ntempt a s\nlook\nsubmit p\n")
    for line in [
      "You can't sway a stranger. First ask Pudding.\n\nYou have 5 treats.",
      "Pudding takes the treat and confides: Edith, Briar, Agnes, Cora, Dulcie, You.",
      "Pudding warms to you: Edith, Briar, Agnes, Cora, You, Dulcie.\n\nYou have 2 treats.",
      "Agnes warms to Soot: Soot, Mittens, Vesper, Quill, Wart, Pudding.",
      "You don't have enough treats for that.\n\nYou have 1 treat.",
      "  Pudding the toad  Edith, Briar, Agnes, Cora, You, Dulcie\n  Wart the toad     ?\n",
      "  You     asked Pudding, fed Pudding, asked Agnes, tempted Agnes with Soot\n  Agnes   asked",
      "  Pudding  Edith, Briar, Agnes, Cora, You, Dulcie\n",
    ] {
      expect printed.contains(line)
    }
  })
}

test "the crystal ball is free, and changes nothing" with scenarios {
  with_game(() => {
    printed = transcript("try\ntry q p\nsubmit q\n")
    expect printed.contains("\n  P Q W S V M  ") and printed.contains("\n  Q P  ")
    expect printed.count("You have 5 treats.") == 3
    expect printed.cut_text("THE TREATS").1 == transcript("submit q\n").cut_text("THE TREATS").1
  })
}

test "the same notebook gives the same odds, however it was filled" with scenarios {
  with_game(() => {
    first = transcript("ask p\nfeed p\nask w\nask a\ntry\n")
    second = transcript("ask a\ntry q\nask w\nfeed p\nask p\ntry\nfeed p\nlook\ntry\n")
    expect first.split_text("THE CRYSTAL BALL").last()
      == second.split_text("THE CRYSTAL BALL").last()
  })
}

test "the crystal ball doesn't promise an animal that one of its own guesses loses" with scenarios {
  with_game(() => {
    (seed, odds) = each((918, "- - - 98.5% - - 1.5% 3.0"), (9061, "- - - - - 99.5% 0.5% 1.0"))
    printed = run_command("--seed {seed}", input: "ask v\nask e\ntry v\nsubmit v\n").stdout
    row = printed.lines().first_where(line => line.starts_with("  V  ")) else panic("no odds")
    expect row.words().list().join(" ") == "V {odds}"
    expect printed.contains("You had nobody left to ask.")
  })
}

// The proof that secrets are kept is about `answer`, so main mustn't add to what that says.
test "before a list is in, only the opening, the prompts and the answers are printed"
    with scenarios {
  with_game(() => {
    lines = [
      "try", "ask p", "feed p", "ask a", "tempt a s", "feed w", "try p q", "look", "rules", "?",
    ]
    var day = Day.new(7)
    classmates.spend_treats(edit day)
    var expected =
      "{pages.welcome}\n\n{pages.notebook_page(day.notebook(player))}\n\n{pages.help(day.term)}\n\n"
    for line in lines {
      expected.add("{pages.prompt(day.treats_left(player))}\n")
      command = commands.parse(line) else panic("no line is blank")
      said = answers.answer(edit day, command) else panic("no line ends the day")
      expected.add("{said}\n\n")
    }

    expected.add("You have 0 treats. What now?\n{slipping_away(7)}")
    expect transcript(lines.join("\n")) == expected
  })
}

test "a mistake is explained, and the day goes on" with scenarios {
  with_game(() => {
    printed = transcript("dance\n\nsubmit soot soot\nsubmit soot")
    expect printed.contains("There's no command \"dance\".")
    expect printed.contains("Soot can be on your list only once.")
    expect printed.contains("THE SCORES")
  })
}

test "quitting, or the end of the input, hands in nothing" with scenarios {
  with_game(() => {
    printed = transcript(each("", "quit\nsubmit soot\n"))
    expect printed.ends_with("What now?\n{slipping_away(7)}")
  })
}

test "the first line doesn't give the seed away" with scenarios {
  with_game(() => {
    printed = run_command(each("", "--seed 7"), input: "quit\n").stdout
    expect printed.lines()[0] == "REGISTRATION DAY FOR FAMILIARS"
  })
}

// A line of each kind that doesn't end the day.
table Line      | text: Str {
  ask_animal    | "ask p"
  ask_classmate | "ask a"
  feed          | "feed p"
  tempt         | "tempt a s"
  try_honesty   | "try"
  try_list      | "try p q"
  look          | "look"
  rules         | "rules"
  help          | "help"
  mistake       | "dance"
  blank         | ""
}

table Ending   | text: Str {
  submit       | "submit p q"
  quit         | "quit"
  end_of_input | ""
}

test "whatever is typed, the seed is told only once the day is over, and plays it again" (
  chosen: Int?,
  lines: [Line; 6],
  ending: Ending,
) with scenarios {
  set_time_limit(120s)
  with_game(() => {
    input = "{lines.map(line => line.text).join("\n")}\n{ending.text}"
    printed = run_command(chosen.map(seed => "--seed {seed}") else "", input: input).stdout
    seed = printed_seed(printed)
    day_itself = printed.trim_suffix("\nTo play this again, use --seed {seed}.\n")
    expect chosen is none or chosen == seed
    expect not day_itself.contains("seed")

    // The odds have short numbers.
    if "{seed}".size > 3 { expect not day_itself.contains("{seed}") }
    expect run_command("--seed {seed}", input: input).stdout == printed
  })
}

// If there were only 10^15 days, all twenty would be among them.
test "there are too many random days to search for a notebook" with scenarios {
  with_game(() => {
    seeds = List.filled_by(20, _ => printed_seed(run_command("").stdout))
    expect Set.of(seeds).size == 20 and seeds.any(seed => seed >= 1_000_000_000_000_000)
  })
}

test "a random day prints the seed that plays it again" with scenarios {
  with_game(() => {
    first = run_command("", input: "submit soot\n").stdout
    seed = printed_seed(first)
    expect run_command("--seed {seed}", input: "submit soot\n").stdout == first
  })
}

// All that comes before the first prompt, for a player who has these wishes.
fn opening(wishes: Str) -> Text {
  """
    REGISTRATION DAY FOR FAMILIARS

    Six apprentices, six animals, and a Silver Broom for the best match. You score
    10, 7, 5, 3, 2 or 1 by how much you truly wish for your familiar, and 0 if you
    have none. But the list that you hand in needn't be honest. Name every animal,
    and they may pass you down to your last choice as they trade up. Name too few,
    and you may go home alone.

    YOUR NOTEBOOK (true wishes, best first)
      You               {wishes}
      Agnes             ?
      Briar             ?
      Cora              ?
      Dulcie            ?
      Edith             ?
      Mittens the cat   ?
      Soot the cat      ?
      Quill the owl     ?
      Vesper the owl    ?
      Pudding the toad  ?
      Wart the toad     ?

    COMMANDS (a name's first letter will do)
      ask Soot           1 treat   learn an animal's ranking, or a classmate's
      feed Soot          2 treats  move up one place in an animal's ranking
      tempt Agnes Wart   1 treat   move an animal up one place in a classmate's
      try                free      see the odds of your honest list, at each length
      try Soot Quill     free      see the odds of any list
      submit Soot Quill            hand in this list, best first, and end the day
      look, rules, help, quit
    """
}

test "a day that's left at once ends with its seed" with scenarios {
  with_game(() => {
    run = run_command("--seed 7", input: "quit\n")
    expect run.exit_code == 0
    expect run.stdout == """
      {opening("Pudding, Quill, Wart, Soot, Vesper, Mittens")}

      You have 5 treats. What now?
      You slip away without handing in a list.

      To play this again, use --seed 7.

      """
  })
}

test "a day whose input runs out ends with its seed" with scenarios {
  with_game(() => {
    run = run_command("--seed 918", input: "ask v\nfeed v\nask e\ntempt e w\nlook\n")
    expect run.exit_code == 0
    expect run.stdout == """
      {opening("Pudding, Soot, Mittens, Vesper, Quill, Wart")}

      You have 5 treats. What now?
      Vesper takes the treat and confides: Edith, You, Cora, Agnes, Briar, Dulcie.

      You have 4 treats. What now?
      Vesper warms to you: You, Edith, Cora, Agnes, Briar, Dulcie.

      You have 2 treats. What now?
      Edith takes the treat and confides: Pudding, Soot, Quill, Wart, Vesper, Mittens.

      You have 1 treat. What now?
      Edith warms to Wart: Pudding, Soot, Wart, Quill, Vesper, Mittens.

      You have 0 treats. What now?
      YOUR NOTEBOOK (true wishes, best first)
        You               Pudding, Soot, Mittens, Vesper, Quill, Wart
        Agnes             ?
        Briar             ?
        Cora              ?
        Dulcie            ?
        Edith             Pudding, Soot, Wart, Quill, Vesper, Mittens
        Mittens the cat   ?
        Soot the cat      ?
        Quill the owl     ?
        Vesper the owl    You, Edith, Cora, Agnes, Briar, Dulcie
        Pudding the toad  ?
        Wart the toad     ?

      You have 0 treats. What now?
      You slip away without handing in a list.

      To play this again, use --seed 918.

      """
  })
}

test "a negative seed is played and told" with scenarios {
  with_game(() => {
    run = run_command("--seed -5", input: "submit\nsubmit Soot Soot\nrules\nquit\n")
    expect run.exit_code == 0
    expect run.stdout == """
      {opening("Quill, Mittens, Pudding, Vesper, Wart, Soot")}

      You have 5 treats. What now?
      Write it like this: submit Soot Quill Wart

      You have 5 treats. What now?
      Soot can be on your list only once.

      You have 5 treats. What now?
      {pages.rules(Term.new(1))}

      You have 5 treats. What now?
      You slip away without handing in a list.

      To play this again, use --seed -5.

      """
  })
}

test "a long seed is played and told" with scenarios {
  with_game(() => {
    run = run_command("--seed 987654321098765", input: "ask Mittens\nask Agnes\nquit\n")
    expect run.exit_code == 0
    expect run.stdout == """
      {opening("Wart, Soot, Mittens, Pudding, Quill, Vesper")}

      You have 5 treats. What now?
      Mittens takes the treat and confides: Briar, Edith, Agnes, Dulcie, You, Cora.

      You have 4 treats. What now?
      Agnes takes the treat and confides: Wart, Mittens, Quill, Vesper, Pudding, Soot.

      You have 3 treats. What now?
      You slip away without handing in a list.

      To play this again, use --seed 987654321098765.

      """
  })
}

test "a bad option prints no seed" with scenarios {
  with_game(() => {
    run = run_command("--seed soon")
    expect run.exit_code == 2 and run.stdout == "" and run.stderr.contains("--seed")
  })
}

test "a reader that goes away ends the game with 141" with scenarios {
  with_game(() => {
    process = start_command("--seed 7")
    process.close_output()
    expect process.wait_for_exit(1m) == 141
  })
}
