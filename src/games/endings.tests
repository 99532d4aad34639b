// How a game ends, by a list, quit, the end of the input or Ctrl-C, and when its seed is told.
import server/scenarios { start_command }
import /src/main { transcript, with_game }
import ./expected { day_rules, opening, seed_7_wishes, slipping_away }

// A line of each kind that doesn't end the day.
table Line      | text: Str {
  ask_animal    | "ask p"
  ask_classmate | "ask a"
  feed          | "feed p"
  tempt         | "tempt a s"
  undo          | "undo"
  try_honesty   | "try"
  try_list      | "try p q"
  look          | "look"
  rules         | "rules"
  help          | "help"
  mistake       | "dance"
  blank         | ""
}

table Ending   | text: Str {
  submit       | "submit p q"
  quit         | "quit"
  end_of_input | ""
}

// Each kind of prompt, and how to reach it.
table Prompt | days: Int | lead_in: Str {
  single_day | 1         | ""
  first_day  | 2         | ""
  evening    | 2         | "submit s\n"
  last_day   | 2         | "submit s\nnext\n"
}

// Reads the seed from the last line of a game that has this many days.
fn printed_seed(printed: Str, days: Int) -> Int {
  options = printed.cut_text("\n\nTo play this again, use --seed ").1
  after_seed = if days == 1 { ".\n" } else { " --days {days}.\n" }
  options?.strip_suffix(after_seed)?.to_int() else panic("the last line doesn't have the seed")
}

// Types the lines at a terminal, presses Ctrl-C at the next prompt, and returns all that's printed.
fn interrupted(arguments: Str, input: Str) -> Text {
  process = start_command(arguments, has_terminal: true)
  process.type_text(input)
  expect process.wait_for_exit(1s) is none
  process.signal(:int)
  expect process.wait_for_exit(1s) == 130 and process.stderr() == ""
  process.stdout()
}

test "quitting, or the end of the input, hands in nothing" with scenarios {
  with_game(() => {
    printed = transcript("--seed 7", each("", "quit\nsubmit soot\n"))
    expect printed.ends_with("What now?\n{slipping_away(7)}")
  })
}

test "a day that's left at once ends with its seed" with scenarios {
  with_game(() => {
    printed = transcript("--seed 7", "quit\n")
    expect printed == """
      {opening(seed_7_wishes)}

      You have 5 treats. What now?
      You slip away without handing in a list.

      To play this again, use --seed 7.

      """
  })
}

test "a day whose input runs out ends with its seed" with scenarios {
  with_game(() => {
    printed = transcript("--seed 918", "ask v\nfeed v\nask e\ntempt e w\nlook\n")
    expect printed == """
      {opening("Pudding, Soot, Mittens, Vesper, Quill, Wart")}

      You have 5 treats. What now?
      Vesper takes the treat and confides: Edith, You, Cora, Agnes, Briar, Dulcie.

      You have 4 treats. What now?
      Vesper warms to you: You, Edith, Cora, Agnes, Briar, Dulcie.

      You have 2 treats. What now?
      Edith takes the treat and confides: Pudding, Soot, Quill, Wart, Vesper, Mittens.

      You have 1 treat. What now?
      Edith warms to Wart: Pudding, Soot, Wart, Quill, Vesper, Mittens.

      You have 0 treats. What now?
      YOUR NOTEBOOK (true wishes, best first)
        You               Pudding, Soot, Mittens, Vesper, Quill, Wart
        Agnes             ?
        Briar             ?
        Cora              ?
        Dulcie            ?
        Edith             Pudding, Soot, Wart, Quill, Vesper, Mittens
        Mittens the cat   ?
        Soot the cat      ?
        Quill the owl     ?
        Vesper the owl    You, Edith, Cora, Agnes, Briar, Dulcie
        Pudding the toad  ?
        Wart the toad     ?

      You have 0 treats. What now?
      You slip away without handing in a list.

      To play this again, use --seed 918.

      """
  })
}

test "a negative seed is played and told" with scenarios {
  with_game(() => {
    printed = transcript("--seed -5", "submit\nsubmit Soot Soot\nrules\nquit\n")
    expect printed == """
      {opening("Quill, Mittens, Pudding, Vesper, Wart, Soot")}

      You have 5 treats. What now?
      Write it like this: submit Soot Quill Wart

      You have 5 treats. What now?
      Soot can be on your list only once.

      You have 5 treats. What now?
      {day_rules}

      You have 5 treats. What now?
      You slip away without handing in a list.

      To play this again, use --seed -5.

      """
  })
}

test "a long seed is played and told" with scenarios {
  with_game(() => {
    printed = transcript("--seed 987654321098765", "ask Mittens\nask Agnes\nquit\n")
    expect printed == """
      {opening("Wart, Soot, Mittens, Pudding, Quill, Vesper")}

      You have 5 treats. What now?
      Mittens takes the treat and confides: Briar, Edith, Agnes, Dulcie, You, Cora.

      You have 4 treats. What now?
      Agnes takes the treat and confides: Wart, Mittens, Quill, Vesper, Pudding, Soot.

      You have 3 treats. What now?
      You slip away without handing in a list.

      To play this again, use --seed 987654321098765.

      """
  })
}

test "the first line doesn't give the seed away" with scenarios {
  with_game(() => {
    printed = transcript(each("", "--seed 7"), "quit\n")
    expect printed.lines()[0] == "REGISTRATION DAY FOR FAMILIARS"
  })
}

// If there were only 10^15 days, all twenty would be among them.
test "there are too many random days to search for a notebook" with scenarios {
  with_game(() => {
    seeds = List.filled_by(20, _ => printed_seed(transcript("", ""), days: 1))
    expect Set.of(seeds).size == 20 and seeds.any(seed => seed >= 1_000_000_000_000_000)
  })
}

test "whatever is typed, the seed is told only once the day is over, and plays it again" (
  chosen: Int?,
  lines: [Line; 6],
  ending: Ending,
) with scenarios {
  set_time_limit(120s)
  with_game(() => {
    input = "{lines.map(line => line.text).join("\n")}\n{ending.text}"
    printed = transcript(chosen.map(seed => "--seed {seed}") else "", input)
    seed = printed_seed(printed, days: 1)
    day_itself = printed.trim_suffix("\nTo play this again, use --seed {seed}.\n")
    expect chosen is none or chosen == seed
    expect not day_itself.contains("seed")

    // The odds have short numbers.
    if "{seed}".size > 3 { expect not day_itself.contains("{seed}") }
    expect transcript("--seed {seed}", input) == printed
  })
}

test "whatever is typed, the seed is told only once the term is over, and plays it again" (
  days: [[Line; 2]; 2],
  ending: Ending,
) with scenarios {
  set_time_limit(120s)
  with_game(() => {
    typed = days.map(lines => lines.map(line => line.text).join("\n"))
    input = "{typed[0]}\nsubmit s\nnext\nstandings\n{typed[1]}\n{ending.text}"
    printed = transcript("--days 2", input)
    seed = printed_seed(printed, days: 2)
    term_itself = printed.trim_suffix("\nTo play this again, use --seed {seed} --days 2.\n")
    expect not term_itself.contains("seed")
    if "{seed}".size > 3 { expect not term_itself.contains("{seed}") }
    expect term_itself.contains("The Golden Cauldron goes to") == (ending == :submit)
    expect transcript("--seed {seed} --days 2", input) == printed
  })
}

test "Ctrl-C tells a random term's seed" with scenarios {
  with_game(() => {
    printed = interrupted("--days 5", "submit m\nnext\n")
    expect printed.contains(
      "What now?\nYou slip away before the term is over.\n\nTo play this again"
    )
    seed = printed_seed(printed, days: 5)
    expect transcript("--seed {seed} --days 5", "submit m\nnext\nquit\n") == printed
  })
}

test "at any prompt, Ctrl-C prints just what quit does, and a half-typed line isn't played" (
  chosen: Int?,
  prompt: Prompt,
  lines: [Line; 3],
  half_typed: Ending,
) with scenarios {
  set_time_limit(120s)
  with_game(() => {
    days = "--days {prompt.days}"
    input = "{prompt.lead_in}{lines.map(line => line.text).join("\n")}\n"
    arguments = chosen.map(seed => "--seed {seed} {days}") else days
    printed = interrupted(arguments, "{input}{half_typed.text}")
    seed = printed_seed(printed, prompt.days)
    expect chosen is none or chosen == seed
    expect transcript("--seed {seed} {days}", "{input}quit\n") == printed
  })
}
