// These tests run the real main on a simulated machine. So do those in games/, which has a file for
// each subject.
import server/scenarios { run_command }
import ./games/expected { slipping_away }
import ./helpers { single_day }

pub fn with_game(scene: fn()) { scenarios.run(main, autostart: false, scene) }

// Plays a game that has to end with no error, and returns all that's printed.
pub fn transcript(arguments: Str, input: Str) -> Text {
  run = run_command(arguments, input: input)
  expect run.exit_code == 0 and run.stderr == ""
  run.stdout
}

const readme: Str = embed "../README.md"

// Its lines follow "$ tmp/main". Those after "> " are typed, and "..." stands for any output.
fn check_example(example: Str) {
  lines = example.lines().map(line => line.trim_prefix("    "))
  typed = lines.filter_map(line => line.strip_prefix("> "))
  shown = lines[1..].filter(line => not line.starts_with("> ")).join("\n")
  printed = transcript(lines[0], typed.join("\n"))
  var rest: Str = printed
  for excerpt in "{shown}\n".split_text("...\n") {
    if excerpt.is_empty() { continue }
    rest = rest.cut_text(excerpt).1 else panic("README.md shows what isn't printed: {excerpt}")
  }
}

test "README.md's examples of a day and a term run as shown" with scenarios {
  with_game(() => {
    examples = readme.split_text("\n\n").filter_map(block => block.strip_prefix("    $ tmp/main "))
    expect examples.size == 2
    for example in examples { check_example(example) }
  })
}

// The proof that secrets are kept is about `answer`, so main mustn't add to what that says.
test "before a list is in, only the opening, the prompts and the answers are printed"
    with scenarios {
  with_game(() => {
    lines = [
      "try", "undo", "ask p", "undo", "feed p", "undo", "feed p", "ask a", "tempt a s", "feed w",
      "try p q", "look", "rules", "?",
    ]
    var day = single_day(7)
    classmates.spend_treats(edit day)
    var expected =
      "{pages.welcome}\n\n{pages.notebook_page(day.notebook(player))}\n\n{pages.help(day.term)}\n\n"
    for line in lines {
      expected.add("{pages.prompt(day.treats_left(player))}\n")
      command = commands.parse(line, day.term) else panic("no line is blank")
      said = answers.answer(edit day, command) else panic("no line ends the day")
      expected.add("{said}\n\n")
    }

    expected.add("You have 0 treats. What now?\n{slipping_away(7)}")
    expect transcript("--seed 7", lines.join("\n")) == expected
  })
}

test "a bad option prints no seed" with scenarios {
  with_game(() => {
    run = run_command("--seed soon")
    expect run.exit_code == 2 and run.stdout == "" and run.stderr.contains("--seed")
  })
}

test "a term can't have any other length" with scenarios {
  with_game(() => {
    run = run_command("--seed 7 --days {each("0", "31", "many", "-2", "2.5", "")}")
    expect run.exit_code == 2 and run.stdout == "" and run.stderr.contains("--days")
  })
}
