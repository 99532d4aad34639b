// familiars [--seed N]
//
// Plays one Registration Day, a line at a time. Only this module reads or prints.
import cli
import io
import ./answers
import ./cast { player }
import ./ceremony
import ./classmates
import ./commands
import ./day { Day }
import ./pages

// Registration Day for Familiars, a matchmaking contest for apprentice witches.
data Options {
  seed: Int?,  // play the day that has this number, in place of a random one
}

Options is cli.Cli { seed as "--seed N" }

fn main() -> u8 {
  options = cli.read<Options>("familiars") catch e { return cli.report(e) }
  play(options.seed else Random.below(1_000_000)) catch e { return io.report(2, "familiars: {e}") }

  0
}

fn play(seed: Int) {
  var day = Day.new(seed)
  classmates.spend_treats(edit day)
  say(pages.welcome(seed))
  say(pages.notebook_page(day.notebook(player)))
  say(pages.help)

  var input = io.stdin()
  loop {
    Console.print(pages.prompt(day.treats_left(player)))
    line = input.read_line() else break
    parsed = commands.parse(line.utf8_lossy()) catch mistake {
      say(mistake.message())
      continue
    }

    command = parsed else continue
    if command is :submit(list) {
      return Console.print(ceremony.announce(day, classmates.collect_lists(day, list)))
    }

    say(answers.answer(edit day, command) else break)
  }

  Console.print("You slip away without handing in a list.")
}

fn say(paragraph: Str) { Console.print("{paragraph}\n") }
