// familiars [--seed N]
//
// Plays one Registration Day, a line at a time. Only this module reads or prints.
import cli
import io
import ./answers
import ./cast { player }
import ./ceremony
import ./classmates
import ./commands
import ./day { Day }
import ./pages

// Registration Day for Familiars, a matchmaking contest for apprentice witches.
data Options {
  seed: Int?,  // play the day that has this number, in place of a random one
}

Options is cli.Cli { seed as "--seed N" }

fn main() -> u8 {
  // The seed would deal the day again, so it's told only once that day has been played to its end.
  claim before tell_seed(told) { Day.new(told) returned _ and play returned _ }
  claim Day.new.calls.size <= 1 and play.calls.size <= 1
  claim never uses Console except [cli.read, cli.report, play, tell_seed]

  options = cli.read<Options>("familiars") catch e { return cli.report(e) }

  // There have to be too many random days for anyone to search them for her notebook.
  seed = options.seed else Random.below(Int.max_value())
  play(Day.new(seed)) catch e { return io.report(2, "familiars: {e}") }
  tell_seed(seed)

  0
}

fn tell_seed(seed: Int) { Console.print("\nTo play this again, use --seed {seed}.") }

// It isn't given the seed, so no page can show it.
fn play(take day: Day) {
  // The registrar gets the list that the player typed, and the ones that the others chose.
  claim before ceremony.announce(today, lists) {
    last commands.parse returned some(:submit(typed))
      and lists == classmates.collect_lists(today, typed)
  }

  // The classmates have had their one turn before the player is shown anything of the day.
  claim classmates.spend_treats.calls.size <= 1
  claim before pages.morning(_) { classmates.spend_treats returned _ }
  claim never uses Day.buy except [classmates.spend_treats, answers.answer]

  classmates.spend_treats(edit day)
  say(pages.morning(day.notebook(player)))

  var input = io.stdin()
  loop {
    Console.print(pages.prompt(day.treats_left(player)))
    line = input.read_line() else break
    parsed = commands.parse(line.utf8_lossy(), day.term) catch mistake {
      say(mistake.message())
      continue
    }

    command = parsed else continue
    if command is :submit(list) {
      return Console.print(ceremony.announce(day, classmates.collect_lists(day, list)))
    }

    say(answers.answer(edit day, command) else break)
  }

  Console.print("You slip away without handing in a list.")
}

fn say(paragraph: Str) { Console.print("{paragraph}\n") }
