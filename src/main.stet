// familiars [--seed N]
//
// Plays one Registration Day, a line at a time. Only this module reads or prints.
import cli
import io
import ./cast { player }
import ./ceremony
import ./classmates
import ./commands
import ./day { Day, Purchase }
import ./pages
import ./strategy { Outlook }

// Registration Day for Familiars, a matchmaking contest for apprentice witches.
data Options {
  seed: Int?,  // play the day that has this number, in place of a random one
}

Options is cli.Cli { seed as "--seed N" }

fn main() -> u8 {
  options = cli.read<Options>("familiars") catch e { return cli.report(e) }
  play(options.seed else Random.below(1_000_000)) catch e { return io.report(2, "familiars: {e}") }

  0
}

fn play(seed: Int) {
  var day = Day.new(seed)
  classmates.spend_treats(edit day)
  say(pages.welcome(seed))
  say(pages.notebook_page(day.notebook(player)))
  say(pages.help)

  var input = io.stdin()
  loop {
    Console.print(pages.prompt(day.treats_left(player)))
    line = input.read_line() else break
    parsed = commands.parse(line.utf8_lossy()) catch mistake {
      say(mistake.message())
      continue
    }

    command = parsed else continue
    match command {
      :buy(purchase) => say(spend(edit day, purchase))
      :try_list(list) => say(pages.crystal_ball(players_outlook(day), [list]))
      :try_shortenings => {
        outlook = players_outlook(day)
        say(pages.crystal_ball(outlook, strategy.shortenings(outlook.ranking)))
      }
      :submit(list) =>
        return Console.print(ceremony.announce(day, classmates.collect_lists(day, list)))
      :look => say(pages.notebook_page(day.notebook(player)))
      :rules => say(pages.rules)
      :help => say(pages.help)
      :quit => break
    }
  }

  Console.print("You slip away without handing in a list.")
}

fn spend(edit day: Day, purchase: Purchase) -> Text {
  day.buy(player, purchase) catch refusal { return pages.explain(refusal) }
  pages.receipt(day.notebook(player), purchase)
}

fn players_outlook(day: Day) -> Outlook {
  strategy.imagine(day.notebook(player), player, day.dice[player])
}

fn say(paragraph: Str) { Console.print("{paragraph}\n") }
