// familiars [--seed N] [--days N]
//
// Plays one Registration Day, or a term of them, a line at a time. Only this module reads or
// prints.
import cli
import io
import sockets
import tasks
import ./answers
import ./cast { player }
import ./ceremony
import ./classmates
import ./commands
import ./day { Day }
import ./pages
import ./term { Length, Term }

// Registration Day for Familiars, a matchmaking contest for apprentice witches.
data Options {
  seed: Int?,        // play the day that has this number, in place of a random one
  days: Length = 1,  // play a term of 2 to 30 days, with treats to save
}

Options is cli.Cli { seed as "--seed N", days as "--days N" }

// After Ctrl-C, there's a second to finish an answer and one to leave. A game that's still running
// then, as when nobody reads what it prints, is killed.
const time_to_leave = 2s

fn main() -> u8 {
  // The seed would deal every day again, so it's told only once the game has been played to its
  // end.
  claim before tell_seed(told, length) { play_term(told, length) returned _ }
  claim play_term.calls.size <= 1
  claim never uses Console except [cli.read, cli.report, play_term, tell_seed]

  // A game that has ended, in whatever way, has its seed told just once.
  claim after play_term(played, length) returned _ { tell_seed(played, length) called }
  claim tell_seed.calls.size <= 1

  options = cli.read<Options>("familiars") catch e { return cli.report(e) }

  // There have to be too many random days for anyone to search them for her notebook.
  seed = options.seed else Random.below(Int.max_value())
  (exit_code, received) = sockets.until_signal([:int], time_to_leave, () => {
    play_term(seed, options.days) catch e { return io.report(2, "familiars: {e}") }
    tell_seed(seed, options.days)

    // From here on, Ctrl-C would lose whatever was still waiting to be written.
    _ = Stdout.flush()
    0
  })

  // The shell has to see that the game was interrupted, even if it had just ended anyway.
  if received is some(signal) { Signals.exit_with_signal(signal) }
  exit_code
}

fn tell_seed(seed: Int, length: Length) {
  days_option = if length == 1 { "" } else { " --days {length}" }
  Console.print("\nTo play this again, use --seed {seed}{days_option}.")
}

// It deals each day only when that day begins, and prints nothing itself.
fn play_term(seed: Int, length: Length) {
  claim never uses Console except [play, wait_for_morning, give_cauldron, slip_away]
  claim tell_seed never called

  // Every prompt heeds Ctrl-C.
  claim never uses io.Reader.read_line except [next_line]

  // The first day begins a new term, and each other follows from the evening before it.
  claim before Day.new(dealt_from, so_far) {
    dealt_from == seed
      and ((play never called and so_far == Term.new(length)) or last play returned some(so_far))
  }

  claim before play(today, _) { last Day.new returned today }
  claim before give_cauldron(ended) { ended.is_over() and last play returned some(ended) }

  var input = io.stdin(), term = Term.new(length)
  loop {
    term = play(Day.new(seed, copy term), edit input) else break
    if term.is_over() { return give_cauldron(term) }
    if not wait_for_morning(term, edit input) { break }
  }

  slip_away(term)
}

// Returns the term as it stands that evening, or none if the player leaves. It isn't given the
// seed, so no page can show that or a later deal.
fn play(take day: Day, edit input: io.Reader) -> Term? {
  // The registrar gets the list that the player typed, and the ones that the others chose.
  claim before ceremony.announce(today, lists) {
    last commands.parse returned some(:submit(typed))
      and lists == classmates.collect_lists(today, typed)
  }

  // The term goes on from just the day and the lists that the ceremony had.
  claim before Term.after_day(today, lists) { ceremony.announce(today, lists) returned _ }
  claim if succeeds and result is some(evening) { Term.after_day returned evening }

  // The classmates have had their one turn before the player is shown anything of the day.
  claim classmates.spend_treats.calls.size <= 1
  claim before pages.morning(_) { classmates.spend_treats returned _ }
  claim never uses Day.buy except [classmates.spend_treats, answers.answer]
  claim never uses Day.take_back except [answers.answer]

  classmates.spend_treats(edit day)
  say(pages.morning(day.notebook(player)))

  loop {
    Console.print(pages.prompt(day.treats_left(player)))
    line = try next_line(edit input)
    parsed = commands.parse(line.utf8_lossy(), day.term) catch mistake {
      say(mistake.message())
      continue
    }

    command = parsed else continue
    if command is :submit(list) {
      lists = classmates.collect_lists(day, list)
      Console.print(ceremony.announce(day, lists))
      evening = Term.after_day(day, lists)
      if not evening.is_single_day() { say("\n{pages.standings(evening)}") }
      return evening
    }

    say(try answers.answer(edit day, command))
  }
}

// Returns false if the player leaves.
fn wait_for_morning(term: Term, edit input: io.Reader) -> Bool {
  loop {
    Console.print("Type next for day {term.today()}.")
    line = next_line(edit input) else return false
    command = commands.parse(line.utf8_lossy(), term) catch _ { continue }
    if command == :quit { return false }
    if command == :next { break }
  }

  Console.print("")
  true
}

// Returns none at the end of the input, or after Ctrl-C.
fn next_line(edit input: io.Reader) -> List<u8>? {
  line = input.read_line() catch io.Error { reason: :canceled, .. } { return none }

  // A line that was typed ahead is read without a wait, and only a wait notices Ctrl-C.
  if tasks.yield_now() { line } else { none }
}

fn give_cauldron(term: Term) {
  if not term.is_single_day() { Console.print(ceremony.cauldron(term)) }
}

fn slip_away(term: Term) {
  when = if term.is_single_day() { "without handing in a list" } else { "before the term is over" }
  Console.print("You slip away {when}.")
}

fn say(paragraph: Str) { Console.print("{paragraph}\n") }
