// Days, notebooks and terms for other tests to begin from.
import ./classmates
import ./day { Day }
import ./term { Length, Term }
import ./wishes { Notebook }

pub fn single_day(seed: Int) -> Day { Day.new(seed, Term.new(1)) }

// A single day's notebook, with no ranking in it.
pub fn blank_notebook() -> Notebook { Notebook { term: Term.new(1) } }

// The term after some days on which nobody spent or lied.
pub fn idle_term(seed: Int, length: Length, days_played: Int) -> Term {
  var so_far = Term.new(length)
  for _ in 0..days_played {
    today = Day.new(seed, so_far)
    so_far = Term.after_day(today, today.wishes.honest_lists())
  }

  so_far
}

// The term after some days on which the classmates spent as they do, and nobody lied.
pub fn played_term(seed: Int, length: Length, days_played: Int) -> Term {
  var so_far = Term.new(length)
  for _ in 0..days_played {
    var today = Day.new(seed, so_far)
    classmates.spend_treats(edit today)
    so_far = Term.after_day(today, today.wishes.honest_lists())
  }

  so_far
}
