// How far each classmate feeds her first wish in a term. The rules tell everyone, so guesses go by
// this too.
import ./cast { Apprentice, Seat, player }
import ./purchases { ask_price, feed_price }
import ./term { Term }

const briar: Apprentice = 2
const dulcie: Apprentice = 4

pub type Habit = spender | saver

pub fn habit(classmate: Apprentice, term: Term) -> Habit {
  if classmate == briar or classmate == dulcie or term.is_last_day() { :spender } else { :saver }
}

// The place that she feeds her way up to, with these treats. First place is 0.
pub fn Habit.climb(self, from: Seat, treats: Int) -> Seat {
  require treats >= 0

  // She never drops, and never buys a place that she can't pay for.
  claim result <= from and 2 * (from - result) <= treats

  // A spender stops only when she's first or can't pay. A saver goes to second place or stays put.
  claim if self == :spender { result == 0 or treats - 2 * (from - result) < 2 }
  claim if self == :saver {
    result == if from > 1 and 2 * (from - 1) <= treats { 1 } else { from }
  }

  highest = max(from - treats / feed_price, 0)
  match self {
    :spender => highest
    :saver => if highest <= 1 { min(from, 1) } else { from }
  }
}

// Nobody can tell how the player will spend. On a single day, a classmate may feed either favorite.
pub fn is_predictable(apprentice: Apprentice, term: Term) -> Bool {
  apprentice != player and not term.is_single_day()
}

// Where anyone can tell that she'll climb to today, from the treats that the standings show.
pub fn foreseen_place(classmate: Apprentice, term: Term, from: Seat) -> Seat {
  treats = term.morning_treats(classmate) - ask_price
  habit(classmate, term).climb(from, treats)
}
