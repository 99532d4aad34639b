// How the classmates differ, and how far each feeds. The rules tell everyone about a term's
// feeding, so guesses go by this too.
import ./cast { Apprentice, Seat, apprentice_names, classmates, player }
import ./purchases { ask_price, feed_price }
import ./term { Term }

// Her favorites are this many of her first wishes. On a single day, she feeds only those.
pub const favorite_count = 2

// How she feeds her first wish in a term.
pub type Habit = spender | saver

// The classmates, in seat order. Dread is how many points she'd give up to avoid going home alone.
// A short list holds the animals back for everyone, so if they were all bold, the player's own list
// would hardly matter.
pub table Character | dread: Int | habit: Habit {
  agnes             | 200        | :saver
  briar             | 5          | :spender
  cora              | 60         | :saver
  dulcie            | 15         | :spender
  edith             | 30         | :saver
}

pub fn character(classmate: Apprentice) -> Character {
  require classmate != player

  Character.all[classmate - 1]
}

expect classmates.all(seat => character(seat).name == apprentice_names[seat].lower_ascii())

// On the last day, nobody saves.
pub fn todays_habit(classmate: Apprentice, term: Term) -> Habit {
  if term.is_last_day() { :spender } else { character(classmate).habit }
}

// The place that she feeds her way up to, with these treats. First place is 0.
pub fn Habit.climb(self, from: Seat, treats: Int) -> Seat {
  require treats >= 0

  // She never drops, and never buys a place that she can't pay for.
  claim result <= from and 2 * (from - result) <= treats

  // A spender stops only when she's first or can't pay. A saver goes to second place or stays put.
  claim if self == :spender { result == 0 or treats - 2 * (from - result) < 2 }
  claim if self == :saver {
    result == if from > 1 and 2 * (from - 1) <= treats { 1 } else { from }
  }

  highest = max(from - treats / feed_price, 0)
  match self {
    :spender => highest
    :saver => if highest <= 1 { min(from, 1) } else { from }
  }
}

// Nobody can tell how the player will spend. On a single day, a classmate may feed either favorite.
pub fn is_predictable(apprentice: Apprentice, term: Term) -> Bool {
  apprentice != player and not term.is_single_day()
}

// Where anyone can tell that she'll climb to today, from the treats that the standings show.
pub fn foreseen_place(classmate: Apprentice, term: Term, from: Seat) -> Seat {
  treats = term.morning_treats(classmate) - ask_price
  todays_habit(classmate, term).climb(from, treats)
}
