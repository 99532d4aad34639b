// What one day of a term hands on to the next: the points that were scored, and the treats that
// were kept. Everyone knows all of it. A single day is a term whose length is 1.
import ./cast { Apprentice, class_size, seats }
import ./day { Day }
import ./registrar { Lists }
import ./scores { Score, Standing, beats }

// The treats that everyone gets each morning.
pub const allowance = 5

pub type Length = Int where 1 <= it <= 30

// How one apprentice's day went.
pub data Outcome { score: Score, spent: Size }

pub type Term {
  pub readonly length: Length,
  // Everyone's outcome, for each day that has been played.
  pub readonly evenings: List<[Outcome; class_size]>,
}
  claim @evenings.size <= @length

  // Nobody has borrowed.
  claim every seat in 0..class_size {
    @evenings.sum(evening => evening[seat].spent) <= 5 * @evenings.size
  }

pub fn Term.new(length: Length) -> Term {
  claim result.length == length and result.evenings.is_empty()

  Term { length, evenings: [] }
}

pub fn Term.is_single_day(self) -> Bool { @length == 1 }

// The number of the day that follows the last evening, counting from 1.
pub fn Term.today(self) -> Int { @evenings.size + 1 }

pub fn Term.is_last_day(self) -> Bool { @today() == @length }

pub fn Term.is_over(self) -> Bool { @evenings.size == @length }

// What she had left on the last evening.
pub fn Term.treats_kept(self, apprentice: Apprentice) -> Int {
  claim 0 <= result <= 5 * @evenings.size

  allowance * @evenings.size - @evenings.sum(evening => evening[apprentice].spent)
}

pub fn Term.morning_treats(self, apprentice: Apprentice) -> Int {
  @treats_kept(apprentice) + allowance
}

pub fn Term.total(self, apprentice: Apprentice) -> Score {
  claim result.own == @evenings.sum(evening => evening[apprentice].score.own)
  claim result.familiar == @evenings.sum(evening => evening[apprentice].score.familiar)

  Score {
    own: @evenings.sum(evening => evening[apprentice].score.own),
    familiar: @evenings.sum(evening => evening[apprentice].score.familiar),
  }
}

pub fn Term.standings(self) -> List<Standing> {
  // Each apprentice has one row, with her total.
  claim result.size == class_size
  claim every seat in 0..class_size {
    any row in result { row.apprentice == seat }
  }

  claim every row in result { row.score == @total(row.apprentice) }

  // Her place is one more than the number who beat her, and the best come first.
  claim every row in result {
    row.rank == 1 + result.count(rival => beats(rival.score, row.score))
  }

  claim every at in 1..result.size { result[at - 1].rank <= result[at].rank }

  scores.ranked(seats.map(seat => @total(seat)))
}

// Those who win the Golden Cauldron, or share it.
pub fn Term.champions(self) -> List<Apprentice> {
  require @is_over()

  claim not result.is_empty()
  claim every seat in 0..class_size {
    result.has(seat) == every rival in 0..class_size { not beats(@total(rival), @total(seat)) }
  }

  scores.leaders(seats.map(seat => @total(seat)))
}

// The day's term, once these lists have been handed in and matched.
pub fn Term.after_day(day: Day, lists: Lists) -> Term {
  require not day.term.is_over()

  // It gains one evening, with the scores that the day's true wishes give and all that was spent.
  claim result.length == day.term.length
  claim result.evenings.size == day.term.today() and day.term.evenings.is_prefix_of(result.evenings)
  claim every seat in 0..class_size {
    outcome = result.evenings[day.term.evenings.size][seat]
    outcome.score == scores.score(day.wishes, registrar.register(lists).matching, seat)
      and outcome.spent == day.treats_spent(seat)
  }

  // No treat is lost or gained overnight.
  claim every seat in 0..class_size { result.treats_kept(seat) == day.treats_left(seat) }

  matching = registrar.register(lists).matching
  var evening = [Outcome { score: Score { own: 0, familiar: 0 }, spent: 0 }; class_size]
  for seat in 0..class_size {
    evening[seat] = Outcome {
      score: scores.score(day.wishes, matching, seat),
      spent: day.treats_spent(seat),
    }
  }

  Term { length: day.term.length, evenings: day.term.evenings + [evening] }
}
