// What everyone truly wants, and how that's dealt at the start of the day.
import random { Rng }
import ./cast { Animal, Apprentice, Seat, class_size, seats, species }
import ./registrar { Lists }
import ./term { Term }

// Everyone on the other side, best first.
pub type Ranking = List<Seat> where it.size == class_size and seats.all(seat => it.has(seat))

pub data Wishes { apprentices: [Ranking; class_size], animals: [Ranking; class_size] }

// All that one apprentice knows: her own ranking and those that she paid for, her own feeding, and
// the term so far.
pub data Notebook {
  apprentices: [Ranking?; class_size] = [none; class_size],
  animals: [Ranking?; class_size] = [none; class_size],
  // How each known apprentice's ranking began the day, if it has been swayed since.
  before_tempting: [Ranking?; class_size] = [none; class_size],
  // How often the notebook's owner has fed each animal. She isn't told who else has.
  times_fed: [Size; class_size] = [0; class_size],
  // The term as it stood last evening, which everyone has seen in the standings.
  term: Term,
}

// The notebook as it would be if no apprentice had been tempted.
pub fn Notebook.untempted(self) -> Notebook {
  var notebook = Notebook { ..self, before_tempting: [none; class_size] }
  for seat in 0..class_size {
    if @before_tempting[seat] is some(ranking) { notebook.apprentices[seat] = ranking }
  }

  notebook
}

// Counts from 0, for the favorite.
pub fn place(ranking: Ranking, seat: Seat) -> Seat {
  claim ranking[result] == seat

  ranking.find(seat) else panic("a ranking has everyone on it")
}

// `seat` changes places with the one just above it, and nobody else moves.
pub spec fn moved_up(ranking: [Seat], seat: Seat) -> [Seat] {
  if ranking.find(seat) is some(at) and at > 0 {
    ranking.with_item_at(at - 1, seat).with_item_at(at, ranking[at - 1])
  } else {
    ranking
  }
}

pub fn move_up(edit ranking: Ranking, seat: Seat) {
  require place(ranking, seat) > 0
  claim ranking == moved_up(old ranking, seat)

  at = place(ranking, seat)

  // allow(slow-guard): a ranking has only six names
  ranking.swap(at - 1, at)
}

// `seat` changes places with the one just below it, and nobody else moves.
pub spec fn moved_down(ranking: [Seat], seat: Seat) -> [Seat] {
  if ranking.find(seat) is some(at) and at + 1 < ranking.size {
    ranking.with_item_at(at, ranking[at + 1]).with_item_at(at + 1, seat)
  } else {
    ranking
  }
}

pub fn move_down(edit ranking: Ranking, seat: Seat) {
  require place(ranking, seat) < class_size - 1
  claim ranking == moved_down(old ranking, seat)

  at = place(ranking, seat)

  // allow(slow-guard): a ranking has only six names
  ranking.swap(at, at + 1)
}

pub proof fn down_undoes_up(ranking: [Seat], seat: Seat) {
  require ranking.find(seat) is some(at) and at > 0

  claim moved_down(moved_up(ranking, seat), seat) == ranking
}

pub fn deal(edit rng: Rng) -> Wishes {
  deal_unknown([none; class_size], [none; class_size], edit rng)
}

// Keeps the rankings that are known, and deals the others. Real days and guessed ones both come
// from this, so that guesses follow the real odds.
pub fn deal_unknown(
  apprentices: [Ranking?; class_size],
  animals: [Ranking?; class_size],
  edit rng: Rng,
) -> Wishes {
  claim every seat in 0..class_size {
    if apprentices[seat] is some(known) { result.apprentices[seat] == known }
  }

  claim every seat in 0..class_size {
    if animals[seat] is some(known) { result.animals[seat] == known }
  }

  var wishes = Wishes { apprentices: [seats; class_size], animals: [seats; class_size] }
  for seat in 0..class_size {
    // allow(slow-guard): a ranking has only six names
    wishes.apprentices[seat] = apprentices[seat] else rng.sample(seats, class_size)
  }

  for seat in 0..class_size {
    wishes.animals[seat] = animals[seat] else deal_animal(seat, wishes.apprentices, edit rng)
  }

  wishes
}

// Contrary animals pull against the apprentices' wishes, so that there are usually several stable
// matchings, and the lists decide among them.
fn deal_animal(animal: Animal, admirers: [Ranking; class_size], edit rng: Rng) -> Ranking {
  var fondness = [0.0; class_size]
  for apprentice in seats {
    indifference = F64(place(admirers[apprentice], animal))
    whim = rng.float() * F64(class_size)
    fondness[apprentice] = species(animal).contrariness * indifference + whim
  }

  seats.sorted_by(apprentice => -fondness[apprentice])
}

pub fn Wishes.honest_lists(self) -> Lists {
  var lists = Lists { apprentices: [List(); class_size], animals: [List(); class_size] }
  for seat in 0..class_size {
    lists.apprentices[seat] = @apprentices[seat]
    lists.animals[seat] = @animals[seat]
  }

  lists
}
