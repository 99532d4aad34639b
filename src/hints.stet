// Guesses at the apprentices' wishes from the animals' rankings that are in a notebook. Animals
// lean toward those who want them least, so a ranking hints at who will propose to its holder.
import random { Rng }
import ./cast { Animal, Apprentice, Seat, class_size, classmates, seats, species }
import ./characters { favorite_count, foreseen_place, is_predictable }
import ./wishes { Notebook, Ranking, move_up, place }

// More rounds than this make no difference to the odds.
const round_count = 20

// These two were fitted to dealt days, after the classmates had spent their treats, so fit them
// again if the deal or the spending changes. The second is how many places of indifference it's
// worth that an apprentice may have fed the animal, because it's one of her two favorites.
const day_sharpness = 0.5
const feeding_places = 0.75

// This was fitted to terms. Their feeding is taken back before a hint is weighed, so it's less
// blurred.
const term_sharpness = 0.7

// The weight that's given to a ranking's having come about in some way that the classmates' habits
// don't explain, as it does when the player feeds. It keeps a hint from ruling out any guess.
const doubt = 0.01

// How much more the animal is drawn to an apprentice who has it this many places further down.
fn appeal_of(animal: Animal, places: F64, sharpness: F64) -> F64 {
  (species(animal).contrariness * sharpness * places).exp()
}

fn appeals(sharpness: F64) -> List<List<F64>> {
  seats.map(animal => seats.map(wish => appeal_of(animal, F64(wish), sharpness)))
}

const day_appeals = appeals(day_sharpness)
const term_appeals = appeals(term_sharpness)

const feeding_appeals: List<F64> =
  seats.map(animal => appeal_of(animal, feeding_places, day_sharpness))

// A guess at everyone's wishes, while it's being improved.
type Guess {
  guesser: Apprentice,
  is_single_day: Bool,
  // The rankings of the animals that she knows, as they'd be if she hadn't fed them.
  hints: [Ranking?; class_size] = [none; class_size],
  // By apprentice, the place of each animal in her wishes.
  places: [[Seat; class_size]; class_size] = [[0; class_size]; class_size],
  // For each of the others whose feeding she can foresee, where it takes her from each place.
  climbs: [[Seat; class_size]?; class_size] = [none; class_size],
}

// Returns the notebook with a guess at each apprentice's ranking that it lacks.
//
// The guesses begin at random, and are improved by a fixed number of trial swaps. Dealing again
// until the hints fit would be simpler, but might never end for a ranking that has been swayed.
pub fn guess_wishes(notebook: Notebook, guesser: Apprentice, edit rng: Rng) -> Notebook {
  claim result.animals == notebook.animals
  claim every seat in 0..class_size {
    if notebook.apprentices[seat] is some(known) { result.apprentices[seat] == known }
  }

  var guess = Guess { guesser, is_single_day: notebook.term.is_single_day() }
  for seat in seats {
    guess.hints[seat] = before_own_feeding(notebook, seat, guesser)
    ranking = notebook.apprentices[seat] else rng.sample(seats, class_size)
    for at, animal in ranking { guess.places[seat][animal] = at }
  }

  for other in classmates {
    if other != guesser and is_predictable(other, notebook.term) {
      var climb: [Seat; class_size] = [0; class_size]
      for from in seats { climb[from] = foreseen_place(other, notebook.term, from) }
      guess.climbs[other] = climb
    }
  }

  known_animals = seats.filter(seat => notebook.animals[seat] is not none)
  strangers = seats.filter(seat => notebook.apprentices[seat] is none)
  for _ in 0..round_count {
    for animal in known_animals {
      for stranger in strangers { guess.try_swap(stranger, animal, edit rng) }
    }
  }

  var filled = notebook
  for seat in 0..class_size {
    // allow(slow-guard): a ranking has only six names
    filled.apprentices[seat] =
      notebook.apprentices[seat] else seats.sorted_by(animal => guess.places[seat][animal])
  }

  filled
}

// The places that she bought say nothing about anyone's wishes, so she counts herself back down.
fn before_own_feeding(notebook: Notebook, animal: Animal, guesser: Apprentice) -> Ranking? {
  var ranking: Ranking = try notebook.animals[animal]
  for _ in 0..notebook.times_fed[animal] {
    // She can be last again, if someone has fed it since.
    below = ranking.get(place(ranking, guesser) + 1) else break

    // allow(slow-guard): a ranking has only six names
    move_up(edit ranking, below)
  }

  ranking
}

// Swaps the animal with a random one in the apprentice's wishes. If that makes the hints less
// likely, the swap is only kept in proportion. This is the Metropolis method, and repeating it
// makes each guess come up as often as the hints warrant.
fn Guess.try_swap(edit self, apprentice: Apprentice, animal: Animal, edit rng: Rng) {
  other = rng.below(class_size)
  before = @likelihood(animal) * @likelihood(other)
  @places[apprentice].swap(animal, other)
  after = @likelihood(animal) * @likelihood(other)
  if after < before * rng.float() { @places[apprentice].swap(animal, other) }
}

// The chance of the animal's hint. That's never 0, since feeding can bring about rankings that the
// deal can't.
fn Guess.likelihood(self, animal: Animal) -> F64 {
  hint = @hints[animal] else return 1.0
  as_dealt = @chance_of_deal(animal, hint)
  if @last_feeder(animal, class_size) is none { return as_dealt }
  doubt * as_dealt + (1.0 - doubt) * @chance_after_turns(animal, hint, class_size)
}

// Of those who sit before `turn`, the last who is foreseen to feed this animal.
fn Guess.last_feeder(self, animal: Animal, turn: Int) -> Apprentice? {
  for seat in reverse 0..turn {
    if @climbs[seat] is not none and @places[seat][animal] == 0 { return seat }
  }

  none
}

// The chance of this ranking once those who sit before `turn` have spent their treats. It takes
// back the last climb, and adds up the chances of each place that it could have begun from.
fn Guess.chance_after_turns(self, animal: Animal, ranking: [Seat], turn: Int) -> F64 {
  feeder = @last_feeder(animal, turn) else return @chance_of_deal(animal, ranking)
  climb = @climbs[feeder] else panic("a feeder's climb is foreseen")
  at = ranking.find(feeder) else panic("a ranking has everyone on it")
  var earlier = copy ranking, chance = 0.0
  for from in at..class_size {
    if from > at { earlier.swap(from - 1, from) }
    if climb[from] == at { chance += @chance_after_turns(animal, earlier, feeder) }
  }

  chance
}

// The chance of this ranking, if the animal drew each place by lot from those who were left,
// weighted by their appeal.
fn Guess.chance_of_deal(self, animal: Animal, ranking: [Seat]) -> F64 {
  var chance = 1.0, total = 0.0
  for _, seat in reverse ranking {
    wish = @places[seat][animal]
    var appeal = if @is_single_day { day_appeals[animal][wish] } else { term_appeals[animal][wish] }
    may_have_fed = wish < favorite_count and seat != @guesser and @climbs[seat] is none
    if may_have_fed { appeal *= feeding_appeals[animal] }
    total += appeal
    chance *= appeal / total
  }

  chance
}
