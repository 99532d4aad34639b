// Tests a list by running the registrar on days that agree with what an apprentice knows.
import random { Rng }
import ./cast { Animal, Apprentice, Seat, class_size, classmates, seats }
import ./characters { favorite_count, foreseen_place, is_predictable }
import ./hints
import ./registrar { Lists }
import ./scores
import ./wishes { Notebook, Ranking, Wishes, move_up, place }

const imagined_day_count = 200

// The days that an apprentice thinks possible, as the lists that would be handed in on each.
pub data Outlook { apprentice: Apprentice, ranking: Ranking, days: List<Lists> }

// Each animal that she knows hands in its ranking, and each apprentice the start of hers.
pub spec fn agrees_with(notebook: Notebook, day: Lists) -> Bool {
  every seat in 0..class_size {
    (if notebook.animals[seat] is some(known) { day.animals[seat] == known })
      and (if notebook.apprentices[seat] is some(known) {
        day.apprentices[seat].is_prefix_of(known)
      })
  }
}

pub fn imagine(notebook: Notebook, apprentice: Apprentice, dice: Rng) -> Outlook {
  claim result.apprentice == apprentice and notebook.apprentices[apprentice] == result.ranking
  claim result.days.size == 200 and every day in result.days { agrees_with(notebook, day) }

  var rng = dice, days = List<Lists>()
  for _ in 0..imagined_day_count { days.push(imagine_day(notebook, apprentice, edit rng)) }
  ranking = notebook.apprentices[apprentice] else panic("an apprentice knows her own wishes")
  Outlook { apprentice, ranking, days }
}

// She expects each of the others to have fed an animal, and to shorten her list.
fn imagine_day(notebook: Notebook, apprentice: Apprentice, edit rng: Rng) -> Lists {
  claim agrees_with(notebook, result)

  // The animals took their leanings, and the classmates fed them, before anyone was tempted.
  hinted = hints.guess_wishes(notebook.untempted(), apprentice, edit rng)
  var guess = wishes.deal_unknown(hinted.apprentices, hinted.animals, edit rng)
  feed_by_habit(edit guess, notebook, apprentice)
  feed_at_random(edit guess, notebook, apprentice, edit rng)

  for seat in 0..class_size {
    if notebook.apprentices[seat] is some(known) { guess.apprentices[seat] = known }
  }

  var lists = guess.honest_lists()
  for seat in seats { lists.apprentices[seat].truncate(rng.between(3, class_size)) }
  lists
}

// Those whose feeding she can foresee take their turns, as the classmates do in a term. A ranking
// that's in the notebook shows their feeding already.
fn feed_by_habit(edit guess: Wishes, notebook: Notebook, guesser: Apprentice) {
  claim every seat in 0..class_size {
    if notebook.animals[seat] is not none { guess.animals[seat] == (old guess).animals[seat] }
  }

  for other in classmates {
    fed = guess.apprentices[other][0]
    if other != guesser and is_predictable(other, notebook.term) and notebook.animals[fed] is none {
      from = place(guess.animals[fed], other)
      for _ in foreseen_place(other, notebook.term, from)..from {
        // allow(slow-guard): a ranking has only six names
        move_up(edit guess.animals[fed], other)
      }
    }
  }
}

// Each of those whose feeding she can't foresee feeds one of her favorites once. That's everyone
// else on a single day, and the player in a term.
fn feed_at_random(edit guess: Wishes, notebook: Notebook, guesser: Apprentice, edit rng: Rng) {
  claim every seat in 0..class_size {
    if notebook.animals[seat] is not none { guess.animals[seat] == (old guess).animals[seat] }
  }

  for other in seats {
    // This rolls even for those who don't feed. Skipping a roll would change every seed's odds.
    fed = guess.apprentices[other][rng.below(favorite_count)]
    if other != guesser
        and not is_predictable(other, notebook.term)
        and notebook.animals[fed] is none
        and place(guess.animals[fed], other) > 0 {
      move_up(edit guess.animals[fed], other)
    }
  }
}

// The familiar that this list would bring her on each of the days.
pub fn Outlook.outcomes(self, list: [Animal]) -> List<Animal?> {
  @days.map(day => {
    var lists = day
    lists.apprentices[@apprentice] = copy list
    registrar.register(lists).matching.familiars[@apprentice]
  })
}

// The points that a list would earn over all the days, less `dread` for each day that ends alone.
pub fn Outlook.worth(self, list: [Animal], dread: Int) -> Int {
  @outcomes(list)
    .sum(familiar => if familiar is none { -dread } else { scores.points(@ranking, familiar) })
}

// The ranking with one animal moved, or none if `from == to`, and then cut to any length.
pub spec fn is_variation(ranking: Ranking, list: [Animal]) -> Bool {
  list.size > 0 and any from in 0..class_size {
    any to in 0..class_size { list.is_prefix_of(moved(ranking, from, to)) }
  }
}

pub spec fn moved(ranking: Ranking, from: Seat, to: Seat) -> [Animal] {
  others = ranking.without(from)
  others[..to] + [ranking[from]] + others[to..]
}

// Of lists that do equally well, this returns the earliest candidate.
pub fn Outlook.best_list(self, dread: Int) -> List<Animal> {
  claim candidates(@ranking).has(result)
  claim every list in candidates(@ranking) { @worth(list, dread) <= @worth(result, dread) }
  claim every list: List<Animal> {
    if is_variation(@ranking, list) { @worth(list, dread) <= @worth(result, dread) }
  }

  candidates(@ranking).max_by(list => @worth(list, dread)) else panic("honesty is a candidate")
}

// The honest list, then its shortenings, and then the same for each way to move one animal.
fn candidates(ranking: Ranking) -> List<List<Animal>> {
  claim every list: List<Animal> {
    if is_variation(ranking, list) { result.has(list) }
  }

  var lists = Set.of(shortenings(ranking))
  for from in 0..class_size {
    invariant every done in 0..from {
      every to in 0..class_size {
        every size in 1..=class_size { lists.has(moved(ranking, done, to)[..size]) }
      }
    }

    for to in 0..class_size {
      invariant every done in 0..from {
        every spot in 0..class_size {
          every size in 1..=class_size { lists.has(moved(ranking, done, spot)[..size]) }
        }
      }

      invariant every done in 0..to {
        every size in 1..=class_size { lists.has(moved(ranking, from, done)[..size]) }
      }

      var reordered: List<Animal> = copy ranking[..]
      animal = reordered.remove(from)
      reordered.insert(to, animal)
      prove reordered == moved(ranking, from, to)
      lists.extend(shortenings(reordered))
    }
  }

  lists.keys()
}

// From the whole list down to its first name.
pub fn shortenings(list: [Animal]) -> List<List<Animal>> {
  claim result.size == list.size
  claim every size in 1..=list.size { result[list.size - size] == list[..size] }
  claim every size in 1..=list.size { result.has(list[..size]) }

  List.filled_by(list.size, dropped => copy list[..list.size - dropped])
}
