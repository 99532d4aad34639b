// Tests a list by running the registrar on days that agree with what an apprentice knows.
import random { Rng }
import ./cast { Animal, Apprentice, class_size, seats }
import ./registrar { Lists }
import ./scores
import ./wishes { Notebook, Ranking, move_up, place }

const imagined_day_count = 200

// The days that an apprentice thinks possible, as the lists that would be handed in on each.
pub data Outlook { apprentice: Apprentice, ranking: Ranking, days: List<Lists> }

pub fn imagine(notebook: Notebook, apprentice: Apprentice, dice: Rng) -> Outlook {
  var rng = dice, days = List<Lists>()
  for _ in 0..imagined_day_count { days.push(imagine_day(notebook, apprentice, edit rng)) }
  ranking = notebook.apprentices[apprentice] else panic("an apprentice knows her own wishes")
  Outlook { apprentice, ranking, days }
}

// She expects each of the others to have fed one of her two favorites, and to shorten her list.
fn imagine_day(notebook: Notebook, apprentice: Apprentice, edit rng: Rng) -> Lists {
  var guess = notebook.imagine(edit rng)
  for other in seats {
    fed = guess.apprentices[other][rng.below(2)]
    if other != apprentice
        and notebook.animals[fed] is none
        and place(guess.animals[fed], other) > 0 {
      move_up(edit guess.animals[fed], other)
    }
  }

  var lists = guess.honest_lists()
  for seat in seats { lists.apprentices[seat].truncate(rng.between(3, class_size)) }
  lists
}

// The familiar that this list would bring her on each of the days.
pub fn Outlook.outcomes(self, list: [Animal]) -> List<Animal?> {
  @days.map(day => {
    var lists = day
    lists.apprentices[@apprentice] = copy list
    registrar.register(lists).matching.familiars[@apprentice]
  })
}

// The points that a list would earn over all the days, less `dread` for each day that ends alone.
pub fn Outlook.worth(self, list: [Animal], dread: Int) -> Int {
  @outcomes(list)
    .sum(familiar => if familiar is none { -dread } else { scores.points(@ranking, familiar) })
}

// Of lists that do equally well, this returns the earliest candidate.
pub fn Outlook.best_list(self, dread: Int) -> List<Animal> {
  claim candidates(@ranking).has(result)
  claim every list in candidates(@ranking) { @worth(list, dread) <= @worth(result, dread) }

  candidates(@ranking).max_by(list => @worth(list, dread)) else panic("honesty is a candidate")
}

// The honest list, then its shortenings, and then the same for each way to move one animal.
fn candidates(ranking: Ranking) -> List<List<Animal>> {
  var lists = Set.of(shortenings(ranking))
  for from in seats {
    for to in seats {
      var reordered: List<Animal> = copy ranking[..]
      animal = reordered.remove(from)
      reordered.insert(to, animal)
      lists.extend(shortenings(reordered))
    }
  }

  lists.keys()
}

// From the whole list down to its first name.
pub fn shortenings(list: [Animal]) -> List<List<Animal>> {
  List.filled_by(list.size, dropped => copy list[..list.size - dropped])
}
