// How the computer's apprentices play. Each decides from her own notebook.
import random { Rng }
import ./cast { Animal, Apprentice, class_size, classmates, player }
import ./characters { character, favorite_count, todays_habit }
import ./day { Day }
import ./purchases { Purchase, price }
import ./registrar { Lists }
import ./strategy
import ./wishes { Notebook, Ranking, place }

// They spend their treats before the player does, so nothing that the player learns goes stale.
pub fn spend_treats(edit day: Day) {
  // Each buys for herself, going by nothing but her notebook and the treats that she has left.
  claim before Day.buy(now, buyer, purchase) {
    buyer != player
      and next_purchase(now.notebook(buyer), buyer, now.treats_left(buyer)) == purchase
  }

  // Only the player tempts, so nobody remembers a first wish that she wasn't shown.
  claim day.wishes.apprentices == old day.wishes.apprentices

  for classmate in classmates {
    invariant day.wishes.apprentices == old day.wishes.apprentices

    while next_purchase(day.notebook(classmate), classmate, day.treats_left(classmate))
        is some(purchase) {
      day.buy(classmate, purchase) catch _ { panic("a classmate knows what she may buy") }
    }
  }
}

fn next_purchase(notebook: Notebook, classmate: Apprentice, treats: Int) -> Purchase? {
  claim result is not some(:tempt(_, _))

  ranking = notebook.apprentices[classmate] else panic("an apprentice knows her own wishes")
  options = if notebook.term.is_single_day() {
    single_day_options(notebook, classmate, ranking)
  } else {
    term_options(notebook, classmate, ranking, treats)
  }

  options.first_where(option => price(option) <= treats)
}

// She asks her two favorites, and feeds the one that's nearer to putting her first.
// Any treats that are left go on asking the other animals.
fn single_day_options(
  notebook: Notebook,
  classmate: Apprentice,
  ranking: Ranking,
) -> List<Purchase> {
  claim every option in result { option is not :tempt(_, _) }

  favorites = ranking[..favorite_count]
  var options = List<Purchase>()
  for animal in favorites {
    if notebook.animals[animal] is none { options.push(:ask(:animal(animal))) }
  }

  rivals_ahead = favorites.filter_map(
    animal => notebook.animals[animal].map(tastes => (place(tastes, classmate), animal))
  )
  for (rivals, animal) in rivals_ahead.sorted_by(((rivals, _)) => rivals) {
    if rivals > 0 { options.push(:feed(animal)) }
  }

  for animal in ranking[favorite_count..] {
    if notebook.animals[animal] is none { options.push(:ask(:animal(animal))) }
  }

  options
}

// She asks her first wish, and feeds it as her habit is. She keeps the rest until the last day,
// when it goes on asking the other animals.
fn term_options(
  notebook: Notebook,
  classmate: Apprentice,
  ranking: Ranking,
  treats: Int,
) -> List<Purchase> {
  claim every option in result { option is not :tempt(_, _) }

  // Until the last day, no treat goes on anything but her first wish.
  claim notebook.term.is_last_day() or every option in result {
    option == :ask(:animal(ranking[0])) or option == :feed(ranking[0])
  }

  first_wish = ranking[0]
  tastes = notebook.animals[first_wish] else return [:ask(:animal(first_wish))]
  at = place(tastes, classmate)
  if todays_habit(classmate, notebook.term).climb(at, treats) < at { return [:feed(first_wish)] }
  if not notebook.term.is_last_day() { return [] }
  ranking.filter(animal => notebook.animals[animal] is none).map(animal => :ask(:animal(animal)))
}

fn choose_list(notebook: Notebook, classmate: Apprentice, dice: Rng) -> List<Animal> {
  // No shortened or reordered list would do better on the days that she thinks possible.
  claim if strategy.imagine(notebook, classmate, dice) returns outlook {
    every list: List<Animal> {
      if strategy.is_variation(outlook.ranking, list) {
        outlook.worth(list, character(classmate).dread)
          <= outlook.worth(result, character(classmate).dread)
      }
    }
  }

  strategy.imagine(notebook, classmate, dice).best_list(character(classmate).dread)
}

// Puts the player's list with everyone else's.
pub fn collect_lists(day: Day, players_list: [Animal]) -> Lists {
  claim result.apprentices[player] == players_list
  claim every seat in 0..class_size { result.animals[seat] == day.wishes.animals[seat] }
  claim every seat in 1..class_size {
    result.apprentices[seat] == choose_list(day.notebook(seat), seat, day.dice[seat])
  }

  var lists = day.wishes.honest_lists()
  for classmate in 1..class_size {
    lists.apprentices[classmate] =
      choose_list(day.notebook(classmate), classmate, day.dice[classmate])
  }

  lists.apprentices[player] = copy players_list
  lists
}

// A classmate's list stays the same if the player's changes, along with every secret that she
// hasn't paid for.
pub proof fn classmates_cannot_peek(
  day: Day,
  other_day: Day,
  list: [Animal],
  other_list: [Animal],
  classmate: Apprentice,
) {
  require classmate != player
  require day.notebook(classmate) == other_day.notebook(classmate)
  require identical(day.dice[classmate], other_day.dice[classmate])

  claim if collect_lists(day, list) returns lists {
    if collect_lists(other_day, other_list) returns other_lists {
      lists.apprentices[classmate] == other_lists.apprentices[classmate]
    }
  }
}
