// How the computer's apprentices play. Each decides from her own notebook.
import ./cast { Animal, Apprentice, class_size, player }
import ./day { Day }
import ./registrar { Lists }
import ./strategy
import ./wishes { Notebook }

// How many points she'd give up to avoid going home alone.
table dread(classmate: Apprentice) -> Int {
  1    => 20
  2    => 0
  3    => 6
  4    => 0
  else => 3
}

fn choose_list(notebook: Notebook, classmate: Apprentice, seed: Int) -> List<Animal> {
  strategy.imagine(notebook, classmate, seed).best_list(dread(classmate))
}

// Puts the player's list with everyone else's.
pub fn collect_lists(day: Day, players_list: [Animal]) -> Lists {
  claim result.apprentices[player] == players_list
  claim every seat in 0..class_size { result.animals[seat] == day.wishes.animals[seat] }
  claim every seat in 1..class_size {
    result.apprentices[seat] == choose_list(day.notebook(seat), seat, day.seed)
  }

  var lists = day.wishes.honest_lists()
  for classmate in 1..class_size {
    lists.apprentices[classmate] = choose_list(day.notebook(classmate), classmate, day.seed)
  }

  lists.apprentices[player] = copy players_list
  lists
}

// A classmate's list stays the same if the player's changes, along with every secret that she
// hasn't paid for.
pub proof fn classmates_cannot_peek(
  day: Day,
  other_day: Day,
  list: [Animal],
  other_list: [Animal],
  classmate: Apprentice,
) {
  require classmate != player
  require day.seed == other_day.seed and day.notebook(classmate) == other_day.notebook(classmate)

  claim if collect_lists(day, list) returns lists {
    if collect_lists(other_day, other_list) returns other_lists {
      lists.apprentices[classmate] == other_lists.apprentices[classmate]
    }
  }
}
