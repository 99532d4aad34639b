// The state of one Registration Day, up to the moment when the lists are handed in.
import random
import ./cast { Animal, Apprentice, player }
import ./registrar { Lists }
import ./wishes { Notebook, Wishes }

pub type Day { pub readonly seed: Int, pub readonly wishes: Wishes }

pub fn Day.new(seed: Int) -> Day {
  var rng = random.new(seed)
  Day { seed, wishes: wishes.deal(edit rng) }
}

// All that this apprentice knows.
pub fn Day.notebook(self, apprentice: Apprentice) -> Notebook {
  var notebook = Notebook {}
  notebook.apprentices[apprentice] = @wishes.apprentices[apprentice]
  notebook
}

// Puts the player's list with everyone else's.
pub fn Day.collect_lists(self, list: [Animal]) -> Lists {
  var lists = @wishes.honest_lists()
  lists.apprentices[player] = copy list
  lists
}
