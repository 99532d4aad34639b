// Why the animals trade up as far as they can. Suppose that some allowed matching, the goal, gives
// an animal a better owner than it has. If the animal walks out, each suitor that follows is one
// whom her familiar in the goal would still accept. So none of them runs out of names, and the only
// ownerless animal that accepts one is the one that walked out. An animal that stays put therefore
// has its best owner already, and later trades never lower its standard.
part of registrar

spec fn Hall.would_accept(self, lists: Lists, animal: Animal, apprentice: Apprentice) -> Bool {
  place(lists.animals[animal], apprentice) < @standards[animal]
}

// The goal gives the animal a better owner than any that it has had.
spec fn Hall.could_gain(self, lists: Lists, goal: Matching, animal: Animal) -> Bool {
  goal.owners[animal] is some(owner) and @would_accept(lists, animal, owner)
}

// Her familiar in the goal would accept her now, so she hasn't asked it yet.
spec fn Hall.is_sought(self, lists: Lists, goal: Matching, apprentice: Apprentice) -> Bool {
  goal.familiars[apprentice] is some(animal) and @would_accept(lists, animal, apprentice)
}

spec fn Hall.has_sought_owner(self, lists: Lists, goal: Matching, animal: Animal) -> Bool {
  @matching.owners[animal] is some(owner) and @is_sought(lists, goal, owner)
}

spec fn Hall.has_its_best(self, lists: Lists, animal: Animal) -> Bool {
  every goal: Matching {
    if is_allowed(lists, goal) { not @could_gain(lists, goal, animal) }
  }
}

// The chain of proposals that begins with this suitor can only end at the animal that's waiting.
spec fn Hall.leads_to(
  self,
  lists: Lists,
  suitor: Apprentice,
  waiting: Animal,
  goal: Matching,
) -> Bool {
  is_allowed(lists, goal) and @is_sought(lists, goal, suitor) and every animal in 0..class_size {
    if @could_gain(lists, goal, animal) {
      @has_sought_owner(lists, goal, animal)
        or (animal == waiting and @matching.owners[animal] is none)
    }
  }
}

// If a sought suitor is accepted, the goal gives that animal her or someone better.
proof fn suitors_stay_on_course(hall: Hall, lists: Lists, suitor: Apprentice, animal: Animal) {
  require hall.is_sound(lists) and lists.apprentices[suitor].get(hall.asked[suitor]) == animal

  list = lists.animals[animal]
  claim every goal: Matching {
    if is_allowed(lists, goal)
        and hall.is_sought(lists, goal, suitor)
        and hall.would_accept(lists, animal, suitor) {
      goal.owners[animal] is some(owner)
        and (owner == suitor or place(list, owner) < place(list, suitor))
    }
  }
}

proof fn the_sought_never_give_up(hall: Hall, lists: Lists, suitor: Apprentice) {
  require hall.is_sound(lists) and hall.asked[suitor] == lists.apprentices[suitor].size

  claim every goal: Matching {
    if is_allowed(lists, goal) { not hall.is_sought(lists, goal, suitor) }
  }
}

// Otherwise she and that familiar would rather have each other than what the goal gives them.
proof fn familiars_of_the_sought_could_gain(
  hall: Hall,
  lists: Lists,
  goal: Matching,
  apprentice: Apprentice,
) {
  require hall.is_settled(lists)
    and is_allowed(lists, goal)
    and hall.is_sought(lists, goal, apprentice)

  claim hall.matching.familiars[apprentice] is some(animal) and hall.could_gain(lists, goal, animal)
}

// The present familiar of the owner that the goal gives this animal.
spec fn next_in_cycle(now: Matching, goal: Matching, animal: Animal) -> Animal {
  owner = goal.owners[animal] else return animal
  now.familiars[owner] else animal
}

// Each animal that could gain leads to another, and no two lead to the same one, so each is led to.
proof fn gainers_form_cycles(hall: Hall, lists: Lists, goal: Matching) {
  require hall.is_settled(lists) and is_allowed(lists, goal)

  claim every animal in 0..class_size {
    if hall.could_gain(lists, goal, animal) { hall.has_sought_owner(lists, goal, animal) }
  }

  prove every apprentice in 0..class_size {
    if hall.is_sought(lists, goal, apprentice) {
      hall.matching.familiars[apprentice] is some(animal) and hall.could_gain(lists, goal, animal)
    }
  } by {
    familiars_of_the_sought_could_gain(hall, lists, goal, apprentice)
  }

  gainers = seats.filter(animal => hall.could_gain(lists, goal, animal))
  pigeonhole(gainers, animal => next_in_cycle(hall.matching, goal, animal), gainers)
}

proof fn gainers_have_sought_owners(hall: Hall, lists: Lists) {
  require hall.is_settled(lists)

  claim every goal: Matching {
    if is_allowed(lists, goal) {
      every animal in 0..class_size {
        if hall.could_gain(lists, goal, animal) { hall.has_sought_owner(lists, goal, animal) }
      }
    }
  } by {
    gainers_form_cycles(hall, lists, goal)
  }
}

proof fn best_for_each_is_best_for_all(hall: Hall, lists: Lists) {
  require hall.is_settled(lists), every animal in 0..class_size { hall.has_its_best(lists, animal) }

  claim is_best_for_animals(lists, hall.matching)
}
