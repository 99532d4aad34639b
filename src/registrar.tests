import random

// Follows the events from an empty hall. Each apprentice has to go down her own list without
// skipping anyone, and each animal may only jilt the owner that it has.
fn replay(lists: Lists, events: [Event]) -> [Apprentice?; class_size] {
  var owners: [Apprentice?; class_size] = [none; class_size]
  var proposals = List.filled(class_size, List<Animal>())
  for event in events {
    match event {
      :refused(suitor, animal) => {
        expect not owners.has(suitor)
        proposals[suitor].push(animal)
      }
      :accepted(suitor, animal, jilted) => {
        expect not owners.has(suitor) and owners[animal] == jilted
        proposals[suitor].push(animal)
        owners[animal] = suitor
      }
      :gave_up(suitor) => expect proposals[suitor] == lists.apprentices[suitor]
      :walked_out(animal, jilted) => {
        expect owners[animal] == jilted
        owners[animal] = none
      }
    }
  }

  for apprentice, made in proposals { expect made == lists.apprentices[apprentice][..made.size] }
  owners
}

test "an animal jilts its owner for a suitor that it likes better" {
  lists = Lists {
    apprentices: [[0, 1], [0], [0], [], [], []],
    animals: [[1, 0, 2], [0], [], [], [], []],
  }

  expect register(lists).events[..5] == [
    :accepted(0, 0, none),
    :accepted(1, 0, 0),
    :accepted(0, 1, none),
    :refused(2, 0),
    :gave_up(2),
  ]
}

test "the events add up to the matching, even if lists are empty or repeat a name" (lists: Lists) {
  outcome = register(lists)
  expect replay(lists, outcome.events) == outcome.matching.owners
}

// Two apprentices and two animals, each of whom is the second choice of their own first choice.
fn crossed_lists() -> Lists {
  Lists { apprentices: [[0, 1], [1, 0], [], [], [], []], animals: [[1, 0], [0, 1], [], [], [], []] }
}

test "an animal walks out if that brings it a better owner" {
  expect register(crossed_lists()).events.last_items(3)
    == [:walked_out(0, 0), :accepted(0, 1, 1), :accepted(1, 0, none)]
}

test "a shortened list can keep an animal from walking out" {
  var lists = crossed_lists()
  expect register(lists).matching.familiars[0] == 1
  lists.apprentices[0] = [0]
  expect register(lists).matching.familiars[0] == 0
}

// The textbook way to find the stable matching that the animals like best is to have them propose.
fn familiars_if_animals_propose(lists: Lists) -> [Animal?; class_size] {
  var familiars: [Animal?; class_size] = [none; class_size], unasked = copy lists.animals
  while seats.first_where(a => not familiars.has(a) and unasked[a].size > 0) is some(found) {
    animal: Animal = found
    apprentice = unasked[animal].remove(0)
    list = lists.apprentices[apprentice]
    offered = list.find(animal) else continue
    if not list[..offered].any(better => familiars[apprentice] == better) {
      familiars[apprentice] = animal
    }
  }

  familiars
}

test "the animals trade up as far as any stable matching allows" (lists: Lists) {
  expect register(lists).matching.familiars == familiars_if_animals_propose(lists)
}

// Generated lists are mostly short, and seldom let an animal walk out.
test "long lists give the animals' best matching too, and the events add up to it" {
  var rng = random.new(1), walkouts = 0
  for _ in 0..2000 {
    var lists = crossed_lists()
    for seat in 0..class_size {
      lists.apprentices[seat] = rng.sample(seats, class_size - rng.below(2))
      lists.animals[seat] = rng.sample(seats, class_size)
    }

    outcome = register(lists)
    expect outcome.matching.familiars == familiars_if_animals_propose(lists)
    expect replay(lists, outcome.events) == outcome.matching.owners
    walkouts += outcome.events.count(event => event is :walked_out(_, _))
  }

  expect walkouts > 500
}
