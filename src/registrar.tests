// Follows the events from an empty hall. Each apprentice has to go down her own list without
// skipping anyone, and each animal may only jilt the owner that it has.
fn replay(lists: Lists, events: [Event]) -> [Apprentice?; class_size] {
  var owners: [Apprentice?; class_size] = [none; class_size]
  var proposals = List.filled(class_size, List<Animal>())
  for event in events {
    match event {
      :refused(suitor, animal) => {
        expect not owners.has(suitor)
        proposals[suitor].push(animal)
      }
      :accepted(suitor, animal, jilted) => {
        expect not owners.has(suitor) and owners[animal] == jilted
        proposals[suitor].push(animal)
        owners[animal] = suitor
      }
      :gave_up(suitor) => expect proposals[suitor] == lists.apprentices[suitor]
    }
  }

  for apprentice, made in proposals { expect made == lists.apprentices[apprentice][..made.size] }
  owners
}

test "an animal jilts its owner for a suitor that it likes better" {
  lists = Lists {
    apprentices: [[0, 1], [0], [0], [], [], []],
    animals: [[1, 0, 2], [0], [], [], [], []],
  }

  expect register(lists).events[..5] == [
    :accepted(0, 0, none),
    :accepted(1, 0, 0),
    :accepted(0, 1, none),
    :refused(2, 0),
    :gave_up(2),
  ]
}

test "the events add up to the matching, even if lists are empty or repeat a name" (lists: Lists) {
  outcome = register(lists)
  expect replay(lists, outcome.events) == outcome.matching.owners
}
