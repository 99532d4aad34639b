// Matches apprentices with animals, by nothing but the lists that were handed in.
part trading_proof

import ./cast { Animal, Apprentice, Seat, class_size, seats }

// Everyone's list, best first. Whoever is left off a list is worse than having no partner.
pub data Lists { apprentices: [List<Animal>; class_size], animals: [List<Apprentice>; class_size] }

pub data Matching {
  familiars: [Animal?; class_size] = [none; class_size],
  owners: [Apprentice?; class_size] = [none; class_size],
}

pub type Event =
  | refused(suitor: Apprentice, animal: Animal)
  | accepted(suitor: Apprentice, animal: Animal, jilted: Apprentice?)
  | gave_up(suitor: Apprentice)
  | walked_out(animal: Animal, jilted: Apprentice)

pub data Register { matching: Matching, events: List<Event> }

// Whether the list's author would rather have `other` than `partner`.
pub spec fn prefers(list: [Seat], other: Seat, partner: Seat?) -> Bool {
  any at in 0..list.size {
    list[at] == other and every above in 0..=at { partner != list[above] }
  }
}

// Both sides agree on who is with whom, so nobody has two partners.
pub spec fn is_mutual(matching: Matching) -> Bool {
  every apprentice in 0..class_size {
    every animal in 0..class_size {
      (matching.familiars[apprentice] == animal) == (matching.owners[animal] == apprentice)
    }
  }
}

pub spec fn is_stable(lists: Lists, matching: Matching) -> Bool {
  every apprentice in 0..class_size {
    every animal in 0..class_size {
      not (prefers(lists.apprentices[apprentice], animal, matching.familiars[apprentice])
        and prefers(lists.animals[animal], apprentice, matching.owners[animal]))
    }
  }
}

pub spec fn is_willing(lists: Lists, matching: Matching) -> Bool {
  every apprentice in 0..class_size {
    if matching.familiars[apprentice] is some(animal) {
      lists.apprentices[apprentice].has(animal) and lists.animals[animal].has(apprentice)
    }
  }
}

// It keeps all three of the rules above, so the registrar could have chosen it.
pub spec fn is_allowed(lists: Lists, matching: Matching) -> Bool {
  is_mutual(matching) and is_stable(lists, matching) and is_willing(lists, matching)
}

// No allowed matching gives any animal an owner that it likes better.
pub spec fn is_best_for_animals(lists: Lists, matching: Matching) -> Bool {
  every other: Matching {
    if is_allowed(lists, other) {
      every animal in 0..class_size {
        if other.owners[animal] is some(owner) {
          not prefers(lists.animals[animal], owner, matching.owners[animal])
        }
      }
    }
  }
}

// What someone who has heard nothing but the events can work out: who is with whom, how many
// proposals each apprentice has made, and whom each animal last said yes to.
pub data Tally {
  matching: Matching = Matching {},
  asked: [Size; class_size] = [0; class_size],
  last_owners: [Apprentice?; class_size] = [none; class_size],
}

// This is none if any event couldn't have followed the ones before it.
pub spec fn tally_of(lists: Lists, events: [Event]) -> Tally? {
  event = events.last() else return Tally {}
  after_event(lists, try tally_of(lists, events[..events.size - 1]), event)
}

// Only an apprentice with no familiar proposes, and always to the next animal on her list. An
// animal says yes just if it likes her better than its last owner. It jilts nobody but its owner,
// and has to jilt her before it takes another.
pub spec fn after_event(lists: Lists, before: Tally, event: Event) -> Tally? {
  var after = before
  if event is :refused(suitor, animal) | :accepted(suitor, animal, _) {
    if before.matching.familiars[suitor] is not none { return none }
    if lists.apprentices[suitor].get(before.asked[suitor]) != animal { return none }
    is_better = prefers(lists.animals[animal], suitor, before.last_owners[animal])
    if is_better != (event is :accepted(_, _, _)) { return none }
    after.asked[suitor] += 1
  }

  match event {
    :refused(_, _) => {}
    :accepted(suitor, animal, jilted) => {
      if before.matching.owners[animal] != jilted { return none }
      if jilted is some(owner) { after.matching.familiars[owner] = none }
      after.matching.familiars[suitor] = animal
      after.matching.owners[animal] = suitor
      after.last_owners[animal] = suitor
    }
    :gave_up(suitor) => {
      if before.matching.familiars[suitor] is not none { return none }
      if before.asked[suitor] != lists.apprentices[suitor].size { return none }
    }
    :walked_out(animal, jilted) => {
      if before.matching.owners[animal] != jilted { return none }
      after.matching.familiars[jilted] = none
      after.matching.owners[animal] = none
    }
  }

  after
}

// The events lead to just this matching, and whoever is left alone has asked her whole list.
pub spec fn adds_up(lists: Lists, events: [Event], matching: Matching) -> Bool {
  tally_of(lists, events) is some(tally)
    and tally.matching == matching
    and every seat in 0..class_size {
      matching.familiars[seat] is not none or tally.asked[seat] == lists.apprentices[seat].size
    }
}

// First each apprentice proposes until all are settled. Then the animals trade up as far as they
// can, which ends in the stable matching that they like best. Without that second part, no
// apprentice could ever gain by a dishonest list.
pub fn register(lists: Lists) -> Register {
  claim is_mutual(result.matching)
  claim is_stable(lists, result.matching)
  claim is_willing(lists, result.matching)
  claim is_best_for_animals(lists, result.matching)
  claim adds_up(lists, result.events, result.matching)
  claim terminates

  var hall = Hall.new(lists), events = List<Event>()
  for apprentice in 0..class_size {
    invariant hall.is_sound(lists) and hall.is_told_by(lists, events)
    invariant every seat in 0..class_size { hall.is_calm(lists, seat) }
    invariant every seat in 0..apprentice { hall.is_done(lists, seat) }

    hall.court(lists, apprentice, edit events)
  }

  // An animal that can't trade up now never can, whatever the others do, so one pass is enough.
  for animal in 0..class_size {
    invariant hall.is_settled(lists) and hall.is_told_by(lists, events)

    // No allowed matching is better for an animal that has had its turn.
    invariant every seat in 0..animal { hall.has_its_best(lists, seat) }

    while hall.after_trading_up(lists, animal, edit events) is some(traded) {
      invariant every seat in 0..animal { hall.has_its_best(lists, seat) }
      decreases hall.standards[animal]

      hall = traded
    }
  }

  // As a lemma this proves at once. Without it, the claim takes the prover's longest search.
  proof settled_halls_are_stable(hall, lists)
  proof best_for_each_is_best_for_all(hall, lists)
  Register { matching: hall.matching, events }
}

// The matching while it's being made.
type Hall {
  matching: Matching = Matching {},
  // How many animals on her list each apprentice has proposed to.
  asked: [Size; class_size] = [0; class_size],
  // The place on each animal's list that a suitor has to beat.
  standards: [Size; class_size],
}

fn Hall.new(lists: Lists) -> Hall {
  var standards: [Size; class_size] = [0; class_size]
  for animal in 0..class_size { standards[animal] = lists.animals[animal].size }
  Hall { standards }
}

// Counts from 0, and puts anyone who isn't on the list just past its end.
fn place(list: [Seat], seat: Seat) -> Size { list.find(seat) else list.size }

// The apprentice proposes down her list, and so does anyone who is jilted as a result, until an
// animal with no owner accepts, or a suitor's list runs out.
fn Hall.court(edit self, lists: Lists, first: Apprentice, edit events: List<Event>) {
  proved require @is_sound(lists) and @matching.familiars[first] is none
  proved require @is_told_by(lists, events)
  claim @is_sound(lists)
  claim @is_told_by(lists, events) and (old events).is_prefix_of(events)
  claim every seat in 0..class_size {
    if seat == first or (old self).is_done(lists, seat) { @is_done(lists, seat) }
  }

  claim every seat in 0..class_size {
    if (old self).is_calm(lists, seat) { @is_calm(lists, seat) }
  }

  claim every seat in 0..class_size {
    if seat != first and (old @matching).familiars[seat] is none {
      @matching.familiars[seat] is none
    }
  }

  claim every seat in 0..class_size { @has_only_gained(old self, seat) }

  // An animal that has walked out gets a better owner, if any allowed matching would give it one.
  claim every goal: Matching {
    every waiting: Animal {
      if (old self).leads_to(lists, first, waiting, goal) { @matching.owners[waiting] is not none }
    }
  }

  claim terminates

  var suitor = first
  while lists.apprentices[suitor].get(@asked[suitor]) is some(animal) {
    invariant @is_sound(lists) and @matching.familiars[suitor] is none
    invariant @is_told_by(lists, events) and (old events).is_prefix_of(events)

    invariant every seat in 0..class_size {
      if (old self).is_calm(lists, seat) { @is_calm(lists, seat) }
    }

    invariant every goal: Matching {
      every waiting: Animal {
        if (old self).leads_to(lists, first, waiting, goal) {
          @leads_to(lists, suitor, waiting, goal)
        }
      }
    }

    decreases (@standards.sum(), lists.apprentices[suitor].size - @asked[suitor])

    proof suitors_stay_on_course(self, lists, suitor, animal)
    @asked[suitor] += 1
    suitor_place = place(lists.animals[animal], suitor)
    if suitor_place >= @standards[animal] {
      events.push(:refused(suitor, animal))
      continue
    }

    jilted = @matching.part(animal)
    @matching.owners[animal] = suitor
    @matching.familiars[suitor] = animal
    @standards[animal] = suitor_place
    events.push(:accepted(suitor, animal, jilted))
    suitor = jilted else return
  }

  proof the_sought_never_give_up(self, lists, suitor)
  events.push(:gave_up(suitor))
}

// The animal leaves its owner and holds out for a better one, while she proposes on down her list.
// If no better one would come, it stays, so this returns none and records nothing.
fn Hall.after_trading_up(self, lists: Lists, animal: Animal, edit events: List<Event>) -> Hall? {
  proved require @is_settled(lists) and @is_told_by(lists, events)
  claim if result is some(traded) { traded.is_told_by(lists, events) } else { events == old events }
  claim if result is some(traded) {
    traded.is_settled(lists)
      and traded.standards[animal] < @standards[animal]
      and every seat in 0..class_size { traded.standards[seat] <= @standards[seat] }
  }

  claim if result is none { @has_its_best(lists, animal) }

  claim terminates

  proof gainers_have_sought_owners(self, lists)
  var trial = self
  jilted = try trial.matching.part(animal)
  told = events.size
  events.push(:walked_out(animal, jilted))
  trial.court(lists, jilted, edit events)
  if trial.matching.owners[animal] is none {
    events.truncate(told)
    return none
  }

  trial
}

// Parts the animal from its owner, and returns her.
fn Matching.part(edit self, animal: Animal) -> Apprentice? {
  owner = try @owners[animal].take()
  @familiars[owner] = none
  owner
}

// What holds between any two proposals. An apprentice's familiar is the last animal that she asked,
// she sets its standard, and no animal that she has asked would accept her now.
spec fn Hall.is_sound(self, lists: Lists) -> Bool {
  is_mutual(@matching)
    and every animal in 0..class_size { @standards[animal] <= lists.animals[animal].size }
    and every apprentice in 0..class_size { @is_sound_for(lists, apprentice) }
}

spec fn Hall.is_sound_for(self, lists: Lists, apprentice: Apprentice) -> Bool {
  list = lists.apprentices[apprentice]
  asked = @asked[apprentice]
  asked <= list.size
    and every at in 0..asked {
      @standards[list[at]] <= place(lists.animals[list[at]], apprentice)
    }
    and if @matching.familiars[apprentice] is some(animal) {
      asked > 0
        and list[asked - 1] == animal
        and lists.animals[animal].find(apprentice) == @standards[animal]
    }
}

// The apprentice has a familiar, or nobody left to ask.
spec fn Hall.is_done(self, lists: Lists, apprentice: Apprentice) -> Bool {
  @matching.familiars[apprentice] is not none
    or @asked[apprentice] == lists.apprentices[apprentice].size
}

// The animal has an owner, or would accept anyone on its list.
spec fn Hall.is_calm(self, lists: Lists, animal: Animal) -> Bool {
  @matching.owners[animal] is not none or @standards[animal] == lists.animals[animal].size
}

// The animal has the owner that it had before, or has raised its standard.
spec fn Hall.has_only_gained(self, before: Hall, animal: Animal) -> Bool {
  @standards[animal] < before.standards[animal]
    or (@standards[animal] == before.standards[animal]
      and @matching.owners[animal] == before.matching.owners[animal])
}

spec fn Hall.is_settled(self, lists: Lists) -> Bool {
  @is_sound(lists)
    and every seat in 0..class_size { @is_done(lists, seat) and @is_calm(lists, seat) }
}

spec fn Hall.is_told_by(self, lists: Lists, events: [Event]) -> Bool {
  tally_of(lists, events) is some(tally)
    and tally.matching == @matching
    and tally.asked == @asked
    and every animal in 0..class_size {
      list = lists.animals[animal]
      @standards[animal]
        == if tally.last_owners[animal] is some(owner) { place(list, owner) } else { list.size }
    }
}

proof fn settled_halls_are_stable(hall: Hall, lists: Lists) {
  require hall.is_settled(lists)

  claim is_stable(lists, hall.matching)

  // An animal that she likes better has been asked already, and wouldn't have her now.
  prove every apprentice in 0..class_size {
    every animal in 0..class_size {
      if prefers(lists.apprentices[apprentice], animal, hall.matching.familiars[apprentice]) {
        not hall.would_accept(lists, animal, apprentice)
      }
    }
  }

  // But one that likes her better than its owner would.
  prove every apprentice in 0..class_size {
    every animal in 0..class_size {
      if prefers(lists.animals[animal], apprentice, hall.matching.owners[animal]) {
        hall.would_accept(lists, animal, apprentice)
      }
    }
  }
}
