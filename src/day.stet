// The state of one Registration Day, up to the moment when the lists are handed in.
part undo_proof, secrecy_proof

import random { Rng }
import ./cast { Animal, Apprentice, class_size, player, seats }
import ./purchases { Purchase, Subject, price }
import ./term { Term }
import ./wishes { Notebook, Ranking, Wishes, move_down, move_up, moved_down, moved_up, place }

pub type Refusal = known_already | own_wishes | ask_first(Subject) | first_already | too_few_treats

pub type UndoRefusal = nothing_bought | seen_already(Subject)

// The seed isn't kept, since whoever has it can deal everyone's wishes again.
pub type Day {
  // The term as it stood last evening.
  pub readonly term: Term,
  pub readonly wishes: Wishes,
  // Each apprentice's ranking as it was dealt, which is what the animals lean against.
  pub readonly first_wishes: [Ranking; class_size],
  // What each apprentice rolls to guess at what she doesn't know.
  pub readonly dice: [Rng; class_size],
  pub readonly purchases: [List<Purchase>; class_size],
}
  // Nobody spends treats that they don't have.
  claim every seat in 0..class_size {
    @purchases[seat].sum(purchase => price(purchase)) <= @term.morning_treats(seat)
  }

// Deals the term's next day.
pub fn Day.new(seed: Int, take term: Term = Term.new(1)) -> Day {
  claim result.term == term
  claim every seat in 0..class_size {
    result.purchases[seat].is_empty() and result.treats_left(seat) == term.treats_kept(seat) + 5
  }

  claim result.first_wishes == result.wishes.apprentices

  // Neither the earlier days' play nor the term's length changes a deal.
  claim result.wishes == deal_day(seed, term.today())

  dealt = deal_day(seed, term.today())
  var dice = [random.new(seed); class_size]
  for seat in seats {
    dice[seat] = random.stream(seed, deal_stream(term.today()) + 1 + seat)
  }

  Day {
    term,
    wishes: dealt,
    first_wishes: dealt.apprentices,
    dice,
    purchases: [List(); class_size],
  }
}

fn deal_day(seed: Int, day_number: Int) -> Wishes {
  var rng = random.stream(seed, deal_stream(day_number))
  wishes.deal(edit rng)
}

// Each day has a stream for its deal, and then one for everyone's dice, so none repeats another.
fn deal_stream(day_number: Int) -> Int { (day_number - 1) * (1 + class_size) }

pub fn Day.treats_spent(self, apprentice: Apprentice) -> Int {
  @purchases[apprentice].sum(purchase => price(purchase))
}

pub fn Day.treats_left(self, apprentice: Apprentice) -> Int {
  // She has five for each day begun, less what she has spent on any of them.
  claim result
    == 5 * (@term.evenings.size + 1)
      - @term.evenings.sum(evening => evening[apprentice].spent)
      - @purchases[apprentice].sum(purchase => price(purchase))

  claim 0 <= result <= @term.morning_treats(apprentice)
  claim never panics

  @term.morning_treats(apprentice) - @treats_spent(apprentice)
}

fn Day.knows(self, apprentice: Apprentice, subject: Subject) -> Bool {
  subject == :apprentice(apprentice) or @purchases[apprentice].has(:ask(subject))
}

// She can ask for a ranking that she lacks, and sway one that she has, unless it's her own or
// there's no higher place.
pub spec fn is_on_offer(notebook: Notebook, buyer: Apprentice, purchase: Purchase) -> Bool {
  match purchase {
    :ask(:apprentice(seat)) => notebook.apprentices[seat] is none
    :ask(:animal(seat)) => notebook.animals[seat] is none
    :feed(animal) => notebook.animals[animal] is some(ranking) and ranking[0] != buyer
    :tempt(classmate, animal) => classmate != buyer
      and notebook.apprentices[classmate] is some(ranking)
      and ranking[0] != animal
  }
}

// A ranking has to be known before it's swayed, or a refusal could give away who is first in it.
pub fn Day.refusal(self, buyer: Apprentice, purchase: Purchase) -> Refusal? {
  // Nothing else is refused, and her notebook and her treats are all that it takes to tell.
  claim (result is none)
    == (is_on_offer(@notebook(buyer), buyer, purchase) and price(purchase) <= @treats_left(buyer))

  match purchase {
    :ask(subject) => if @knows(buyer, subject) { return :known_already }
    :feed(animal) => {
      if not @knows(buyer, :animal(animal)) { return :ask_first(:animal(animal)) }
      if place(@wishes.animals[animal], buyer) == 0 { return :first_already }
    }
    :tempt(classmate, animal) => {
      if classmate == buyer { return :own_wishes }
      if not @knows(buyer, :apprentice(classmate)) { return :ask_first(:apprentice(classmate)) }
      if place(@wishes.apprentices[classmate], animal) == 0 { return :first_already }
    }
  }

  if price(purchase) > @treats_left(buyer) { :too_few_treats } else { none }
}

pub fn Day.buy(edit self, buyer: Apprentice, purchase: Purchase) {
  claim fails == ((old self).refusal(buyer, purchase) is not none)
  claim if fails { identical(self, old self) }
  claim if succeeds {
    @treats_left(buyer) == (old self).treats_left(buyer) - price(purchase)
  }

  // It goes on the buyer's account, and nobody else's treats or purchases change.
  claim if succeeds { @purchases[buyer] == old @purchases[buyer] + [purchase] }
  claim every seat in 0..class_size {
    if seat != buyer {
      @purchases[seat] == (old self).purchases[seat]
        and @treats_left(seat) == (old self).treats_left(seat)
    }
  }

  claim identical(@dice, old @dice) and @first_wishes == old @first_wishes
  claim @term == old @term

  // Feeding moves the buyer up one place for that animal. Every other animal's ranking stays.
  claim every seat in 0..class_size {
    (before, after) = ((old self).wishes.animals[seat], @wishes.animals[seat])
    if succeeds and purchase is :feed(animal) and animal == seat {
      after == moved_up(before, buyer)
    } else {
      after == before
    }
  }

  // Tempting moves the animal up one place for that classmate. Every other apprentice's stays.
  claim every seat in 0..class_size {
    (before, after) = ((old self).wishes.apprentices[seat], @wishes.apprentices[seat])
    if succeeds and purchase is :tempt(classmate, animal) and classmate == seat {
      after == moved_up(before, animal)
    } else {
      after == before
    }
  }

  // Nobody can raise her score by changing her own wishes to suit the animal that she can get.
  claim @wishes.apprentices[buyer] == old @wishes.apprentices[buyer]

  if @refusal(buyer, purchase) is some(reason) { fail reason }
  @purchases[buyer].push(purchase)
  match purchase {
    :ask(_) => {}
    :feed(animal) => move_up(edit @wishes.animals[animal], buyer)
    :tempt(classmate, animal) => move_up(edit @wishes.apprentices[classmate], animal)
  }
}

// Takes back the player's latest feeding or tempting, and returns it. The classmates spend before
// she does, and asking sways nothing, so nobody has swayed that ranking since. An ask is final, or
// every ranking would be free to see.
pub fn Day.take_back(edit self) -> Purchase {
  claim succeeds == (old self).purchases[player].any(bought => bought is :feed(_) | :tempt(_, _))
  claim if fails { identical(self, old self) }

  // It comes off her account, the rest stay in their order, and she gets just its price.
  claim if succeeds {
    account = (old self).purchases[player]
    account.find_last_where(bought => bought is :feed(_) | :tempt(_, _)) is some(at)
      and result == account[at]
      and @purchases[player] == account.without(at)
      and @treats_left(player) == (old self).treats_left(player) + price(result)
  }

  // Nobody else's treats or purchases change.
  claim every seat in 0..class_size {
    if seat != player {
      @purchases[seat] == (old self).purchases[seat]
        and @treats_left(seat) == (old self).treats_left(seat)
    }
  }

  claim identical(@dice, old @dice) and @first_wishes == old @first_wishes
  claim @term == old @term

  // The name that was swayed moves down one place. Every other ranking stays.
  claim every seat in 0..class_size {
    (before, after) = ((old self).wishes.animals[seat], @wishes.animals[seat])
    if succeeds and result is :feed(animal) and animal == seat {
      after == moved_down(before, player)
    } else {
      after == before
    }
  }

  claim every seat in 0..class_size {
    (before, after) = ((old self).wishes.apprentices[seat], @wishes.apprentices[seat])
    if succeeds and result is :tempt(classmate, animal) and classmate == seat {
      after == moved_down(before, animal)
    } else {
      after == before
    }
  }

  if @purchases[player].is_empty() { fail UndoRefusal.nothing_bought }

  // If only asks are left, the refusal names the latest.
  at = @purchases[player].find_last_where(bought => bought is not :ask(_))
    else @purchases[player].size - 1
  match @purchases[player][at] {
    :ask(subject) => fail UndoRefusal.seen_already(subject)
    // allow(slow-guard): a ranking has only six names
    :feed(animal) => move_down(edit @wishes.animals[animal], player)
    // allow(slow-guard): a ranking has only six names
    :tempt(classmate, animal) => move_down(edit @wishes.apprentices[classmate], animal)
  }

  @purchases[player].remove(at)
}

// All that this apprentice knows.
pub fn Day.notebook(self, apprentice: Apprentice) -> Notebook {
  // It has her own wishes and the rankings that she paid for, and no others.
  claim every seat in 0..class_size {
    is_known = seat == apprentice or @purchases[apprentice].has(:ask(:apprentice(seat)))
    result.apprentices[seat] == if is_known { some(@wishes.apprentices[seat]) } else { none }
  }

  claim every seat in 0..class_size {
    is_known = @purchases[apprentice].has(:ask(:animal(seat)))
    result.animals[seat] == if is_known { some(@wishes.animals[seat]) } else { none }
  }

  // She remembers what those apprentices wished for before they were tempted.
  claim every seat in 0..class_size {
    is_swayed = result.apprentices[seat] is some(known) and known != @first_wishes[seat]
    result.before_tempting[seat] == if is_swayed { some(@first_wishes[seat]) } else { none }
  }

  // She remembers her own feeding, and learns nothing of anyone else's.
  claim every seat in 0..class_size {
    result.times_fed[seat] == @purchases[apprentice].count(purchase => purchase == :feed(seat))
  }

  claim result.term == @term
  claim never panics

  var notebook = Notebook { term: @term }
  for seat in 0..class_size {
    if @knows(apprentice, :apprentice(seat)) {
      notebook.apprentices[seat] = @wishes.apprentices[seat]
      if @wishes.apprentices[seat] != @first_wishes[seat] {
        notebook.before_tempting[seat] = @first_wishes[seat]
      }
    }

    if @knows(apprentice, :animal(seat)) { notebook.animals[seat] = @wishes.animals[seat] }
    notebook.times_fed[seat] = @purchases[apprentice].count(purchase => purchase == :feed(seat))
  }

  notebook
}

// The day as it would be after the purchase, or after its refusal.
pub fn Day.after(self, buyer: Apprentice, purchase: Purchase) -> Day {
  var day = self
  day.buy(buyer, purchase) catch _ {}
  day
}

// The day as it would be after an undo, or after its refusal.
pub fn Day.after_undo(self) -> Day {
  var day = self
  _ = day.take_back() catch _ {}
  day
}
