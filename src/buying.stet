// Which purchases are refused, and what the others do to a day.
part of day

pub type Refusal = known_already | own_wishes | ask_first(Subject) | first_already | too_few_treats

// She can ask for a ranking that she lacks, and sway one that she has, unless it's her own or
// there's no higher place.
pub spec fn is_on_offer(notebook: Notebook, buyer: Apprentice, purchase: Purchase) -> Bool {
  match purchase {
    :ask(:apprentice(seat)) => notebook.apprentices[seat] is none
    :ask(:animal(seat)) => notebook.animals[seat] is none
    :feed(animal) => notebook.animals[animal] is some(ranking) and ranking[0] != buyer
    :tempt(classmate, animal) => classmate != buyer
      and notebook.apprentices[classmate] is some(ranking)
      and ranking[0] != animal
  }
}

// A ranking has to be known before it's swayed, or a refusal could give away who is first in it.
pub fn Day.refusal(self, buyer: Apprentice, purchase: Purchase) -> Refusal? {
  // Nothing else is refused, and her notebook and her treats are all that it takes to tell.
  claim (result is none)
    == (is_on_offer(@notebook(buyer), buyer, purchase) and price(purchase) <= @treats_left(buyer))

  match purchase {
    :ask(subject) => if @knows(buyer, subject) { return :known_already }
    :feed(animal) => {
      if not @knows(buyer, :animal(animal)) { return :ask_first(:animal(animal)) }
      if place(@wishes.animals[animal], buyer) == 0 { return :first_already }
    }
    :tempt(classmate, animal) => {
      if classmate == buyer { return :own_wishes }
      if not @knows(buyer, :apprentice(classmate)) { return :ask_first(:apprentice(classmate)) }
      if place(@wishes.apprentices[classmate], animal) == 0 { return :first_already }
    }
  }

  if price(purchase) > @treats_left(buyer) { :too_few_treats } else { none }
}

pub fn Day.buy(edit self, buyer: Apprentice, purchase: Purchase) {
  claim fails == ((old self).refusal(buyer, purchase) is not none)
  claim if fails { identical(self, old self) }
  claim if succeeds {
    @treats_left(buyer) == (old self).treats_left(buyer) - price(purchase)
  }

  // It goes on the buyer's account, and nobody else's treats or purchases change.
  claim if succeeds { @purchases[buyer] == old @purchases[buyer] + [purchase] }
  claim every seat in 0..class_size {
    if seat != buyer {
      @purchases[seat] == (old self).purchases[seat]
        and @treats_left(seat) == (old self).treats_left(seat)
    }
  }

  claim identical(@dice, old @dice) and @first_wishes == old @first_wishes
  claim @term == old @term

  // Feeding moves the buyer up one place for that animal. Every other animal's ranking stays.
  claim every seat in 0..class_size {
    (before, after) = ((old self).wishes.animals[seat], @wishes.animals[seat])
    if succeeds and purchase is :feed(animal) and animal == seat {
      after == moved_up(before, buyer)
    } else {
      after == before
    }
  }

  // Tempting moves the animal up one place for that classmate. Every other apprentice's stays.
  claim every seat in 0..class_size {
    (before, after) = ((old self).wishes.apprentices[seat], @wishes.apprentices[seat])
    if succeeds and purchase is :tempt(classmate, animal) and classmate == seat {
      after == moved_up(before, animal)
    } else {
      after == before
    }
  }

  // Nobody can raise her score by changing her own wishes to suit the animal that she can get.
  claim @wishes.apprentices[buyer] == old @wishes.apprentices[buyer]

  if @refusal(buyer, purchase) is some(reason) { fail reason }
  @purchases[buyer].push(purchase)
  match purchase {
    :ask(_) => {}
    :feed(animal) => move_up(edit @wishes.animals[animal], buyer)
    :tempt(classmate, animal) => move_up(edit @wishes.apprentices[classmate], animal)
  }
}

// The day as it would be after the purchase, or after its refusal.
pub fn Day.after_purchase(self, buyer: Apprentice, purchase: Purchase) -> Day {
  var day = self
  day.buy(buyer, purchase) catch _ {}
  day
}
