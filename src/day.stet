// The state of one Registration Day, up to the moment when the lists are handed in, and what each
// apprentice has and knows in it. Only this module's parts can make or change a day.
part dealing, buying, undoing, undo_proof, secrecy_proof

import random { Rng }
import ./cast { Animal, Apprentice, class_size, player, seats }
import ./purchases { Purchase, Subject, price, subject_of }
import ./term { Term }
import ./wishes { Notebook, Ranking, Wishes, move_down, move_up, moved_down, moved_up, place }

// The seed isn't kept, since whoever has it can deal everyone's wishes again.
pub type Day {
  // The term as it stood last evening.
  pub readonly term: Term,
  pub readonly wishes: Wishes,
  // Each apprentice's ranking as it was dealt, which is what the animals lean against.
  pub readonly first_wishes: [Ranking; class_size],
  // What each apprentice rolls to guess at what she doesn't know.
  pub readonly dice: [Rng; class_size],
  pub readonly purchases: [List<Purchase>; class_size],
}
  // Nobody spends treats that they don't have.
  claim every seat in 0..class_size {
    @purchases[seat].sum(purchase => price(purchase)) <= @term.morning_treats(seat)
  }

pub fn Day.treats_spent(self, apprentice: Apprentice) -> Int {
  @purchases[apprentice].sum(purchase => price(purchase))
}

pub fn Day.treats_left(self, apprentice: Apprentice) -> Int {
  // She has five for each day begun, less what she has spent on any of them.
  claim result
    == 5 * (@term.evenings.size + 1)
      - @term.evenings.sum(evening => evening[apprentice].spent)
      - @purchases[apprentice].sum(purchase => price(purchase))

  claim 0 <= result <= @term.morning_treats(apprentice)
  claim never panics

  @term.morning_treats(apprentice) - @treats_spent(apprentice)
}

fn Day.knows(self, apprentice: Apprentice, subject: Subject) -> Bool {
  subject == :apprentice(apprentice) or @purchases[apprentice].has(:ask(subject))
}

// All that this apprentice knows.
pub fn Day.notebook(self, apprentice: Apprentice) -> Notebook {
  // It has her own wishes and the rankings that she paid for, and no others.
  claim every seat in 0..class_size {
    is_known = seat == apprentice or @purchases[apprentice].has(:ask(:apprentice(seat)))
    result.apprentices[seat] == if is_known { some(@wishes.apprentices[seat]) } else { none }
  }

  claim every seat in 0..class_size {
    is_known = @purchases[apprentice].has(:ask(:animal(seat)))
    result.animals[seat] == if is_known { some(@wishes.animals[seat]) } else { none }
  }

  // She remembers what those apprentices wished for before they were tempted.
  claim every seat in 0..class_size {
    is_swayed = result.apprentices[seat] is some(known) and known != @first_wishes[seat]
    result.before_tempting[seat] == if is_swayed { some(@first_wishes[seat]) } else { none }
  }

  // She remembers her own feeding, and learns nothing of anyone else's.
  claim every seat in 0..class_size {
    result.times_fed[seat] == @purchases[apprentice].count(purchase => purchase == :feed(seat))
  }

  claim result.term == @term
  claim never panics

  var notebook = Notebook { term: @term }
  for seat in 0..class_size {
    if @knows(apprentice, :apprentice(seat)) {
      notebook.apprentices[seat] = @wishes.apprentices[seat]
      if @wishes.apprentices[seat] != @first_wishes[seat] {
        notebook.before_tempting[seat] = @first_wishes[seat]
      }
    }

    if @knows(apprentice, :animal(seat)) { notebook.animals[seat] = @wishes.animals[seat] }
    notebook.times_fed[seat] = @purchases[apprentice].count(purchase => purchase == :feed(seat))
  }

  notebook
}
