// How the player takes a purchase back.
part of day

pub type UndoRefusal = nothing_bought | seen_already(Subject)

// Takes back the player's latest feeding or tempting, and returns it. The classmates spend before
// she does, and asking sways nothing, so nobody has swayed that ranking since. An ask is final, or
// every ranking would be free to see.
pub fn Day.take_back(edit self) -> Purchase {
  claim succeeds == (old self).purchases[player].any(bought => bought is :feed(_) | :tempt(_, _))
  claim if fails { identical(self, old self) }

  // It comes off her account, the rest stay in their order, and she gets just its price.
  claim if succeeds {
    account = (old self).purchases[player]
    account.find_last_where(bought => bought is :feed(_) | :tempt(_, _)) is some(at)
      and result == account[at]
      and @purchases[player] == account.without(at)
      and @treats_left(player) == (old self).treats_left(player) + price(result)
  }

  // Nobody else's treats or purchases change.
  claim every seat in 0..class_size {
    if seat != player {
      @purchases[seat] == (old self).purchases[seat]
        and @treats_left(seat) == (old self).treats_left(seat)
    }
  }

  claim identical(@dice, old @dice) and @first_wishes == old @first_wishes
  claim @term == old @term

  // The name that was swayed moves down one place. Every other ranking stays.
  claim every seat in 0..class_size {
    (before, after) = ((old self).wishes.animals[seat], @wishes.animals[seat])
    if succeeds and result is :feed(animal) and animal == seat {
      after == moved_down(before, player)
    } else {
      after == before
    }
  }

  claim every seat in 0..class_size {
    (before, after) = ((old self).wishes.apprentices[seat], @wishes.apprentices[seat])
    if succeeds and result is :tempt(classmate, animal) and classmate == seat {
      after == moved_down(before, animal)
    } else {
      after == before
    }
  }

  at = @purchases[player].find_last_where(bought => bought is not :ask(_))
    else fail undo_refusal(@purchases[player])
  purchase = @purchases[player].remove(at)
  sway_back(edit @wishes, purchase)
  purchase
}

// Why there's nothing to take back from a player who has bought only these asks.
fn undo_refusal(asks: [Purchase]) -> UndoRefusal {
  latest = asks.last() else return :nothing_bought
  :seen_already(subject_of(latest))
}

// Reverses what the player's purchase did to the rankings.
fn sway_back(edit rankings: Wishes, purchase: Purchase) {
  match purchase {
    :ask(_) => {}
    // allow(slow-guard): a ranking has only six names
    :feed(animal) => move_down(edit rankings.animals[animal], player)
    // allow(slow-guard): a ranking has only six names
    :tempt(classmate, animal) => move_down(edit rankings.apprentices[classmate], animal)
  }
}

// The day as it would be after an undo, or after its refusal.
pub fn Day.after_undo(self) -> Day {
  var day = self
  _ = day.take_back() catch _ {}
  day
}
