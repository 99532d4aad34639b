// Why a purchase that's taken back leaves no trace, whatever was asked in between.
part of day

// An undo gives back the very day that was there before, so whatever is worked out from a day is as
// if the purchase had never been made. Another undo then takes back the one before it.
pub proof fn undo_leaves_no_trace(day: Day, purchase: Purchase) {
  require purchase is not :ask(_) and day.refusal(player, purchase) is none

  claim identical(day.after_purchase(player, purchase).after_undo(), day)

  match purchase {
    :ask(_) => {}
    :feed(animal) => wishes.down_undoes_up(day.wishes.animals[animal], player)
    :tempt(classmate, animal) => wishes.down_undoes_up(day.wishes.apprentices[classmate], animal)
  }

  if day.after_purchase(player, purchase) returns bought {
    prove bought.purchases[player].last() == purchase
    if bought.after_undo() returns undone { prove undone.purchases == day.purchases }
  }
}

// An undo after an ask comes to the same day as an undo before it. So however many asks follow a
// purchase, taking it back leaves the day on which just those asks were made.
pub proof fn undo_looks_past_asks(day: Day, subject: Subject) {
  require day.refusal(player, :ask(subject)) is none

  claim if day.after_purchase(player, :ask(subject)).after_undo() returns undone_last {
    if day.after_undo().after_purchase(player, :ask(subject)) returns asked_last {
      identical(undone_last, asked_last)
    }
  }
}
