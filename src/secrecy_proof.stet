// Why buying and undoing teach an apprentice nothing but what she paid for.
part of day

// The two days may differ in every ranking that this apprentice hasn't paid for.
pub spec fn look_alike(day: Day, other_day: Day, apprentice: Apprentice) -> Bool {
  day.notebook(apprentice) == other_day.notebook(apprentice)
    and day.treats_left(apprentice) == other_day.treats_left(apprentice)
    and identical(day.dice[apprentice], other_day.dice[apprentice])
}

// She pays to learn a ranking in which the two days differ, or differed before it was swayed.
pub spec fn buys_a_difference(
  day: Day,
  other_day: Day,
  buyer: Apprentice,
  purchase: Purchase,
) -> Bool {
  purchase is :ask(subject) and day.refusal(buyer, purchase) is none and match subject {
    :apprentice(seat) => day.wishes.apprentices[seat] != other_day.wishes.apprentices[seat]
      or day.first_wishes[seat] != other_day.first_wishes[seat]
    :animal(seat) => day.wishes.animals[seat] != other_day.wishes.animals[seat]
  }
}

// A purchase teaches her nothing but what she paid for, and a refusal teaches her nothing.
pub proof fn purchases_keep_secrets(
  day: Day,
  other_day: Day,
  buyer: Apprentice,
  purchase: Purchase,
) {
  require look_alike(day, other_day, buyer)
    and not buys_a_difference(day, other_day, buyer, purchase)

  claim day.refusal(buyer, purchase) == other_day.refusal(buyer, purchase)
  claim look_alike(
    day.after_purchase(buyer, purchase),
    other_day.after_purchase(buyer, purchase),
    buyer,
  )

  prove every seat in 0..class_size {
    day.knows(buyer, :animal(seat)) == other_day.knows(buyer, :animal(seat))
      and day.knows(buyer, :apprentice(seat)) == other_day.knows(buyer, :apprentice(seat))
  }

  // She knows the same rankings on both days, so both refuse alike, and they go on agreeing.
  prove day.refusal(buyer, purchase) == other_day.refusal(buyer, purchase)

  if day.after_purchase(buyer, purchase) returns next {
    if other_day.after_purchase(buyer, purchase) returns other_next {
      prove every seat in 0..class_size {
        next.knows(buyer, :animal(seat)) == other_next.knows(buyer, :animal(seat))
          and next.knows(buyer, :apprentice(seat)) == other_next.knows(buyer, :apprentice(seat))
      }

      prove every seat in 0..class_size {
        if next.knows(buyer, :animal(seat)) {
          next.wishes.animals[seat] == other_next.wishes.animals[seat]
        }
      }

      prove every seat in 0..class_size {
        if next.knows(buyer, :apprentice(seat)) {
          next.wishes.apprentices[seat] == other_next.wishes.apprentices[seat]
            and next.first_wishes[seat] == other_next.first_wishes[seat]
        }
      }

      prove next.notebook(buyer).times_fed == other_next.notebook(buyer).times_fed
      prove next.notebook(buyer) == other_next.notebook(buyer)
    }
  }
}

// An undo teaches her nothing, since she knows what she bought.
pub proof fn undos_keep_secrets(day: Day, other_day: Day) {
  require look_alike(day, other_day, player)
    and day.purchases[player] == other_day.purchases[player]

  claim if day.after_undo() returns next {
    if other_day.after_undo() returns other_next {
      look_alike(next, other_next, player)
        and next.purchases[player] == other_next.purchases[player]
    }
  }

  if day.after_undo() returns next {
    if other_day.after_undo() returns other_next {
      bought = day.purchases[player]
      if bought.find_last_where(purchase => purchase is :feed(_) | :tempt(_, _)) is some(at) {
        // Both days lose the same purchase. The prover needs to be told only of one.
        prove next.purchases[player] == bought.without(at)
        prove other_next.purchases[player] == bought.without(at)
      } else {
        prove identical(next, day) and identical(other_next, other_day)
      }

      prove next.purchases[player] == other_next.purchases[player]

      prove every seat in 0..class_size {
        if next.knows(player, :animal(seat)) {
          next.wishes.animals[seat] == other_next.wishes.animals[seat]
        }
      }

      prove every seat in 0..class_size {
        if next.knows(player, :apprentice(seat)) {
          next.wishes.apprentices[seat] == other_next.wishes.apprentices[seat]
            and next.first_wishes[seat] == other_next.first_wishes[seat]
        }
      }

      prove next.notebook(player).times_fed == other_next.notebook(player).times_fed
      prove next.notebook(player) == other_next.notebook(player)
    }
  }
}
