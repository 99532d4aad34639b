// What the player is told for each command, up to the one that ends the day.
import ./cast { class_size, player }
import ./commands { Command }
import ./day { Day, buys_a_difference, look_alike, purchases_keep_secrets, undos_keep_secrets }
import ./pages
import ./purchases { Purchase, Subject }
import ./strategy { Outlook }

// This is none if the command ends the day.
pub fn answer(edit day: Day, command: Command) -> Text? {
  claim (result is none) == (command is :submit(_) | :quit)

  // Only a purchase or an undo changes anything, and it's made once, with the player's own treats.
  claim if command is not (:buy(_) | :undo) { identical(day, old day) }
  claim if command is :buy(purchase) { identical(day, (old day).after_purchase(player, purchase)) }
  claim if command is :undo { identical(day, (old day).after_undo()) }

  // A ranking that the player has seen stays paid for.
  claim every subject: Subject {
    if (old day).purchases[player].has(:ask(subject)) { day.purchases[player].has(:ask(subject)) }
  }

  // No command reaches a classmate's treats or purchases.
  claim every seat in 1..class_size {
    day.purchases[seat] == (old day).purchases[seat]
      and day.treats_left(seat) == (old day).treats_left(seat)
  }

  // The crystal ball's guesses all agree with the player's notebook.
  claim before pages.crystal_ball(outlook, _) {
    outlook.days.size == 200
      and every guess in outlook.days { strategy.agrees_with((old day).notebook(player), guess) }
  }

  match command {
    :buy(purchase) => spend(edit day, purchase)
    :undo => undo(edit day)
    :try_list(list) => pages.crystal_ball(players_outlook(day), [list])
    :try_shortenings => {
      outlook = players_outlook(day)
      pages.crystal_ball(outlook, strategy.shortenings(outlook.ranking))
    }
    :look => pages.notebook_page(day.notebook(player))
    :standings => pages.standings(day.term)
    :next => "Hand in your list first."
    :rules => pages.rules(day.term)
    :help => pages.help(day.term)
    :submit(_) | :quit => none
  }
}

fn spend(edit day: Day, purchase: Purchase) -> Text {
  day.buy(player, purchase) catch refusal { return pages.explain(refusal) }
  pages.receipt(day.notebook(player), purchase)
}

fn undo(edit day: Day) -> Text {
  purchase = day.take_back() catch refusal { return pages.explain_undo(refusal) }
  pages.refund(day.notebook(player), purchase)
}

fn players_outlook(day: Day) -> Outlook {
  strategy.imagine(day.notebook(player), player, day.dice[player])
}

// No answer gives away a ranking that wasn't paid for, whether by the crystal ball, a receipt or a
// refusal. The days still look alike afterward, so that holds for any run of commands too.
pub fn answers_keep_secrets(
  edit day: Day,
  edit other_day: Day,
  command: Command,
) -> ProofOnly<Bool> {
  proved require look_alike(day, other_day, player)
  proved require if command is :buy(purchase) {
    not buys_a_difference(day, other_day, player, purchase)
  }

  // An undo also goes by the order of her own purchases, which she knows.
  proved require if command is :undo { day.purchases[player] == other_day.purchases[player] }

  claim result

  spec bought_alike = day.purchases[player] == other_day.purchases[player]
  if command is :buy(purchase) {
    proof purchases_keep_secrets(day, other_day, player, purchase)
  }

  if command is :undo {
    proof undos_keep_secrets(day, other_day)
  }

  said = answer(edit day, command)
  other_said = answer(edit other_day, command)

  // `look_alike` makes these calls, which can't panic. Making them here spares a long search for
  // that.
  _ = (day.notebook(player), other_day.notebook(player))
  _ = (day.treats_left(player), other_day.treats_left(player))
  proof_only(
    said == other_said
      and look_alike(day, other_day, player)
      and if bought_alike { day.purchases[player] == other_day.purchases[player] }
  )
}
