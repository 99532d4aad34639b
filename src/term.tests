import ./cast { player, seats }
import ./helpers { idle_term, single_day }
import ./purchases { Purchase }
import ./wishes

test "saved treats can all be spent, and no more" {
  var today = Day.new(7, idle_term(7, 3, 1))
  expect today.treats_left(player) == 10
  for seat in seats { today.buy(player, :ask(:animal(seat))) }
  for seat in 1..5 { today.buy(player, :ask(:apprentice(seat))) }
  expect today.buy(player, :ask(:apprentice(5))) fails :too_few_treats

  tomorrow = Day.new(7, Term.after_day(today, today.wishes.honest_lists()))
  expect seats.map(seat => tomorrow.treats_left(seat)) == [5, 15, 15, 15, 15, 15]
  expect tomorrow.notebook(player).animals.all(ranking => ranking is none)
  expect tomorrow.notebook(player).apprentices.count(ranking => ranking is not none) == 1
}

test "scores and treats add up over a term, and play changes no deal" (
  seed: Int,
  days: [(List<(Apprentice, Purchase)>, Lists); 4],
) {
  var so_far = Term.new(4), treats = [0; class_size]
  var totals = [Score { own: 0, familiar: 0 }; class_size]
  for days_played, (purchases, lists) in days {
    expect not so_far.is_over() and so_far.is_last_day() == (days_played == 3)
    var today = Day.new(seed, so_far)
    expect today.wishes == Day.new(seed, idle_term(seed, 30, days_played)).wishes

    for seat in seats { treats[seat] += 5 }
    for (buyer, purchase) in purchases {
      today.buy(buyer, purchase) catch _ { continue }
      treats[buyer] -= if purchase is :feed(_) { 2 } else { 1 }
    }

    so_far = Term.after_day(today, lists)
    for row in scores.standings(today.wishes, registrar.register(lists).matching) {
      totals[row.apprentice].own += row.score.own
      totals[row.apprentice].familiar += row.score.familiar
    }

    for seat in seats {
      expect so_far.total(seat) == totals[seat] and so_far.treats_kept(seat) == treats[seat] >= 0
    }
  }

  expect so_far.is_over()
}

test "day 1 is the seed's single day" (seed: Int, length: Length) {
  expect Day.new(seed, Term.new(length)).wishes == single_day(seed).wishes
}

test "on nearby seeds no two days share a deal, and nobody's dice foretell one" {
  var deals = Set<[wishes.Ranking; class_size]>()
  for days_played in 0..30 {
    so_far = idle_term(0, 30, days_played)
    for seed in -50..50 {
      today = Day.new(seed, so_far)
      deals.add(today.wishes.apprentices)
      for dice in today.dice {
        var rng = copy dice
        deals.add(wishes.deal(edit rng).apprentices)
      }
    }
  }

  expect deals.size == 30 * 100 * (1 + class_size)
}
