// How a seed gives each day its wishes, and each apprentice her dice.
part of day

// Deals the term's next day.
pub fn Day.new(seed: Int, take term: Term) -> Day {
  claim result.term == term
  claim every seat in 0..class_size {
    result.purchases[seat].is_empty() and result.treats_left(seat) == term.treats_kept(seat) + 5
  }

  claim result.first_wishes == result.wishes.apprentices

  // Neither the earlier days' play nor the term's length changes a deal.
  claim result.wishes == deal_day(seed, term.today())

  dealt = deal_day(seed, term.today())
  var dice = [random.new(seed); class_size]
  for seat in seats {
    dice[seat] = random.stream(seed, deal_stream(term.today()) + 1 + seat)
  }

  Day {
    term,
    wishes: dealt,
    first_wishes: dealt.apprentices,
    dice,
    purchases: [List(); class_size],
  }
}

fn deal_day(seed: Int, day_number: Int) -> Wishes {
  var rng = random.stream(seed, deal_stream(day_number))
  wishes.deal(edit rng)
}

// Each day has a stream for its deal, and then one for everyone's dice, so none repeats another.
fn deal_stream(day_number: Int) -> Int { (day_number - 1) * (1 + class_size) }
