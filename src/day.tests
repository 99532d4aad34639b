import ./classmates
import ./helpers { played_term, single_day }
import ./term { allowance }

// With seed 7, the player is 1st for Mittens and 6th for Pudding.
const mittens: Animal = 0
const soot: Animal = 1
const pudding: Animal = 4
const agnes: Apprentice = 1

test "feeding an animal moves the buyer up one place, until the treats run out" {
  var day = single_day(7)
  day.buy(player, :ask(:animal(pudding)))
  expect day.notebook(player).animals[pudding] == [5, 2, 1, 3, 4, 0]
  day.buy(player, :feed(pudding))
  day.buy(player, :ask(:animal(soot)))
  expect day.notebook(player).animals[pudding] == [5, 2, 1, 3, 0, 4]
  expect day.treats_left(player) == 1
  expect day.buy(player, :feed(pudding)) fails :too_few_treats
  day.buy(player, :ask(:animal(mittens)))
  expect day.treats_left(player) == 0 and day.treats_left(agnes) == allowance
}

test "tempting a classmate moves the animal up one place in her true wishes" {
  var day = single_day(7)
  day.buy(player, :ask(:apprentice(agnes)))
  expect day.wishes.apprentices[agnes] == [0, 1, 3, 2, 5, 4]
  day.buy(player, :tempt(agnes, soot))
  expect day.wishes.apprentices[agnes] == [1, 0, 3, 2, 5, 4]
  expect day.buy(player, :tempt(agnes, soot)) fails :first_already
}

test "a purchase that would do nothing, or give a secret away, is refused" {
  var day = single_day(7)
  expect day.buy(player, :feed(mittens)) fails :ask_first(:animal(0))
  expect day.buy(player, :tempt(agnes, mittens)) fails :ask_first(:apprentice(1))
  expect day.buy(player, :tempt(player, soot)) fails :own_wishes
  expect day.buy(player, :ask(:apprentice(player))) fails :known_already
  day.buy(player, :ask(:animal(mittens)))
  expect day.buy(player, :ask(:animal(mittens))) fails :known_already
  expect day.buy(player, :feed(mittens)) fails :first_already
  expect day.treats_left(player) == allowance - 1
}

test "purchases are taken back from the last, until only asks are left" {
  var day = single_day(7)
  expect day.take_back() fails :nothing_bought
  day.buy(player, :ask(:animal(pudding)))
  day.buy(player, :feed(pudding))
  day.buy(player, :ask(:apprentice(agnes)))
  day.buy(player, :tempt(agnes, soot))
  expect day.take_back() == :tempt(agnes, soot)
  expect day.wishes.apprentices[agnes] == [0, 1, 3, 2, 5, 4] and day.treats_left(player) == 1
  expect day.take_back() == :feed(pudding)
  expect day.take_back() fails :seen_already(:apprentice(1))
  expect day.wishes.animals[pudding] == [5, 2, 1, 3, 4, 0] and day.treats_left(player) == 3
}

test "a classmate's purchase is never taken back" {
  var day = single_day(7)
  day.buy(agnes, :ask(:animal(pudding)))
  day.buy(agnes, :feed(pudding))
  expect day.take_back() fails :nothing_bought
}

// With few names, the steps often sway the same ranking.
type FewSeats = Int where 0 <= it < 3
type Step = ask(Subject) | feed(FewSeats) | tempt(FewSeats, Animal) | undo

test "a day with undos is the day on which just the other purchases were made" (
  seed: Int,
  steps: List<Step>,
) {
  var morning = Day.new(seed, played_term(seed, 5, 3))
  classmates.spend_treats(edit morning)

  var day = copy morning
  var kept: List<Purchase> = [:ask(:animal(mittens)), :ask(:animal(soot)), :ask(:apprentice(agnes))]
  for purchase in kept { day.buy(player, purchase) }
  for step in steps {
    purchase: Purchase? = match step {
      :ask(subject) => :ask(subject)
      :feed(animal) => :feed(animal)
      :tempt(classmate, animal) => :tempt(classmate, animal)
      :undo => none
    }

    if purchase is some(wanted) {
      day.buy(player, wanted) catch _ { continue }
      kept.push(wanted)
    } else if kept.find_last_where(bought => bought is :feed(_) | :tempt(_, _)) is some(at) {
      expect day.take_back() == kept.remove(at)
    } else {
      latest = subject_of(kept[kept.size - 1])
      expect day.take_back() fails :seen_already(named) and named == latest
    }

    var model = copy morning
    for bought in kept { model.buy(player, bought) }
    expect day.wishes == model.wishes and day.purchases == model.purchases
    expect seats.all(seat => look_the_same(day, model, seat))
  }
}

fn look_the_same(day: Day, other_day: Day, seat: Apprentice) -> Bool {
  day.notebook(seat) == other_day.notebook(seat)
    and day.treats_left(seat) == other_day.treats_left(seat)
}

// A ranking is guessed by chance once in 720 times. Dice that repeated the deal would always do it.
test "nobody's dice foretell the deal" {
  var guessed = 0
  for seed in 0..200 {
    day = single_day(seed)
    for dice in day.dice {
      var rng = copy dice
      guess = wishes.deal(edit rng)
      guessed += seats.count(seat => guess.apprentices[seat] == day.wishes.apprentices[seat])
    }
  }

  expect guessed < 30  // Of these 7,200 guesses, about 10 should be right.
}
