import ./cast { player }
import ./classmates
import ./day { Day }
import ./helpers { blank_notebook, idle_term, played_term }
import ./purchases { Purchase }
import ./term { Term }

fn outlook_of(truth: wishes.Wishes) -> Outlook {
  Outlook { apprentice: 0, ranking: truth.apprentices[0], days: [truth.honest_lists()] }
}

// Every list that begins with `start` and names nobody twice.
fn every_list(start: List<Animal>) -> List<List<Animal>> {
  [start]
    + seats.filter(animal => not start.has(animal)).flat_map(animal => every_list(start + [animal]))
}

test "the candidates are honest first, then shortened, then reordered" {
  lists = candidates([3, 1, 4, 0, 5, 2])
  expect lists[0] == [3, 1, 4, 0, 5, 2] and lists[1] == [3, 1, 4, 0, 5] and lists[5] == [3]
  expect lists.has([1, 3, 4, 0, 5, 2]) and lists.has([3, 4]) and lists.has([2])
  expect lists.all(list => list.size > 0 and Set.of(list).size == list.size)
}

test "when the day is known, no list at all beats the best candidate" {
  all_lists = every_list([])
  expect all_lists.size == 1957
  var rng = random.new(1)
  for _ in 0..20 {
    outlook = outlook_of(wishes.deal(edit rng))
    best = outlook.worth(outlook.best_list(0), 0)
    expect all_lists.all(list => outlook.worth(list, 0) <= best)
  }
}

test "lying could pay on most days, and the list stays honest on the others" {
  var rng = random.new(1), paid = 0
  for _ in 0..200 {
    outlook = outlook_of(wishes.deal(edit rng))
    best = outlook.best_list(0)
    if outlook.worth(best, 0) > outlook.worth(outlook.ranking, 0) {
      paid += 1
    } else {
      expect best == outlook.ranking
    }
  }

  expect paid > 100
}

test "an apprentice who dreads going home alone hands in a longer list" {
  var notebook = blank_notebook()
  notebook.apprentices[0] = seats
  outlook = imagine(notebook, 0, random.stream(1, 1))
  expect outlook.best_list(0).size < outlook.best_list(1000).size
}

test "an apprentice who knows that her favorite loves her is sure of it" {
  var notebook = blank_notebook()
  notebook.apprentices[0] = seats
  notebook.animals[0] = seats
  expect imagine(notebook, 0, random.stream(1, 1)).outcomes(seats).all(familiar => familiar == 0)
}

test "a list is worth its points on each day, less the dread for each day alone" {
  // Mittens would have Cora on two days of the four, and Soot on three.
  soot = Lists { apprentices: [[], [], [], [], [], []], animals: [[], [3], [], [], [], []] }
  both = Lists { ..soot, animals: [[3], [3], [], [], [], []] }
  neither = Lists { ..soot, animals: [[], [], [], [], [], []] }
  outlook = Outlook { apprentice: 3, ranking: seats, days: [both, both, soot, neither] }
  expect outlook.worth([0, 1], 0) == 10 + 10 + 7
  expect outlook.worth([1, 0], 4) == 7 + 7 + 7 - 4
  expect outlook.worth([0], 4) == 10 + 10 - 4 - 4
}

// Animals make up their minds before any treat is spent, and tempting sways nobody but its target.
test "tempting a classmate changes nobody's guesses at anyone else's list" (
  seed: Int,
  tempted: Apprentice,
  offers: [Animal; 4],
  guesser: Apprentice,
  asked: Animal?,
) {
  term = each(Term.new(1), played_term(seed, 5, 2))
  var day = Day.new(seed, term).after_purchase(player, :ask(:apprentice(tempted)))
  if asked is some(animal) { day = day.after_purchase(guesser, :ask(:animal(animal))) }
  before = imagine(day.notebook(guesser), guesser, day.dice[guesser])
  for animal in offers { day = day.after_purchase(player, :tempt(tempted, animal)) }
  after = imagine(day.notebook(guesser), guesser, day.dice[guesser])
  for at, guess in after.days {
    expect guess.animals == before.days[at].animals
    expect seats.all(
      seat => seat == tempted or guess.apprentices[seat] == before.days[at].apprentices[seat]
    )
  }
}

// The largest share of days by which the guesses are out, over each known animal and each of its
// places, about whether whoever is in that place has the animal among her first `wish_count`
// wishes.
fn worst_error(
  term: Term,
  asked: Animal,
  purchases: [Purchase],
  guesser: Apprentice,
  wish_count: Int,
  day_count: Int,
) -> F64 {
  var surplus = [[0; class_size]; class_size]
  for seed in 0..day_count {
    var day = Day.new(seed, term)
    classmates.spend_treats(edit day)
    day = day.after_purchase(player, :ask(:animal(asked)))
    for purchase in purchases { day = day.after_purchase(player, purchase) }
    notebook = day.notebook(guesser)
    var dice = copy day.dice[guesser]
    guess = imagine_day(notebook, guesser, edit dice)
    for animal in seats {
      ranking = notebook.animals[animal] else continue
      for at, seat in ranking {
        // A classmate can't know whom the player has tempted.
        wishes = notebook.apprentices[seat] else day.first_wishes[seat]
        if guess.apprentices[seat][..wish_count].has(animal) { surplus[animal][at] += 1 }
        if wishes[..wish_count].has(animal) { surplus[animal][at] -= 1 }
      }
    }
  }

  var worst = 0
  for by_place in surplus {
    for days in by_place { worst = max(worst, days.abs()) }
  }

  F64(worst) / F64(day_count)
}

// However an animal's ranking was learned or swayed, and whoever is guessing.
test "whoever a known animal puts in each place wants it as often in the guesses as in truth" (
  asked: Animal,
  purchases: [Purchase; 4],
  guesser: Apprentice,
) {
  set_time_limit(120s)

  // The guesses are out by up to 6 days in 100, and chance adds about 1.
  expect worst_error(Term.new(1), asked, purchases, guesser, 3, 4000) < 0.1
}

// In a term, a high place may have been bought, and then it's a sign of a first wish.
test "in a term, whoever a known animal puts in each place wants it as often as she's guessed to" {
  set_time_limit(120s)
  term = each(Term.new(5), played_term(1, 5, 2), played_term(1, 5, 4), idle_term(1, 5, 2))
  (guesser, asked): (Apprentice, Animal) = each((0, 0), (0, 2), (0, 4), (1, 0), (2, 2), (5, 4))
  purchases: List<Purchase> = each([], [:feed(asked), :feed(asked)])

  // The guesses are out by up to 8 days in 100, for a toad.
  expect worst_error(term, asked, purchases, guesser, each(1, 3), 3000) < 0.1
}

test "the player's feeding changes none of her guesses at anyone else's list" (
  seed: Int,
  fed: Animal,
  is_fed_twice: Bool,
) {
  var day = Day.new(seed, each(Term.new(1), played_term(seed, 5, 2)))
  classmates.spend_treats(edit day)
  day.buy(player, :ask(:animal(fed)))
  before = imagine(day.notebook(player), player, day.dice[player])
  day = day.after_purchase(player, :feed(fed))
  if is_fed_twice { day = day.after_purchase(player, :feed(fed)) }
  after = imagine(day.notebook(player), player, day.dice[player])
  for at, guess in after.days {
    expect guess.apprentices == before.days[at].apprentices
    expect seats.all(seat => seat == fed or guess.animals[seat] == before.days[at].animals[seat])
  }
}

test "given the true deal, the guess at a term's feeding is just what the classmates do" (
  seed: Int,
  is_idle: Bool,
) {
  played = each(0..5)
  var day =
    Day.new(seed, if is_idle { idle_term(seed, 5, played) } else { played_term(seed, 5, played) })
  var guess = copy day.wishes
  classmates.spend_treats(edit day)
  feed_by_habit(edit guess, day.notebook(player), player)
  expect guess == day.wishes
}
