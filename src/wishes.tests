import random

test "a seed always deals the same wishes" (seed: Int) {
  var first = random.new(seed), second = random.new(seed)
  expect deal(edit first) == deal(edit second)
}

test "what's known is kept" (seed: Int, seat: Seat) {
  var rng = random.new(seed)
  truth = deal(edit rng)
  var apprentices: [Ranking?; class_size] = [none; class_size]
  var animals: [Ranking?; class_size] = [none; class_size]
  apprentices[seat] = truth.apprentices[seat]
  animals[seat] = truth.animals[seat]
  guess = deal_unknown(apprentices, animals, edit rng)
  expect guess.apprentices[seat] == truth.apprentices[seat]
  expect guess.animals[seat] == truth.animals[seat]
}

test "cats snub their admirers most, owls less, and toads least" {
  var rng = random.new(1), admirer_places = List.filled(class_size, List<Int>())
  for _ in 0..3000 {
    wishes = deal(edit rng)
    favorite = wishes.apprentices[0][0]
    admirer_places[favorite].push(place(wishes.animals[favorite], 0))
  }

  means = admirer_places.map(places => F64(places.sum()) / F64(places.size))
  (cat, owl, toad) = (means[0], means[2], means[4])
  expect cat > owl > toad > 3.5  // By chance alone, each would be 2.5.
}
