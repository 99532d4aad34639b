import ./helpers { blank_notebook, idle_term, played_term, single_day }
import ./term { Length }

test "classmates' lists depend on neither the player's list nor secrets that they lack" {
  day = single_day(7)
  var other_day = single_day(7)
  other_day.buy(player, :ask(:animal(4)))
  other_day.buy(player, :feed(4))
  expect collect_lists(day, [0]).apprentices[1..]
    == collect_lists(other_day, [5, 4, 3]).apprentices[1..]
}

test "classmates spend all their treats on what's allowed, and none of the player's" (seed: Int) {
  var day = single_day(seed)
  spend_treats(edit day)
  expect classmates.all(classmate => day.treats_left(classmate) == 0)
  expect day.treats_left(player) == 5
  expect day.purchases.all(
    bought => bought.all(purchase => purchase is :ask(:animal(_)) | :feed(_))
  )
}

test "a classmate asks her two favorites, and feeds the likelier one until she's first" {
  var notebook = blank_notebook()
  notebook.apprentices[1] = [3, 4, 0, 1, 2, 5]
  expect next_purchase(notebook, 1, 6) == :ask(:animal(3))
  notebook.animals[3] = [0, 2, 3, 1, 4, 5]
  expect next_purchase(notebook, 1, 5) == :ask(:animal(4))
  notebook.animals[4] = [0, 1, 2, 3, 4, 5]
  expect next_purchase(notebook, 1, 4) == :feed(4)
  notebook.animals[4] = [1, 0, 2, 3, 4, 5]
  expect next_purchase(notebook, 1, 2) == :feed(3)
  expect next_purchase(notebook, 1, 1) == :ask(:animal(0))
  expect next_purchase(notebook, 1, 0) is none
}

test "classmates do shorten and reorder their lists, Briar most boldly and Agnes least" {
  set_time_limit(120s)
  var shortened = 0, reordered = 0, names_listed = [0; class_size]
  for seed in 0..6 {
    var day = single_day(seed)
    spend_treats(edit day)
    lists = collect_lists(day, [0])
    for classmate in classmates {
      (list, ranking) = (lists.apprentices[classmate], day.wishes.apprentices[classmate])
      expect list.size > 0 and Set.of(list).size == list.size
      if list.size < class_size { shortened += 1 }
      if ranking.filter(animal => list.has(animal)) != list { reordered += 1 }

      // Notebooks matter more than tempers do, so each of them tries her hand with this one.
      outlook = strategy.imagine(day.notebook(classmate), classmate, day.dice[classmate])
      for rival in classmates {
        names_listed[rival] += outlook.best_list(character(rival).dread).size
      }
    }
  }

  expect shortened > 0 and reordered > 0
  expect classmates.max_by(seat => names_listed[seat]) == 1
  expect classmates.min_by(seat => names_listed[seat]) == 2
}

test "after day 1 of a term on seed 7, Agnes and Edith have 4 treats, and the others none" {
  expect classmates.map(seat => played_term(7, 5, 1).treats_kept(seat)) == [4, 0, 0, 0, 4]
}

// Idle days leave everyone rich, so those terms reach the long climbs and the last day's asking.
test "in a term, each classmate spends just as the rules say" (seed: Int, is_idle: Bool) {
  (length, played): (Length, Int) = each((2, 0), (2, 1), (5, 2), (5, 3), (5, 4), (30, 29))
  so_far = if is_idle { idle_term(seed, length, played) } else { played_term(seed, length, played) }
  var day = Day.new(seed, so_far), model = Day.new(seed, so_far)
  spend_treats(edit day)

  is_last_day = played + 1 == length
  for classmate in classmates {
    wished = copy model.wishes.apprentices[classmate]
    model.buy(classmate, :ask(:animal(wished[0])))
    rivals_ahead = place(model.wishes.animals[wished[0]], classmate)
    if is_last_day or cast.apprentice_names[classmate] is "Briar" | "Dulcie" {
      for _ in 0..5 { model = model.after_purchase(classmate, :feed(wished[0])) }
    } else if 2 * (rivals_ahead - 1) <= model.treats_left(classmate) {
      for _ in 1..rivals_ahead { model.buy(classmate, :feed(wished[0])) }
    }

    if is_last_day {
      for animal in wished[1..] {
        model = model.after_purchase(classmate, :ask(:animal(animal)))
      }
    }
  }

  expect day.purchases == model.purchases and day.wishes == model.wishes
}
