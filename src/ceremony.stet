// What the registrar prints once the lists are in.
import ./cast { Animal, Apprentice, animal_names, apprentice_names, player, seats, species }
import ./day { Day }
import ./purchases { Purchase }
import ./registrar { Event, Lists, Matching, Register }
import ./scores { Standing }
import ./strategy { Outlook }
import ./term { Term }
import ./wishes { Ranking, Wishes, place }
import ./words {
  animal_title, columns, list_animals, list_apprentices, ordinals, subject_name, whom,
}

pub fn announce(day: Day, lists: Lists) -> Text {
  // The registrar's whole record is read out, and its matches are scored by the day's true wishes.
  claim before proceedings(told) { told == registrar.register(lists).events }
  claim before scores.standings(truth, matches) {
    truth == day.wishes and matches == registrar.register(lists).matching
  }

  claim before scores.winners(truth, matches) {
    truth == day.wishes and matches == registrar.register(lists).matching
  }

  claim proceedings called and scores.standings called and scores.winners called

  Register { matching, events } = registrar.register(lists)
  sections = [
    spending(day),
    posted_lists(day.wishes, lists),
    proceedings(events),
    scoreboard(day.wishes, matching),
    hindsight(day.wishes.apprentices[player], lists),
  ]
  sections.join("\n\n")
}

fn spending(day: Day) -> Text {
  var rows = List<List<Text>>()
  for seat in seats {
    deeds = day.purchases[seat].map(purchase => deed(purchase))
    rows.push([
      apprentice_names[seat],
      if deeds.is_empty() { "spent none" } else { deeds.join(", ") },
    ])
  }

  "THE TREATS\n{columns(rows)}"
}

fn deed(purchase: Purchase) -> Text {
  match purchase {
    :ask(subject) => "asked {subject_name(subject)}"
    :feed(animal) => "fed {animal_names[animal]}"
    :tempt(classmate, animal) => "tempted {whom(classmate)} with {animal_names[animal]}"
  }
}

fn posted_lists(wishes: Wishes, lists: Lists) -> Text {
  var rows = List<List<Text>>()
  for seat in seats {
    (ranking, list) = (wishes.apprentices[seat], lists.apprentices[seat])
    rows.push([apprentice_names[seat], "{list_animals(list)} ({honesty(ranking, list)})"])
    if list != ranking { rows.push(["", "  truly: {list_animals(ranking)}"]) }
  }

  for seat in seats {
    rows.push([animal_names[seat], list_apprentices(lists.animals[seat])])
  }

  "THE LISTS\n{columns(rows)}"
}

fn honesty(ranking: Ranking, list: [Animal]) -> Str {
  is_in_order = ranking.filter(animal => list.has(animal)) == list
  if list.size == ranking.size {
    if is_in_order { "honest" } else { "reordered" }
  } else {
    if is_in_order { "shortened" } else { "shortened and reordered" }
  }
}

// Has one line for each event, indented if it follows from the one above.
fn proceedings(events: [Event]) -> Text {
  var lines: List<Text> = ["THE PROPOSALS"], is_trading = false, is_in_chain = false
  for event in events {
    if event is :walked_out(_, _) and not is_trading {
      lines.push("\nTHE ANIMALS TRADE UP")
      is_trading = true
    }

    lines.push("{if is_in_chain { "    " } else { "  " }}{sentence(event)}")
    is_in_chain = event is not (:accepted(_, _, none) | :gave_up(_))
  }

  if not is_trading {
    lines.push("\nNo animal could trade up any further, so the matches stand.")
  }

  lines.join("\n")
}

fn sentence(event: Event) -> Text {
  match event {
    :refused(suitor, animal) =>
      "{apprentice_names[suitor]} proposed to {animal_names[animal]}, who {species(animal).no}."
    :accepted(suitor, animal, jilted) => {
      jilting = if jilted is some(owner) { " and jilted {whom(owner)}" } else { "" }
      answer = "{species(animal).yes}{jilting}"
      "{apprentice_names[suitor]} proposed to {animal_names[animal]}, who {answer}."
    }
    :gave_up(suitor) => "{apprentice_names[suitor]} had nobody left to ask."
    :walked_out(animal, jilted) =>
      "{animal_names[animal]} jilted {whom(jilted)} to hold out for someone better."
  }
}

fn scoreboard(wishes: Wishes, matching: Matching) -> Text {
  standings = scores.standings(wishes, matching)
  var rows: List<List<Text>> = [
    ["", "Apprentice", "Familiar", "True wish", "Points", "Familiar's points"],
  ]
  for standing in standings { rows.push(score_row(wishes, matching, standing)) }

  var lines: List<Text> = [
    "THE SCORES",
    columns(rows, [:left, :left, :left, :left, :right, :right]),
  ]
  for animal in seats {
    if matching.owners[animal] is none {
      lines.push("  {animal_title(animal)} stays in the basket, with 0 points.")
    }
  }

  lines.push("\n{prize_giving("Silver Broom", scores.winners(wishes, matching))}")
  lines.join("\n")
}

fn score_row(wishes: Wishes, matching: Matching, standing: Standing) -> List<Text> {
  Standing { rank, apprentice, score } = standing
  name = apprentice_names[apprentice]
  animal =
    matching.familiars[apprentice] else return ["{rank}.", name, "nobody", "-", "{score.own}", "-"]
  wish = ordinals[place(wishes.apprentices[apprentice], animal)]
  ["{rank}.", name, animal_title(animal), wish, "{score.own}", "{score.familiar}"]
}

pub fn cauldron(term: Term) -> Text { prize_giving("Golden Cauldron", term.champions()) }

fn prize_giving(trophy: Str, winners: [Apprentice]) -> Text {
  names = words.and_list(winners.map(winner => whom(winner)))
  "The {trophy} goes to {names}{if winners.has(player) { "!" } else { "." }}"
}

// What the player's other lists would have brought, with everyone else's as they were.
fn hindsight(ranking: Ranking, lists: Lists) -> Text {
  outlook = Outlook { apprentice: player, ranking, days: [lists] }
  (submitted, best) = (lists.apprentices[player], outlook.best_list(0))
  var lines: List<Text> = ["IN HINDSIGHT"]
  if submitted != ranking {
    lines.push("  Honesty would have brought you {familiar_and_points(outlook, ranking)}.")
  }

  lines.push(
    if outlook.worth(best, 0) > outlook.worth(submitted, 0) {
      missed = familiar_and_points(outlook, best)
      "  The best you could have had was {missed}, with this list:\n  {list_animals(best)}."
    } else {
      "  No list would have earned you more than yours did."
    }
  )

  lines.join("\n")
}

fn familiar_and_points(outlook: Outlook, list: [Animal]) -> Text {
  familiar = outlook.outcomes(list)[0]
  name = if familiar is some(animal) { animal_names[animal] } else { "nobody" }
  "{name} ({scores.points(outlook.ranking, familiar).with_noun("point", "points")})"
}
