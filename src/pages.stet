// What the player reads before handing in a list.
import unicode
import ./cast { Animal, animal_names, apprentice_names, player, seats }
import ./day { Refusal, UndoRefusal }
import ./purchases { Purchase, Subject, price, subject_of }
import ./strategy { Outlook }
import ./term { Term }
import ./wishes { Notebook, Ranking }
import ./words { animal_title, columns, list_animals, list_apprentices, subject_name }

pub const welcome = """
  REGISTRATION DAY FOR FAMILIARS

  Six apprentices, six animals, and a Silver Broom for the best match. You score
  10, 7, 5, 3, 2 or 1 by how much you truly wish for your familiar, and 0 if you
  have none. But the list that you hand in needn't be honest. Name every animal,
  and they may pass you down to your last choice as they trade up. Name too few,
  and you may go home alone.
  """

// All that comes before a day's first prompt.
pub fn morning(notebook: Notebook) -> Text {
  term = notebook.term
  var sections = List<Text>()
  if term.today() == 1 { sections.push(welcome) }
  if not term.is_single_day() {
    if term.today() == 1 { sections.push(about_the_term(term)) }
    sections.push("DAY {term.today()} OF {term.length}")
  }

  sections.push(notebook_page(notebook))
  if term.today() == 1 { sections.push(help(term)) }
  sections.join("\n\n")
}

fn about_the_term(term: Term) -> Text {
  """
    THE TERM
      There are {term.length} days, each with new wishes, and a Golden Cauldron for the most
      points in all. Everyone gets 5 treats each morning, and keeps what she doesn't
      spend. Type standings to see who leads.
    """
}

pub fn help(term: Term) -> Text {
  term_commands = if term.is_single_day() { "" } else { "standings, " }
  """
    COMMANDS (a name's first letter will do)
      ask Soot           1 treat   learn an animal's ranking, or a classmate's
      feed Soot          2 treats  move up one place in an animal's ranking
      tempt Agnes Wart   1 treat   move an animal up one place in a classmate's
      try                free      see the odds of your honest list, at each length
      try Soot Quill     free      see the odds of any list
      submit Soot Quill            hand in this list, best first, and end the day
      undo, look, {term_commands}rules, help, quit
    """
}

pub fn rules(term: Term) -> Text {
  if term.is_single_day() { return rules_of_a_day("are worth nothing") }

  """
    {rules_of_a_day("keep until the term ends")}

      In a term, each classmate asks her first wish. Briar and Dulcie feed it as far
      as they can. The others save up until they can reach its second place. On the
      last day, nobody saves.
    """
}

fn rules_of_a_day(fate_of_leftovers: Str) -> Text {
  """
    THE RULES
      Each apprentice proposes to the animals on her list, in order. An animal keeps
      the best suitor so far, and whoever is refused or jilted asks her next animal.

      Then the animals trade up. One jilts its owner whenever the proposals that
      follow would bring it someone better, and stays put if they wouldn't. So an
      apprentice with nobody left on her list is hard to get rid of.

      Animals hand in their true rankings. They're contrary, and lean toward those
      who want them least: cats most of all, then owls, and toads only a little.

      You have to ask for a ranking before you can sway it. A swayed ranking is a
      true wish. Treats that you don't spend {fate_of_leftovers}.

      Type undo to take back your latest feeding or tempting of the day, and get its
      treats back. Asking is final, since you've seen the ranking.

      Your classmates have spent their treats already. They'll test shortened and
      reordered lists against what they know, and none of them will see yours.

      Everyone scores by their true wishes. A tie goes to the happier familiar.
    """
}

pub fn prompt(treats_left: Int) -> Text { "You have {treats(treats_left)}. What now?" }

fn treats(count: Int) -> Text { count.with_noun("treat", "treats") }

// It's drawn from the notebook alone, so it can't give away what the player hasn't learned.
pub fn notebook_page(notebook: Notebook) -> Text {
  var rows = List<List<Text>>()
  for seat in seats {
    rows.push([apprentice_names[seat], entry(notebook, :apprentice(seat))])
  }

  for seat in seats {
    rows.push([animal_title(seat), entry(notebook, :animal(seat))])
  }

  "YOUR NOTEBOOK (true wishes, best first)\n{columns(rows)}"
}

fn entry(notebook: Notebook, subject: Subject) -> Text {
  known = match subject {
    :apprentice(seat) => notebook.apprentices[seat].map(ranking => list_animals(ranking))
    :animal(seat) => notebook.animals[seat].map(ranking => list_apprentices(ranking))
  }

  known else "?"
}

// It's drawn from the evenings so far, so it can't show today's spending.
pub fn standings(term: Term) -> Text {
  var rows: List<List<Text>> = [["", "Apprentice", "Points", "Familiars' points", "Treats kept"]]
  for row in term.standings() {
    rows.push([
      "{row.rank}.",
      apprentice_names[row.apprentice],
      "{row.score.own}",
      "{row.score.familiar}",
      "{term.treats_kept(row.apprentice)}",
    ])
  }

  heading = "THE STANDINGS ({term.evenings.size} of {term.length} days played)"
  "{heading}\n{columns(rows, [:left, :left, :right, :right, :right])}"
}

// The notebook is the one from after the purchase.
pub fn receipt(notebook: Notebook, purchase: Purchase) -> Text {
  match purchase {
    :ask(subject) =>
      "{subject_name(subject)} takes the treat and confides: {entry(notebook, subject)}."
    :feed(animal) => "{animal_names[animal]} warms to you: {entry(notebook, :animal(animal))}."
    :tempt(classmate, animal) => {
      ranking = entry(notebook, :apprentice(classmate))
      "{apprentice_names[classmate]} warms to {animal_names[animal]}: {ranking}."
    }
  }
}

pub fn explain(refusal: Refusal) -> Text {
  match refusal {
    :known_already => "You know that ranking already. Type look to see it."
    :own_wishes => "Your own heart can't be bought."
    :ask_first(subject) => "You can't sway a stranger. First ask {subject_name(subject)}."
    :first_already => "There's no higher place than first, so you keep your treats."
    :too_few_treats => "You don't have enough treats for that."
  }
}

// The notebook is the one from after the purchase was taken back.
pub fn refund(notebook: Notebook, purchase: Purchase) -> Text {
  subject = subject_of(purchase)
  ranking = entry(notebook, subject)
  "You take back {treats(price(purchase))} from {subject_name(subject)}: {ranking}."
}

pub fn explain_undo(refusal: UndoRefusal) -> Text {
  match refusal {
    :nothing_bought => "There's nothing to take back."
    :seen_already(subject) =>
      "You can't take back asking {subject_name(subject)}, since you've seen the ranking."
  }
}

// How often each list would bring each animal, in the order of the player's true wishes.
pub fn crystal_ball(outlook: Outlook, lists: [List<Animal>]) -> Text {
  day_count = outlook.days.size
  var heading: List<Text> = ["List"]
  for animal in outlook.ranking { heading.push(animal_names[animal]) }
  var rows: List<List<Text>> = [heading + ["nobody", "Points"]]
  for list in lists {
    outcomes = outlook.outcomes(list)
    var row: List<Text> = [list.map(animal => animal_names[animal][..1]).join(" ")]
    for animal in outlook.ranking {
      row.push(share(outcomes.count(outcome => outcome == animal), day_count))
    }

    row.push(share(outcomes.count(outcome => outcome is none), day_count))
    row.push((F64(outlook.worth(list, 0)) / F64(day_count)).to_fixed(1))
    rows.push(row)
  }

  var alignments = List.filled(rows[0].size, unicode.Align.right)
  alignments[0] = :left
  """
    THE CRYSTAL BALL ({day_count} guesses at what you don't know)
    {columns(rows, alignments)}
      Classmates can surprise you, so neither 100.0% nor a dash is a promise.
    """
}

// One decimal place is exact for 200 guesses, so only what happens in all of them shows as 100%.
fn share(count: Int, total: Int) -> Text {
  if count == 0 { "-" } else { "{(100.0 * F64(count) / F64(total)).to_fixed(1)}%" }
}
