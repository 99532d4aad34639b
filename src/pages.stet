// What the player reads before handing in a list.
import ./cast { apprentice_names, player, seats }
import ./wishes { Notebook, Ranking }
import ./words { animal_title, columns, list_animals, list_apprentices }

pub fn welcome(seed: Int) -> Text {
  """
    REGISTRATION DAY FOR FAMILIARS (seed {seed})

    Six apprentices, six animals and one Silver Broom. You score 10, 7, 5, 3, 2 or 1
    for the familiar that you truly wish for 1st to 6th, and 0 for none. But your
    list needn't be honest. Name everyone, and the animals may pass you down to your
    last choice as they trade up. Name too few, and you may go home alone.
    """
}

pub const help = """
  COMMANDS (a name's first letter will do)
    submit Soot Quill  hand in this list, best first, and hear the result
    look, rules, help, quit
  """

pub const rules = """
  THE RULES
    Each apprentice proposes to the animals on her list, in order. An animal keeps
    the best suitor so far, and whoever is refused or jilted asks her next animal.

    Then the animals trade up. One jilts its owner whenever the proposals that
    follow would bring it someone better, and stays put if they wouldn't. So an
    apprentice with nobody left on her list is hard to get rid of.

    Animals hand in their true rankings. Cats lean hard toward those who want them
    least, owls lean a little, and toads don't care.

    Everyone scores by their true wishes. A tie goes to the happier familiar.
  """

// It's drawn from the notebook alone, so it can't give away what the player hasn't learned.
pub fn notebook_page(notebook: Notebook) -> Text {
  var rows = List<List<Text>>()
  for seat in seats {
    wishes = notebook.apprentices[seat].map(ranking => list_animals(ranking))
    rows.push([apprentice_names[seat], wishes else "?"])
  }

  for seat in seats {
    wishes = notebook.animals[seat].map(ranking => list_apprentices(ranking))
    rows.push([animal_title(seat), wishes else "?"])
  }

  "YOUR NOTEBOOK (true wishes, best first)\n{columns(rows)}"
}
