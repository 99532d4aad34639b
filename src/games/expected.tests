// Text that many games print. It's written out, and not taken from the code that it checks.

pub const seed_7_wishes = "Pudding, Quill, Wart, Soot, Vesper, Mittens"

// All that comes before the first prompt, for a player who has these wishes.
pub fn opening(wishes: Str) -> Text {
  """
    REGISTRATION DAY FOR FAMILIARS

    Six apprentices, six animals, and a Silver Broom for the best match. You score
    10, 7, 5, 3, 2 or 1 by how much you truly wish for your familiar, and 0 if you
    have none. But the list that you hand in needn't be honest. Name every animal,
    and they may pass you down to your last choice as they trade up. Name too few,
    and you may go home alone.

    {new_notebook(wishes)}

    {help_page}
    """
}

// All that comes before a term's first prompt.
pub fn term_opening(days: Int, wishes: Str) -> Text {
  about_the_term = """
    THE TERM
      There are {days} days, each with new wishes, and a Golden Cauldron for the most
      points in all. Everyone gets 5 treats each morning, and keeps what she doesn't
      spend. Type standings to see who leads.

    DAY 1 OF {days}
    """

  opening(wishes)
    .replace("YOUR NOTEBOOK", "{about_the_term}\n\nYOUR NOTEBOOK")
    .replace("look, rules", "look, standings, rules")
}

// The notebook of a player who has asked nobody.
pub fn new_notebook(wishes: Str) -> Text {
  """
    YOUR NOTEBOOK (true wishes, best first)
      You               {wishes}
      Agnes             ?
      Briar             ?
      Cora              ?
      Dulcie            ?
      Edith             ?
      Mittens the cat   ?
      Soot the cat      ?
      Quill the owl     ?
      Vesper the owl    ?
      Pudding the toad  ?
      Wart the toad     ?
    """
}

pub const help_page = """
  COMMANDS (a name's first letter will do)
    ask Soot           1 treat   learn an animal's ranking, or a classmate's
    feed Soot          2 treats  move up one place in an animal's ranking
    tempt Agnes Wart   1 treat   move an animal up one place in a classmate's
    try                free      see the odds of your honest list, at each length
    try Soot Quill     free      see the odds of any list
    submit Soot Quill            hand in this list, best first, and end the day
    undo, look, rules, help, quit
  """

pub const day_rules = """
  THE RULES
    Each apprentice proposes to the animals on her list, in order. An animal keeps
    the best suitor so far, and whoever is refused or jilted asks her next animal.

    Then the animals trade up. One jilts its owner whenever the proposals that
    follow would bring it someone better, and stays put if they wouldn't. So an
    apprentice with nobody left on her list is hard to get rid of.

    Animals hand in their true rankings. They're contrary, and lean toward those
    who want them least: cats most of all, then owls, and toads only a little.

    You have to ask for a ranking before you can sway it. A swayed ranking is a
    true wish. Treats that you don't spend are worth nothing.

    Type undo to take back your latest feeding or tempting of the day, and get its
    treats back. Asking is final, since you've seen the ranking.

    Your classmates have spent their treats already. They'll test shortened and
    reordered lists against what they know, and none of them will see yours.

    Everyone scores by their true wishes. A tie goes to the happier familiar.
  """

pub const term_rules = """
  {day_rules.replace("are worth nothing", "keep until the term ends")}

    In a term, each classmate asks her first wish. Briar and Dulcie feed it as far
    as they can. The others save up until they can reach its second place. On the
    last day, nobody saves.
  """

pub fn slipping_away(seed: Int) -> Text {
  "You slip away without handing in a list.\n\nTo play this again, use --seed {seed}.\n"
}
