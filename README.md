# Registration Day for Familiars

A matchmaking contest at the terminal. You and five computer classmates each rank six cats, owls and
toads, and each animal ranks you. Spend five treats to learn or sway those rankings, then hand in a
list that needn't be honest. The registrar prints every proposal and jilting as the animals trade up
to better owners, and scores everyone by their true wishes.

Name every animal, and they may pass you down to your last choice. Name too few, and you may go home
alone.

## Playing

    stet build
    tmp/main             # a random day
    tmp/main --seed 7    # the same day each time

| Type | Treats | To |
|-|-|-|
| `ask Wart` or `ask Agnes` | 1 | learn an animal's ranking, or a classmate's |
| `feed Wart` | 2 | move up one place in a ranking that you've asked for |
| `tempt Agnes Wart` | 1 | move an animal up one place for a classmate whom you've asked |
| `try` or `try Quill Wart` | | see the odds of your honest list at each length, or of any list |
| `submit Quill Wart` | | hand in a list, best first, and hear the result |
| `look`, `rules`, `help`, `quit` | | see your notebook, the rules or the commands, or leave |

A name's first letter will do. On day 7, honesty gets you Soot, your fourth choice, but this list
keeps Quill, your second:

    echo 'submit Pudding Quill' | tmp/main --seed 7

## What's proved
- Whatever lists are handed in, the matching comes to an end, and in it:
  - no apprentice or animal has two partners,
  - no apprentice and animal both prefer each other to their matches, by those lists,
  - nobody has a partner whom they left off their list, and
  - the animals have traded up as far as they can: no matching that keeps those three rules gives
    any animal an owner that it likes better.
- The registrar's record of proposals and jiltings adds up to the final matches. In it each apprentice
  goes down her list and skips nobody, and an animal jilts its owner before it takes another.
- The registrar is handed the list that was read from your last line, and the ones that your
  classmates chose. Its own record goes to be printed, and its own matches to be scored.
- A classmate's list depends only on who she is, her notebook and her dice, so never on your list or
  on a ranking that she hasn't paid for. What she buys goes by her notebook and her treats alone. A
  notebook has its owner's wishes and the rankings that she paid for, and no others.
- No answer to a command depends on a ranking that you haven't paid for, be it the crystal ball, a
  receipt or a refusal. Only a purchase changes the day, and it's made with your own treats.
- A classmate imagines 200 days, each of which agrees with her notebook. She rates her list on them
  at least as high as her honest one, each way of moving one animal in it, and each of those cut
  short. How she rates a list is only tested.
- Everyone begins with five treats, and nobody spends more. A purchase costs its buyer its price and
  nobody else anything, and a refused one changes nothing.
- You can buy whatever you can afford, except a ranking that you have, or swaying one that you lack,
  your own, or one where there's no higher place.
- Feeding or tempting swaps one name with the one above it, in one ranking. Asking changes none.
- An apprentice's points, and her familiar's, go by their true wishes: 10, 7, 5, 3, 2 or 1, and 0 for
  having no partner.
- Each apprentice is in the standings once, placed by those points, with her familiar's breaking a
  tie. The prize goes to exactly those whom nobody beats, and there's always at least one.

## What's only tested
- The printed notebook, lists, proposals, jiltings, scores, places and prize agree with each other and
  keep the rules above. test/transcripts.py checks this on the built program.
- Until you hand in a list, nothing is printed but the opening, the prompts and those answers.
- The dice don't foretell the deal. Both come from the seed, which no classmate is given.
- No list at all beats the one that hindsight names.
- The deal, the prices, how classmates spend treats and rate lists, the crystal
  ball's sums and reading commands.

That a ranking names all six of the other side is checked at run time. The crystal ball's odds are
estimates, which guess at how your classmates play. NOTES.md says how the spec was read.
