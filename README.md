# Registration Day for Familiars

A matchmaking contest at the terminal. You and five computer classmates each rank six cats, owls and
toads, and each animal ranks you. Spend five treats to learn or sway those rankings, then hand in a
list that needn't be honest. The registrar prints every proposal and jilting as the animals trade up
to better owners, and scores everyone by their true wishes.

Name every animal, and they may pass you down to your last choice. Name too few, and you may go home
alone.

## Playing

    stet build
    tmp/main             # a random day
    tmp/main --seed 7    # the same day each time
    tmp/main --days 5    # a term of five days

| Type | Treats | To |
|-|-|-|
| `ask Wart` or `ask Agnes` | 1 | learn an animal's ranking, or a classmate's |
| `feed Wart` | 2 | move up one place in a ranking that you've asked for |
| `tempt Agnes Wart` | 1 | move an animal up one place for a classmate whom you've asked |
| `undo` | | take back your latest `feed` or `tempt`, and get its treats back |
| `try` or `try Quill Wart` | | see the odds of your honest list at each length, or of any list |
| `submit Quill Wart` | | hand in a list, best first, and hear the result |
| `look`, `rules`, `help`, `quit` | | see your notebook, the rules or the commands, or leave |

You can feed or tempt, `try` the odds, and `undo` if you don't like them. Each `undo` goes back one
more feeding or tempting, however many asks came after it. An `ask` is final, since you've seen the
ranking. Once your list is in, the whole day's spending is final.

The last line tells you the day's seed, once you've handed in a list or left, by `quit`, Ctrl-D or
Ctrl-C. With that seed, the same typed lines play the same game again.

A name's first letter will do. On day 7, honesty gets you Wart, your third choice, but this list
keeps Quill, your second:

    echo 'submit Pudding Quill' | tmp/main --seed 7

## A term
`--days N` plays a term of 2 to 30 days. Each morning deals new wishes, and gives everyone five treats
on top of those that she kept. Each evening has the day's ceremony, and then the standings, which add
up the points. Whoever leads after the last day wins the Golden Cauldron.

`standings` shows the last evening's table for free, and `next` begins the next day. You can `quit` at
any prompt, but then nobody gets the Cauldron. The seed isn't told until the term ends or you leave.

The standings also show what everyone kept, and so how far she can climb. Each classmate asks her
first wish. Briar and Dulcie feed it as far as they can. The others save until they can reach its
second place. On the last day, nobody saves.

## How good the odds are
The crystal ball's odds are estimates, and no single day's need be right. Neither 100.0% nor a dash is
a promise, even if you've asked for every ranking, and each table of odds says so. The ball can't know
a classmate's list, and classmates may reorder their lists or skip names in them.

Animals lean toward those who want them least, so the ball reads each ranking that you've asked for as
a hint of who your rivals are. Your classmates do the same. These are its average odds of going home
alone on seeds 1 to 400, as `PROGRAM=tmp/main test/odds.py --seeds 1 400 --days 1` measures them:

| You | And list | The ball says | It happens |
|-|-|-|-|
| ask nobody | your third wish | 37% | 38% |
| ask your third wish | that animal | 38% | 38% |
| ask your first three wishes | the first two | 39% | 36% |
| ask your first five wishes | the first three | 15% | 14% |
| ask your third wish, and feed it twice | that animal | 12% | 10% |
| tempt a classmate four times with her fifth wish | that animal | 74% | 74% |

On 2,000 other days, each row was within 3 points. Asking makes a day's odds sharper, but does
little for choosing among the rows of `try`. On those days, following the best row earned
5.5 points with nobody asked, and the same with five animals asked.

In a term, the guesses allow for the classmates' feeding, going by the treats in the standings. These
are the same odds over the 1,000 days of five-day terms on seeds 1 to 200, as
`PROGRAM=tmp/main test/odds.py --seeds 1 200 --days 5` measures them:

| Each day, you | And list | The ball says | It happens |
|-|-|-|-|
| ask nobody | your third wish | 52% | 52% |
| ask your third wish | that animal | 50% | 52% |
| ask your first three wishes | the first two | 47% | 47% |
| ask your first five wishes | the first three | 21% | 23% |
| ask your third wish, and feed it twice | that animal | 20% | 21% |
| tempt a classmate four times with her fifth wish | that animal | 76% | 76% |

The guesses still leave some things out:
- They have each classmate hand in her honest list, cut at random to three names or more. Real
  classmates reorder theirs, skip names, and cut them by their tempers and by what they've learned.
- On a single day, they allow only roughly for whom the classmates have fed.
- Your classmates guess that you've fed one of your two favorites once, however much you've saved.
- They weigh a hint by a fitted formula that rules nothing out, so some guesses have wishes that
  couldn't have gone with a ranking that you know.

## What's proved
All of this holds for a single day, and for each day of a term. Two gaps apply throughout:
- Reading the lines that you type, and putting the results into words and tables, are only tested.
- No proof says that the program can't crash, and only the matching is proved to come to an end.

**The matching.** Whatever lists are handed in, it comes to an end, and:
- No apprentice or animal has two partners.
- No apprentice and animal both prefer each other to their matches, by those lists.
- Nobody has a partner whom they left off their list.
- The animals have traded up as far as they can. No matching that keeps those three rules gives any
  animal an owner that it likes better.
- The registrar's record of proposals and jiltings adds up to the final matches. In it, each
  apprentice goes down her list and skips nobody. An animal says yes just to a suitor on its list
  whom it likes better than its last owner, and jilts one owner before it takes another.

The matching goes by the list that you submitted, the ones that your classmates chose, and the
animals' true rankings.

**Secrets.** Each apprentice has a notebook of what she knows, and her own dice: the random numbers
that she guesses with.
- A notebook has its owner's wishes and the rankings that she paid for, and no others. Those stay up
  to date, so a classmate can see the effect of your treats on them. It also has her own feeding, what
  anyone in it wished for before you tempted her, and the scores and spending of earlier days.
- A classmate's list depends only on who she is, her notebook and her dice. So it doesn't depend on
  your list, or on a ranking that she hasn't paid for. She buys by her notebook and her treats alone.
- No answer to your commands depends on any of that day's rankings that you haven't paid for, be it
  the crystal ball, the standings, a receipt, an undo or a refusal.
- No command takes back an `ask`, so a ranking that you've seen stays paid for.
- A day is dealt only after the one before it has been scored, and its deal depends on nothing but
  the seed and its number.
- The line with the seed is printed at most once, only after the game has ended, and no more is played
  after it.

These parts of keeping a secret are only tested:
- Each morning's page shows your notebook and nobody else's. Until you hand in a list, nothing else is
  printed but prompts and the answers to your lines.
- Each day's deal is a new one, so yesterday's ceremony doesn't give it away.
- The dice don't foretell the deal, though one seed makes both. Classmates aren't given the seed, but
  the dice aren't made to resist code that sets out to work it back from them.

**Guesses, and classmates' lists.** A classmate imagines 200 days, and so does the crystal ball. Each
agrees with the guesser's notebook: an animal that she knows hands in its ranking, and an apprentice
that she knows hands in hers, perhaps cut short. On those days, a classmate rates her list at least
as high as her honest one, each way of moving one animal in it, and each of those cut short. How she
rates a list, and how anyone guesses at what she doesn't know, are only tested.

**Treats.**
- Everyone has five for each day begun, less what she's spent, and never fewer than none. None is lost
  or gained overnight.
- A purchase costs its buyer its price and nobody else anything, and a refused one changes nothing.
- A purchase is refused only if you can't afford it, ask for a ranking that you have, sway your own
  or one that you lack, or sway a name that's already first.
- Feeding or tempting swaps that name with the one above it, in that ranking. Nothing else in any
  ranking changes, and asking changes none.
- Of your commands, only a purchase or an undo changes the day, and neither touches a classmate's
  treats or purchases.

**Undoing.**
- `undo` takes back the day's latest `feed` or `tempt` that still stands, and returns just its price.
  Your other purchases stay, in their order. If there's none to take back, it changes nothing.
- A `feed` or a `tempt` and its undo leave the day exactly as it was, and an undo after an `ask` comes
  to the same as one before it. So the rankings, the crystal ball, the ceremony and the standings are
  as if you'd never bought it, whatever you asked in between.

Which `ask` a refused `undo` names, and that `undo` does nothing between days, are only tested.

**Scores.**
- An apprentice's points, and her familiar's, go by their true wishes: 10, 7, 5, 3, 2 or 1, and 0
  for having no partner.
- A term's standings are the sums of its days' scores, and each day is counted once.
- Each apprentice is in the day's scores once, and in the term's standings once. She's placed by her
  points, with her familiars' breaking a tie.
- The Silver Broom and the Golden Cauldron each go to just those whom nobody beats, and there's always
  at least one. The Cauldron is given only after the last day.

The scores are worked out from the registrar's final matches. Putting equals in seat order is only
tested.

## What else is only tested
- The printed notebook, lists, proposals, jiltings, scores, places and prize agree with each other
  and keep the rules above, and so do a term's treats, standings and Cauldron. test/transcripts.py
  checks this on the built program, and needs python3.
- Hindsight is right about what honesty would have brought, and no list beats the one that it names.
- Tempting a classmate, or feeding an animal, changes none of your guesses at anyone else's list.
- In each row of the tables above, the ball is within 10 points over 200 single days,
  and over 40 five-day terms (slow/odds.sh). A quick check, which runs with the other tests, holds
  it to 15 points over 60 single days and 12 such terms (test/odds.py).
- Whoever a known animal puts in each place wants it about as often in anyone's guesses as in truth.
- With a full or swayed notebook, a whole day takes under a second of work. It's a tenth or two.
- Day 1 of a term is the seed's single day, and terms on nearby seeds share no days.
- A random day's seed is drawn from more than 10^15, and plays the same game again.
- Ctrl-C prints just what `quit` does, and ends the game within a second of the answer in hand, as an
  interrupted program. test/ctrl_c.py checks this at a real terminal.
- Classmates spend all their treats on a single day, and spend as the rules say in a term. They do
  hand in shortened and reordered lists.
- The deal, the prices, the crystal ball's sums and its warning, and the exit codes.

The gate doesn't run slow/odds.sh, which takes over a minute, so run it before a change lands.

That a ranking names all six of the other side is checked at run time.

NOTES.md says how the spec was read.
