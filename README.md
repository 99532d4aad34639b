# Registration Day for Familiars

This is a matchmaking game for the terminal, about when it pays to lie about what you want. You and
five computer classmates each wish for one of six cats, owls and toads, and each animal ranks the six
of you. You spend treats to learn or sway those rankings, and then hand in a list that needn't be
honest. If you name every animal, they may pass you down to your last choice. If you name too few,
you may go home alone.

## Playing a day
Build the game with `stet build`, and run `tmp/main` for a random day. Everyone has five treats, and
you type one command on each line. A name's first letter will do.

| Type | Treats | To |
|-|-|-|
| `ask Wart` or `ask Agnes` | 1 | learn an animal's ranking, or a classmate's |
| `feed Wart` | 2 | move up one place with an animal that you've asked |
| `tempt Agnes Wart` | 1 | move an animal up one place for a classmate whom you've asked |
| `undo` | | take back the day's latest `feed` or `tempt` for a refund, but never an `ask` |
| `try` or `try Quill Wart` | | see the crystal ball's odds for your honest list at each length, or for any list |
| `submit Quill Wart` | | hand in a list, best first, and end the day |
| `look`, `rules`, `help`, `quit` | | see your notebook, the rules or the commands, or leave |

Once the lists are in, the apprentices propose and the animals trade up. You score 10, 7, 5, 3, 2 or
1 by how much you truly wish for your familiar, and 0 if you have none. The best score wins the Silver
Broom, and a tie goes to the happier familiar.

On seed 7, you wish most for Pudding, Quill and Wart, and leaving Wart off your list pays. In these
examples, you type what follows `$` or `>`, and `...` stands for lines that are left out.

    $ tmp/main --seed 7
    ...
    > ask Quill
    Quill takes the treat and confides: Edith, Briar, Agnes, Cora, You, Dulcie.
    ...
    > submit Pudding Quill
    ...
      5.  You         Quill the owl     2nd             7                  2
    ...
      Honesty would have brought you Wart (5 points).
    ...
    To play this again, use --seed 7.

The seed is told when the game ends, or when you leave by `quit`, Ctrl-D or Ctrl-C. With that seed,
the same typed lines play the same game again.

## Playing a term
`--days N` plays a term of 2 to 30 days. Each morning deals new wishes, empties the notebooks, and
adds five treats to those that everyone kept. Each evening's standings add up the points, and
`standings` shows them again for free. Whoever leads after the last day wins the Golden Cauldron, but
nobody does if you leave early.

    $ tmp/main --seed 7 --days 2
    ...
    > submit Pudding Quill
    ...
    Type next for day 2.
    > next
    ...
    You have 10 treats. What now?
    > submit Vesper Wart Soot Quill Mittens Pudding
    ...
    The Golden Cauldron goes to Briar.
    ...

The standings also show the treats that everyone kept. Each classmate asks her first wish. Briar and
Dulcie feed it as far as they can, and the others save until they can reach its second place. On the
last day, nobody saves.

## The crystal ball's limits
The ball makes 200 guesses at what you don't know. Animals lean toward those who want them least, so
it reads each one that you've asked as a hint of who your rivals are. In a term, it also allows for
the treats in the standings. Your classmates guess in the same way.

No single day's odds need be right. Neither 100.0% nor a dash is a promise, even if you've asked for
every ranking, and each table of odds says so. The guesses leave these things out:
- They have each classmate hand in her honest list, cut at random to three names or more. Real
  classmates reorder theirs, skip names, and cut them by their tempers and by what they've learned.
- On a single day, they allow only roughly for whom the classmates have fed.
- Your classmates guess that you've fed one of your two favorites once, however much you've saved.
- They weigh a hint by a fitted formula that rules nothing out, so some guesses have wishes that
  couldn't have gone with a ranking that you know.

These are the ball's average odds of going home alone, and how often that happened.
`PROGRAM=tmp/main test/odds.py` measures the single days with `--seeds 1 400 --days 1`, and the
five-day terms with `--seeds 1 200 --days 5`.

| Each day, you | And list | Single days: said | Happened | Terms: said | Happened |
|-|-|-|-|-|-|
| ask nobody | your third wish | 37% | 38% | 52% | 52% |
| ask your third wish | that animal | 38% | 38% | 50% | 52% |
| ask your first three wishes | the first two | 39% | 36% | 47% | 47% |
| ask your first five wishes | the first three | 15% | 14% | 21% | 23% |
| ask your third wish, and feed it twice | that animal | 12% | 10% | 20% | 21% |
| tempt a classmate four times with her fifth wish | that animal | 74% | 74% | 76% | 76% |

On 2,000 other single days, each row was within 3 points. Asking makes the odds sharper, but does
little for choosing among the rows of `try`. On those days, the best row earned 5.5 points, whether
five animals were asked or none.

## What is proved
`stet prove` shows that these hold on a single day, and on each day of a term.

**The matching** goes by your list, your classmates' lists and the animals' true rankings.
- It always ends. Nobody has two partners, or a partner whom they left off their list.
- By the lists, no apprentice and animal both prefer each other to their matches. No other matching
  that keeps these rules gives any animal a better owner.
- The registrar's record adds up to the final matches. Each apprentice proposes down her list, and an
  animal says yes just to a suitor whom it likes better than its last owner.

**Secrets** are kept from you and your classmates alike.
- A notebook has its owner's wishes and the rankings that she paid for, and no others. They stay up to
  date, so a classmate may see the effect of your treats. It also has her own feeding, what anyone in
  it wished for before being tempted, and earlier days' scores and spending.
- No answer to your commands depends on a ranking of that day that you haven't paid for.
- A classmate buys by her notebook and her treats alone. Her list depends only on who she is, her
  notebook and her own random numbers, so it never depends on yours.
- A day is dealt only after the one before it is scored, and from just the seed and the day's number.
  The seed's line is printed at most once, after all play has ended.

**Guesses** use every ranking in the guesser's notebook, though they may cut an apprentice's short. On
her 200 guesses, a classmate rates her list at least as high as her honest one, each way of moving one
animal in it, and each of those cut short.

**Treats** are never lost, gained or borrowed.
- Everyone has five for each day begun, less what she's spent.
- A purchase costs just its buyer, and just its price. Feeding or tempting swaps a name with the one
  above it, and nothing else in any ranking changes.
- A purchase is refused only if you can't afford it, ask for a ranking that you have, sway your own or
  one that you lack, or sway a name that's already first. A refusal changes nothing.
- `undo` takes back your latest `feed` or `tempt` that still stands. The day is then as if you'd never
  bought it, whatever you asked in between.
- No command takes back an `ask`, or touches a classmate's treats or purchases.

**Scores** go by true wishes, and a term's standings are the sums of its days' scores. Each apprentice
is placed once, by her points and then her familiars'. The Broom and the Cauldron go to just those
whom nobody beats, there's always a winner, and the Cauldron is given only after the last day.

## What is only tested
`stet test --scripts` runs the tests, and needs python3. No proof says that the game can't crash or
hang, and that a ranking has all six names is only checked as the game runs. Tests alone cover these:
- Your lines are read rightly, and the printed pages agree with each other and with the rules. That
  includes the order of equals, the crystal ball's sums and warning, and the examples above.
- Each morning shows only your own notebook, and then just prompts and answers until your list is in.
- Animals lean as the rules say. Day 1 of a term is the seed's single day, each later deal is new, and
  nearby seeds share no days.
- Nobody's random numbers foretell the deal, though they wouldn't resist code that set out to find
  the seed. A random seed is one of more than 10^15, and plays its game again.
- Classmates spend as the rules say, and use all their treats on a single day. They rate a list by its
  points and their dread of going home alone, and do shorten and reorder their lists.
- Guesses read a hint about as strongly as they should, and your feeding or tempting changes none of
  your guesses at anyone else's list.
- The ball is within 15 points in each row above, over 60 single days and 12 terms. slow/odds.sh holds
  it to 10 points over 200 days and 40 terms. The gate skips that, so run it before a change lands.
- Hindsight is right about honesty, and no list beats the one that it names.
- The prices and the exit codes are right. A refused `undo` names the latest `ask`, and `undo` does
  nothing between days.
- Ctrl-C prints just what `quit` does, and a whole day takes under a second of work.

NOTES.md has the rules that must always hold, and the finer ones that this page leaves out.
