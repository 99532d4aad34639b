# Notes

## Open questions about the spec
None.

## Rules that must always hold
1. No apprentice or animal gets two partners.
2. By the submitted lists, no apprentice and animal both prefer each other to their final matches.
3. Nobody gets a partner whom they left off their list.
4. Classmates choose their lists without seeing mine, and from nothing but what they know.
5. The registrar prints every proposal and jilting, and they add up to the final matches.
6. Everyone is scored by their true wishes, whatever they handed in.
7. Nobody spends treats that they don't have, and a refused purchase costs nothing.
8. A purchase changes no ranking but the one that it sways, and nobody's treats but the buyer's.
9. The animals trade up as far as any stable matching allows. Each new owner is better than the last,
   and no better one is refused.
10. Classmates test shortened and reordered lists, and hand in one that they rate highest.
11. Until my list is in, nothing that I'm told is the seed, or depends on a ranking that I haven't
    paid for.
12. Every guess agrees with all that's in the guesser's notebook: whoever's ranking she knows has that
    ranking in it. What a ranking only hints at makes a guess likelier, and rules none out.
13. Everyone has five treats for each day begun, less what she's spent, and never fewer than none.
14. Everyone's standings are the sums of her days' scores.
15. Until a term ends, nothing that I'm told is the seed, or depends on a later day's deal.
16. Each day of a term keeps rules 1 to 12, 17 and 18.
17. Once a purchase is taken back, the rankings, the crystal ball, the ceremony and the standings are
    just as if I'd never made it, whatever I asked in between.
18. `undo` returns just what I paid, never makes a ranking free to see, and never touches a classmate's
    treats or purchases.
19. Once the seed is printed, no more of the game is played.

## Other rules
The owner has settled these three readings of the spec.
- **The animals trade up as far as any stable matching allows.** After the first proposals, an animal
  also leaves its owner whenever the proposals that follow would bring it a better one. That ends in
  the stable matching that the animals like best, where a shortened or reordered list can pay.
  Without it, no apprentice could gain by lying (Dubins and Freedman, 1981).
- **Treats reach both sides' rankings.** They learn or sway an animal's ranking or a classmate's. A
  swayed ranking is its holder's true wish from then on, and is the one scored.
- **Animals are scored, but don't compete.** Only an apprentice can win the prize.

The rest are the program's own.
- A game is one day, unless `--days` asks for a term of 2 to 30.
- A 1st to 6th true wish scores 10, 7, 5, 3, 2 or 1, and no partner scores 0.
- A tie goes to the apprentice whose familiar scored more. If that's equal too, the place is shared.
- Apprentices begin proposing in seat order, the player first, and animals trade up in seat order.
- An animal that couldn't do better by leaving stays put, and nothing is printed for it.
- Animals hand in their true rankings, which lean toward the apprentices who want them least: cats'
  most, then owls', then toads'. That goes by the wishes that were dealt, so tempting a classmate
  changes no animal's ranking, and nobody's guess at one.
- Classmates get five treats too, and spend them before the player does. They only ask and feed
  animals.
- A ranking that has been asked for stays up to date in the buyer's notebook, so a classmate may see
  the effect of the player's treats.
- Asking twice, tempting yourself and swaying someone who is already first are refused.
- `undo` takes back the day's latest `feed` or `tempt` that still stands, and I may buy it again. It
  looks past asks, free commands, mistakes and refusals. It's read like `look`. Classmates don't undo.
- Every ask stays paid for, in my notebook, and under THE TREATS in its order. When `undo` takes nothing
  back, it changes nothing and says why in one line, which names the latest ask if there is one.
- A classmate tests her honest list, each way of moving one animal in it, and each of those cut
  short, on 200 imagined days. Agnes most dreads going home alone, and Briar least.
- Guesses take the hint that a known animal's ranking gives about who wants it, in the crystal ball
  and when classmates test their lists. The hint comes from the guesser's own notebook, and in a term
  the standings. She allows for her own feeding, and isn't told of anyone else's.
- The crystal ball's odds are the exact shares of its 200 guesses. A dash means none of them. The
  same notebook on the same seed gives the same odds. Every table of odds ends with a line that says
  that neither 100.0% nor a dash is a promise.
- Over many days, the ball's odds of going home alone average within 10 points of what happens, for
  each way of spending treats in README.md's tables, on single days and over five-day terms. No single
  day's need be right.
- `try` and `submit` each answer within a second, whatever the notebook holds.
- A list names at least one animal, and none twice. A line that can't be understood costs nothing.
- `quit`, or the end of the input, ends the game with no matching and exit code 0. A bad option or
  unreadable input exits with 2, and prints no seed.
- At any prompt, Ctrl-C prints just what `quit` prints there, and the game ends within a second, by
  SIGINT. An answer that's being worked out is finished first, and lines that were typed ahead aren't
  played. If that answer ends the game, the seed is printed once, and the shell still sees SIGINT.
- A game that's still running two seconds after Ctrl-C, as when nobody reads its output, is killed
  without its seed. So is one that gets a second Ctrl-C, a fifth of a second or more after the first.
- A random day's seed is any number from 0 to 2^63 - 2, which is too many to search for a notebook.

These are for a term. A single day has no `standings` or `next`.
- Each morning deals every ranking anew, and empties the notebooks. Day 1 is the seed's single day.
  A later deal depends only on the seed and the day's number, and nearby seeds share no days.
- Each classmate asks her first wish. Briar and Dulcie feed it until they're first or can't pay. The
  others feed it until they're second, if they can pay for the whole climb. On the last day each
  feeds as Briar does, and then asks her other wishes, best first.
- A classmate has one turn to spend, so she doesn't feed again if someone passes her.
- Guesses allow for that spending, going by the treats in the standings. Nobody knows how the player
  spends, so classmates guess at that as they do on a single day.
- The standings are the last evening's, and never show today's spending. Most points leads, and
  familiars' points break a tie. Equals share a place, in seat order.
- The Golden Cauldron goes to all in first place after the last day, and to nobody if I leave early.
- Between days, any line but `next` or `quit` only repeats the prompt, even `standings` or `undo`.
  Those two are read like other commands, so capitals and any words after them don't matter.
