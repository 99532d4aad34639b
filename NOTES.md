# Notes

## Open questions about the spec
None.

## Rules that must always hold
These hold on a single day, and on each day of a term.
1. No apprentice or animal gets two partners, or a partner whom they left off their list.
2. By the submitted lists, no apprentice and animal both prefer each other to their final matches.
3. The animals trade up as far as any stable matching allows. Each new owner is better than the last,
   and no better one is refused. The owner settled this reading of the spec. Without it, no apprentice
   could gain by lying (Dubins and Freedman, 1981).
4. The registrar prints every proposal and jilting, and they add up to the final matches.
5. Everyone is scored by their true wishes, whatever they handed in, and the standings are the sums of
   the days' scores.
6. Classmates test shortened and reordered lists against nothing but what they know, and hand in one
   that they rate highest. They never see mine.
7. Every guess agrees with all that's in the guesser's notebook: whoever's ranking she knows has that
   ranking in it. What a ranking only hints at makes a guess likelier, and rules none out.
8. Everyone has five treats for each day begun, less what she's spent, and never fewer than none. A
   refused purchase costs nothing.
9. A purchase changes no ranking but the one that it sways, and nobody's treats but the buyer's.
10. Once `undo` takes a purchase back, my treats, the rankings, the crystal ball, the ceremony and the
    standings are just as if I'd never made it, whatever I asked in between. It never makes a ranking
    free to see, and never touches a classmate's treats or purchases.
11. Until my list is in, nothing that I'm told depends on a ranking that I haven't paid for. Until the
    game ends, nothing that I'm told is the seed, or depends on a later day's deal. Once the seed is
    printed, no more is played.

## Other rules
Neither SPEC.md nor README.md gives these. The two in bold are readings that the owner has settled.

### The deal
- Animals' rankings lean toward the apprentices who want them least: cats' most, then owls', then
  toads'. That goes by the wishes that were dealt, so tempting a classmate changes no animal's ranking,
  and nobody's guess at one.
- A random game's seed is any number from 0 to 2^63 - 2, which is too many to search for a notebook.

### Treats
- **Treats reach both sides' rankings.** A swayed ranking, be it an animal's or a classmate's, is its
  holder's true wish from then on, and is the one scored.
- Classmates only ask and feed animals, and never undo. Each has one turn to spend, before mine, so she
  doesn't feed again if someone passes her.
- On a term's last day, each classmate feeds as Briar does, and then asks her other wishes, best first.
- `undo` looks past free commands, mistakes and refusals, and I may buy the same thing again. When it
  takes nothing back, it says why in one line, which names the latest ask if there is one.
- THE TREATS lists every purchase that still stands, in its order.

### Guesses
- Agnes most dreads going home alone, and Briar least.
- A guesser allows for her own feeding, and isn't told of anyone else's.
- The crystal ball's odds are the exact shares of its 200 guesses, and a dash means none of them. The
  same notebook on the same seed gives the same odds.
- Over many days, the ball's odds of going home alone average within 10 points of what happens, for
  each way of spending treats in README.md's table, on single days and over five-day terms.

### The ceremony and the standings
- **Animals are scored, but don't compete.** Only an apprentice can win a prize.
- Apprentices begin proposing in seat order, the player first. Then the animals trade up in seat order:
  one leaves its owner whenever the proposals that follow would bring it a better one. One that
  couldn't do better stays put, and nothing is printed for it.
- Apprentices who are equal in their own points and their familiars' share a place, in seat order.
- The standings are the last evening's, and never show today's spending.

### Typing and leaving
- A list names at least one animal, and none twice. A line that can't be understood costs nothing.
- Capitals and commas don't matter, and nor do words after a command that takes none.
- A single day has no `standings` or `next`. Between days, any line but `next` or `quit` only repeats
  the prompt, even `standings` or `undo`.
- `try` and `submit` each answer within a second, whatever the notebook holds.
- `quit`, or the end of the input, ends the game with no matching and exit code 0. A bad option or
  unreadable input exits with 2, and prints no seed.
- At any prompt, Ctrl-C prints just what `quit` prints there, and the game ends within a second, by
  SIGINT. An answer that's being worked out is finished first, and lines that were typed ahead aren't
  played. If that answer ends the game, the seed is printed once, and the shell still sees SIGINT.
- A game that's still running two seconds after Ctrl-C, as when nobody reads its output, is killed
  without its seed. So is one that gets a second Ctrl-C, a fifth of a second or more after the first.
