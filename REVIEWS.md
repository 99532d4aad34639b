# Reviews

## 2027-01-07, at 63db1f1
**No bug found.** All of this was tried on the built program:
- 400 random games of 1 to 30 days, with 1,430 days and 3,029 refunds in all. Each purchase, undo and
  treat agreed with a separate model, and each ceremony kept the spec's rules. Played again without
  what was taken back, each printed the same notebook, crystal ball, ceremony and standings.
- `undo` with nothing bought, after refusals and mistakes, between days and on a new morning.
- Odd lines (CR LF, commas, control characters, a name twice), odd options, and the game piped into
  itself.
- 80 last days on which all five classmates want the same animal, with `try` after each `ask`. That's
  the hard case for the guesses, and the slowest answer took under a quarter of a second.
- README.md's example and both its tables, which came out as printed. Eight other ways to play, on
  single days, in terms and with saved treats, had odds of going home alone within 5 points.

**For the owner to decide.** README.md or NOTES.md names each of these gaps, but they can cost a player.
1. **A slip in an `ask` can't be undone, and it locks in all that was bought before it.** With
   `--seed 7`, type `ask p`, `feed p`, `ask q`, `undo`, `undo`. Both undos are refused, so the feeding's
   2 treats are gone too. In a term, that can be days of savings, which is what the ticket set out to
   protect. Undoing the feeding would give no secret away. Neither `help` nor `rules` warns of this.
   Should `undo` look past an `ask`?
2. **The crystal ball can show 100% for an animal that you then lose,** even when you've paid for all
   eleven rankings, since it never guesses that a classmate reorders her list. With `--seed 86 --days 3`,
   type `submit m` and `next` twice, ask everyone, and `try p`. It gives Pudding 100.0%, but `submit p`
   goes home alone, because Dulcie moves Pudding up. It's rare: 1 of 549 such promises, on 600 days.
   Should the game say that 100% isn't a promise?
