# Reviews

## 2027-01-07, at 63db1f1
**No bug found.** All of this was tried on the built program:
- 400 random games of 1 to 30 days, with 1,430 days and 3,029 refunds in all. Each purchase, undo and
  treat agreed with a separate model, and each ceremony kept the spec's rules. Played again without
  what was taken back, each printed the same notebook, crystal ball, ceremony and standings.
- `undo` with nothing bought, after refusals and mistakes, between days and on a new morning.
- Odd lines (CR LF, commas, control characters, a name twice), odd options, and the game piped into
  itself.
- 80 last days on which all five classmates want the same animal, with `try` after each `ask`. That's
  the hard case for the guesses, and the slowest answer took under a quarter of a second.
- README.md's example and both its tables, which came out as printed. Eight other ways to play, on
  single days, in terms and with saved treats, had odds of going home alone within 5 points.

**For the owner to decide.** README.md or NOTES.md names each of these gaps, but they can cost a player.
1. **A slip in an `ask` can't be undone, and it locks in all that was bought before it.** With
   `--seed 7`, type `ask p`, `feed p`, `ask q`, `undo`, `undo`. Both undos are refused, so the feeding's
   2 treats are gone too. In a term, that can be days of savings, which is what the ticket set out to
   protect. Undoing the feeding would give no secret away. Neither `help` nor `rules` warns of this.
   Should `undo` look past an `ask`?
2. **The crystal ball can show 100% for an animal that you then lose,** even when you've paid for all
   eleven rankings, since it never guesses that a classmate reorders her list. With `--seed 86 --days 3`,
   type `submit m` and `next` twice, ask everyone, and `try p`. It gives Pudding 100.0%, but `submit p`
   goes home alone, because Dulcie moves Pudding up. It's rare: 1 of 549 such promises, on 600 days.
   Should the game say that 100% isn't a promise?

## 2027-01-07, at 8ed0634
**No bug found.** This review looked where the one above didn't, again on the built program:
- 2,400 single days, 160 terms of 12 days and 150 of 30. On all 8,820 days, each classmate's purchases
  and savings agreed with a separate model. The proposals, scores and Broom passed the checks of
  test/transcripts.py, and so did the hindsight, against all 1,956 lists.
- The crystal ball's Points column and its odds of going home alone, over 30-day terms, with only
  classmates asked, and with savings spent on tempting all five. For each way to play, the averages
  were within half a point of score, and 5 percentage points. Every row added up.
- The same notebook reached two ways, on 60 seeds: asking in the other order, and tempting a classmate
  there and back. The odds and the results were the same, and each row of `try` matched that list's own.
- Seeds. None of those 8,820 deals came twice, nor did any on ten seeds that are extreme, or differ by
  their sign or one high bit. Ten random terms played again exactly from the seeds that they printed.
- Saving up, which classmates don't foresee. It won 45 of 200 five-day terms, where feeding every day
  won 23. So it pays, but it's no sure win.
- A real terminal with Ctrl-C and Ctrl-D, closed input, a full output device, a last line with no line
  break, a 200 MB line, a byte-order mark, a direction mark, and names pasted from the game's own pages.

**For the owner to decide.** The two questions above are still open.
1. **More on the second: the ball's 100% fails more often once you've paid for it by tempting.** After
   tempting the classmates away from your first wish, 5 of 230 such promises failed. With
   `--seed 20028 --days 12`, type `submit m` and `next` three times, and ask all five classmates. Tempt
   Dulcie with `v`, `p`, `w` and `m`, Edith with `v`, `w` and `s`, and Agnes with `w`. `try q` gives
   Quill 100.0%, but `submit q` goes home alone, 13 treats poorer. Dulcie leaves out the two names
   above Quill, and README.md says that the guesses only cut a list short.
2. **Ctrl-C loses a random game's seed,** so that game can't be played again. With `--days 5` at a
   terminal, type `submit m` and `next`, and press Ctrl-C. Nothing is printed, where `quit` and Ctrl-D
   give the seed. README.md promises it once you've "left". Should Ctrl-C count as leaving?
