// What undo takes back, and what it says. after_undo.tests has the ceremonies that follow.
import server/scenarios
import /src/main { transcript, with_game }
import ./expected { help_page, new_notebook, opening, seed_7_wishes, term_rules }

test "undo takes back a feeding, and returns its treats" with scenarios {
  with_game(() => {
    printed = transcript("--seed 7", "ask Quill\nfeed Quill\nundo\nlook\nquit\n")
    expect printed == """
      {opening(seed_7_wishes)}

      You have 5 treats. What now?
      Quill takes the treat and confides: Edith, Briar, Agnes, Cora, You, Dulcie.

      You have 4 treats. What now?
      Quill warms to you: Edith, Briar, Agnes, You, Cora, Dulcie.

      You have 2 treats. What now?
      You take back 2 treats from Quill: Edith, Briar, Agnes, Cora, You, Dulcie.

      You have 4 treats. What now?
      YOUR NOTEBOOK (true wishes, best first)
        You               Pudding, Quill, Wart, Soot, Vesper, Mittens
        Agnes             ?
        Briar             ?
        Cora              ?
        Dulcie            ?
        Edith             ?
        Mittens the cat   ?
        Soot the cat      ?
        Quill the owl     Edith, Briar, Agnes, Cora, You, Dulcie
        Vesper the owl    ?
        Pudding the toad  ?
        Wart the toad     ?

      You have 4 treats. What now?
      You slip away without handing in a list.

      To play this again, use --seed 7.

      """
  })
}

test "undo goes back one tempting at a time" with scenarios {
  with_game(() => {
    printed = transcript(
      "--seed 7",
      "ask Agnes\ntempt Agnes Wart\ntempt Agnes Wart\ntempt Agnes Pudding\nundo\nlook\n"
        + "undo\ntempt Agnes Soot\nundo\nundo\nquit\n",
    )
    expect printed == """
      {opening(seed_7_wishes)}

      You have 5 treats. What now?
      Agnes takes the treat and confides: Mittens, Soot, Vesper, Quill, Wart, Pudding.

      You have 4 treats. What now?
      Agnes warms to Wart: Mittens, Soot, Vesper, Wart, Quill, Pudding.

      You have 3 treats. What now?
      Agnes warms to Wart: Mittens, Soot, Wart, Vesper, Quill, Pudding.

      You have 2 treats. What now?
      Agnes warms to Pudding: Mittens, Soot, Wart, Vesper, Pudding, Quill.

      You have 1 treat. What now?
      You take back 1 treat from Agnes: Mittens, Soot, Wart, Vesper, Quill, Pudding.

      You have 2 treats. What now?
      YOUR NOTEBOOK (true wishes, best first)
        You               Pudding, Quill, Wart, Soot, Vesper, Mittens
        Agnes             Mittens, Soot, Wart, Vesper, Quill, Pudding
        Briar             ?
        Cora              ?
        Dulcie            ?
        Edith             ?
        Mittens the cat   ?
        Soot the cat      ?
        Quill the owl     ?
        Vesper the owl    ?
        Pudding the toad  ?
        Wart the toad     ?

      You have 2 treats. What now?
      You take back 1 treat from Agnes: Mittens, Soot, Vesper, Wart, Quill, Pudding.

      You have 3 treats. What now?
      Agnes warms to Soot: Soot, Mittens, Vesper, Wart, Quill, Pudding.

      You have 2 treats. What now?
      You take back 1 treat from Agnes: Mittens, Soot, Vesper, Wart, Quill, Pudding.

      You have 3 treats. What now?
      You take back 1 treat from Agnes: Mittens, Soot, Vesper, Quill, Wart, Pudding.

      You have 4 treats. What now?
      You slip away without handing in a list.

      To play this again, use --seed 7.

      """
  })
}

test "undo looks past mistakes and refusals, and the same thing can be bought again"
    with scenarios {
  with_game(() => {
    printed = transcript(
      "--seed 7",
      "ask Pudding\nfeed Pudding\nfeed Pudding\nfeed Pudding\nfede Pudding\n"
        + "UNDO that\nfeed Pudding\nundo\nundo\nquit\n",
    )
    expect printed == """
      {opening(seed_7_wishes)}

      You have 5 treats. What now?
      Pudding takes the treat and confides: Edith, Briar, Agnes, Cora, Dulcie, You.

      You have 4 treats. What now?
      Pudding warms to you: Edith, Briar, Agnes, Cora, You, Dulcie.

      You have 2 treats. What now?
      Pudding warms to you: Edith, Briar, Agnes, You, Cora, Dulcie.

      You have 0 treats. What now?
      You don't have enough treats for that.

      You have 0 treats. What now?
      There's no command "fede". Type help to see them.

      You have 0 treats. What now?
      You take back 2 treats from Pudding: Edith, Briar, Agnes, Cora, You, Dulcie.

      You have 2 treats. What now?
      Pudding warms to you: Edith, Briar, Agnes, You, Cora, Dulcie.

      You have 0 treats. What now?
      You take back 2 treats from Pudding: Edith, Briar, Agnes, Cora, You, Dulcie.

      You have 2 treats. What now?
      You take back 2 treats from Pudding: Edith, Briar, Agnes, Cora, Dulcie, You.

      You have 4 treats. What now?
      You slip away without handing in a list.

      To play this again, use --seed 7.

      """
  })
}

test "undo looks past an ask, which stays in the notebook" with scenarios {
  with_game(() => {
    printed = transcript("--seed 7", "ask p\nfeed p\nask q\nundo\nundo\nlook\nquit\n")
    expect printed == """
      {opening(seed_7_wishes)}

      You have 5 treats. What now?
      Pudding takes the treat and confides: Edith, Briar, Agnes, Cora, Dulcie, You.

      You have 4 treats. What now?
      Pudding warms to you: Edith, Briar, Agnes, Cora, You, Dulcie.

      You have 2 treats. What now?
      Quill takes the treat and confides: Edith, Briar, Agnes, Cora, You, Dulcie.

      You have 1 treat. What now?
      You take back 2 treats from Pudding: Edith, Briar, Agnes, Cora, Dulcie, You.

      You have 3 treats. What now?
      You can't take back asking Quill, since you've seen the ranking.

      You have 3 treats. What now?
      YOUR NOTEBOOK (true wishes, best first)
        You               Pudding, Quill, Wart, Soot, Vesper, Mittens
        Agnes             ?
        Briar             ?
        Cora              ?
        Dulcie            ?
        Edith             ?
        Mittens the cat   ?
        Soot the cat      ?
        Quill the owl     Edith, Briar, Agnes, Cora, You, Dulcie
        Vesper the owl    ?
        Pudding the toad  Edith, Briar, Agnes, Cora, Dulcie, You
        Wart the toad     ?

      You have 3 treats. What now?
      You slip away without handing in a list.

      To play this again, use --seed 7.

      """
  })
}

test "in a term, undo goes back past several asks, and the rules say so" with scenarios {
  with_game(() => {
    printed = transcript(
      "--seed 7 --days 3",
      "submit Pudding Quill\nnext\nask Agnes\ntempt Agnes Wart\nask Quill\nfeed Quill\n"
        + "ask Soot\nask Briar\nundo\nundo\nundo\nfeed Soot\nlook\nrules\nquit\n",
    )
    expect printed.ends_with("""
      DAY 2 OF 3

      {new_notebook("Vesper, Wart, Soot, Quill, Mittens, Pudding")}

      You have 10 treats. What now?
      Agnes takes the treat and confides: Soot, Pudding, Vesper, Quill, Mittens, Wart.

      You have 9 treats. What now?
      Agnes warms to Wart: Soot, Pudding, Vesper, Quill, Wart, Mittens.

      You have 8 treats. What now?
      Quill takes the treat and confides: Dulcie, Edith, Agnes, Briar, You, Cora.

      You have 7 treats. What now?
      Quill warms to you: Dulcie, Edith, Agnes, You, Briar, Cora.

      You have 5 treats. What now?
      Soot takes the treat and confides: Dulcie, Agnes, Briar, Edith, You, Cora.

      You have 4 treats. What now?
      Briar takes the treat and confides: Wart, Quill, Mittens, Vesper, Soot, Pudding.

      You have 3 treats. What now?
      You take back 2 treats from Quill: Dulcie, Edith, Agnes, Briar, You, Cora.

      You have 5 treats. What now?
      You take back 1 treat from Agnes: Soot, Pudding, Vesper, Quill, Mittens, Wart.

      You have 6 treats. What now?
      You can't take back asking Briar, since you've seen the ranking.

      You have 6 treats. What now?
      Soot warms to you: Dulcie, Agnes, Briar, You, Edith, Cora.

      You have 4 treats. What now?
      YOUR NOTEBOOK (true wishes, best first)
        You               Vesper, Wart, Soot, Quill, Mittens, Pudding
        Agnes             Soot, Pudding, Vesper, Quill, Mittens, Wart
        Briar             Wart, Quill, Mittens, Vesper, Soot, Pudding
        Cora              ?
        Dulcie            ?
        Edith             ?
        Mittens the cat   ?
        Soot the cat      Dulcie, Agnes, Briar, You, Edith, Cora
        Quill the owl     Dulcie, Edith, Agnes, Briar, You, Cora
        Vesper the owl    ?
        Pudding the toad  ?
        Wart the toad     ?

      You have 4 treats. What now?
      {term_rules}

      You have 4 treats. What now?
      You slip away before the term is over.

      To play this again, use --seed 7 --days 3.

      """)
  })
}

test "undo says so when nothing has been bought" with scenarios {
  with_game(() => {
    printed = transcript("--seed 918", "undo\nfeed Soot\nundo\nhelp\nquit\n")
    expect printed == """
      {opening("Pudding, Soot, Mittens, Vesper, Quill, Wart")}

      You have 5 treats. What now?
      There's nothing to take back.

      You have 5 treats. What now?
      You can't sway a stranger. First ask Soot.

      You have 5 treats. What now?
      There's nothing to take back.

      You have 5 treats. What now?
      {help_page}

      You have 5 treats. What now?
      You slip away without handing in a list.

      To play this again, use --seed 918.

      """
  })
}

// Otherwise five treats would show every ranking, and none would be paid for.
test "an ask can't be taken back, and the refusal names the latest" with scenarios {
  with_game(() => {
    (before, name) = each(
      ("ask q\n", "Quill"),
      ("ask q\nfeed q\nundo\n", "Quill"),
      ("ask q\nfeed q\nask a\nundo\n", "Agnes"),
    )
    refusal = "You can't take back asking {name}, since you've seen the ranking."
    printed = transcript("--seed 7", "{before}undo\nundo\nlook\nsubmit q\n")

    // A blank line only repeats the prompt.
    expect printed.count(refusal) == 2
    expect printed.replace("{refusal}\n\n", "")
      == transcript("--seed 7", "{before}\n\nlook\nsubmit q\n")
  })
}
