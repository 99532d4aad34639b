// What the crystal ball shows the player.
import server/scenarios
import /src/main { transcript, with_game }
import ./expected { opening, seed_7_wishes }

test "each table of odds ends by saying that it's no promise" with scenarios {
  with_game(() => {
    printed = transcript("--seed 7", "try\ntry Quill Wart\ntry Quill Quill\nquit\n")
    expect printed == """
      {opening(seed_7_wishes)}

      You have 5 treats. What now?
      THE CRYSTAL BALL (200 guesses at what you don't know)
        List         Pudding  Quill   Wart   Soot  Vesper  Mittens  nobody  Points
        P Q W S V M    12.0%  18.5%  31.5%  24.0%   11.0%     3.0%       -     5.0
        P Q W S V      12.0%  19.0%  31.5%  25.5%   11.5%        -    0.5%     5.1
        P Q W S        12.5%  20.5%  34.0%  31.5%       -        -    1.5%     5.3
        P Q W          18.5%  25.5%  42.0%      -       -        -   14.0%     5.7
        P Q            24.5%  36.0%      -      -       -        -   39.5%     5.0
        P              31.0%      -      -      -       -        -   69.0%     3.1
        Classmates can surprise you, so neither 100.0% nor a dash is a promise.

      You have 5 treats. What now?
      THE CRYSTAL BALL (200 guesses at what you don't know)
        List  Pudding  Quill   Wart  Soot  Vesper  Mittens  nobody  Points
        Q W         -  30.0%  47.5%     -       -        -   22.5%     4.5
        Classmates can surprise you, so neither 100.0% nor a dash is a promise.

      You have 5 treats. What now?
      Quill can be on your list only once.

      You have 5 treats. What now?
      You slip away without handing in a list.

      To play this again, use --seed 7.

      """
  })
}

test "the crystal ball is free, and changes nothing" with scenarios {
  with_game(() => {
    printed = transcript("--seed 7", "try\ntry q p\nsubmit q\n")
    expect printed.contains("\n  P Q W S V M  ") and printed.contains("\n  Q P  ")
    expect printed.count("You have 5 treats.") == 3
    expect printed.cut_text("THE TREATS").1
      == transcript("--seed 7", "submit q\n").cut_text("THE TREATS").1
  })
}

test "the same notebook gives the same odds, however it was filled" with scenarios {
  with_game(() => {
    first = transcript("--seed 7", "ask p\nfeed p\nask w\nask a\ntry\n")
    second = transcript("--seed 7", "ask a\ntry q\nask w\nfeed p\nask p\ntry\nfeed p\nlook\ntry\n")
    expect first.split_text("THE CRYSTAL BALL").last()
      == second.split_text("THE CRYSTAL BALL").last()
  })
}

test "the crystal ball doesn't promise an animal that one of its own guesses loses" with scenarios {
  with_game(() => {
    (seed, odds) = each((918, "- - - 98.5% - - 1.5% 3.0"), (9061, "- - - - - 99.5% 0.5% 1.0"))
    printed = transcript("--seed {seed}", "ask v\nask e\ntry v\nsubmit v\n")
    row = printed.lines().first_where(line => line.starts_with("  V  ")) else panic("no odds")
    expect row.words().list().join(" ") == "V {odds}"
    expect printed.contains("You had nobody left to ask.")
  })
}

test "the ball warns of a 100% that a classmate's reordered list then spoils" with scenarios {
  with_game(() => {
    asks = "msvqwpabcde".char_list().map(initial => "ask {initial}\n").join("")
    input = "submit m\nnext\nsubmit m\nnext\n{asks}try p\nsubmit p\n"
    printed = transcript("--seed 86 --days 3", input)
    expect printed.contains("""
      THE CRYSTAL BALL (200 guesses at what you don't know)
        List  Pudding  Mittens  Quill  Soot  Vesper  Wart  nobody  Points
        P      100.0%        -      -     -       -     -       -    10.0
        Classmates can surprise you, so neither 100.0% nor a dash is a promise.

      You have 4 treats. What now?
      """)

    last_day = printed.cut_text("DAY 3 OF 3").1 else panic("no third day")
    expect last_day.contains(
      "Dulcie   Vesper, Soot, Quill, Pudding, Mittens (shortened and reordered)"
    )
    expect last_day.contains("Pudding, who croaked yes and jilted you.\n    You had nobody left")
  })
}
