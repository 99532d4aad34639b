// A single day, from its mistakes and purchases to its ceremony.
import server/scenarios
import /src/main { transcript, with_game }

test "a mistake is explained, and the day goes on" with scenarios {
  with_game(() => {
    printed = transcript("--seed 7", "dance\n\nsubmit soot soot\nsubmit soot")
    expect printed.contains("There's no command \"dance\".")
    expect printed.contains("Soot can be on your list only once.")
    expect printed.contains("THE SCORES")
  })
}

test "treats reveal and sway rankings, and the animal hands in its new one" with scenarios {
  with_game(() => {
    printed =
      transcript("--seed 7", "feed p\nask p\nfeed p\nask a\nfeed p\ntempt a s\nlook\nsubmit p\n")
    for line in [
      "You can't sway a stranger. First ask Pudding.\n\nYou have 5 treats.",
      "Pudding takes the treat and confides: Edith, Briar, Agnes, Cora, Dulcie, You.",
      "Pudding warms to you: Edith, Briar, Agnes, Cora, You, Dulcie.\n\nYou have 2 treats.",
      "Agnes warms to Soot: Soot, Mittens, Vesper, Quill, Wart, Pudding.",
      "You don't have enough treats for that.\n\nYou have 1 treat.",
      "  Pudding the toad  Edith, Briar, Agnes, Cora, You, Dulcie\n  Wart the toad     ?\n",
      "  You     asked Pudding, fed Pudding, asked Agnes, tempted Agnes with Soot\n  Agnes   asked",
      "  Pudding  Edith, Briar, Agnes, Cora, You, Dulcie\n",
    ] {
      expect printed.contains(line)
    }
  })
}

test "a list is handed in, matched and scored" with scenarios {
  with_game(() => {
    printed = transcript("--seed 7", "submit wart soot\n")
    expect printed.contains("THE LISTS\n  You      Wart, Soot (shortened)\n")
    expect printed.contains("THE PROPOSALS\n  You proposed to Wart, who croaked yes.\n")
    expect printed.contains("The Silver Broom goes to")
  })
}
