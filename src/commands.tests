test "a list may have commas, capitals and initials" {
  expect parse("submit Soot Quill Wart") == :submit([1, 2, 5])
  expect parse("  SUBMIT s,qu , w\t") == :submit([1, 2, 5])
  expect parse("try w s") == :try_list([5, 1]) and parse("try") == :try_shortenings
  expect parse(" ") is none
}

test "no two of the cast share an initial" {
  initials = animal_names.map(name => name[0]) + apprentice_names.map(name => name[0])
  expect Set.of(initials).size == 12
}

test "a bad list is refused" {
  expect parse("submit") fails Mistake.usage(_)
  expect parse("submit soot s") fails Mistake.named_twice(1)
  expect parse("submit sooty") fails Mistake.unknown_animal("sooty")
  expect parse("submit agnes") fails Mistake.unknown_animal("agnes")
}

test "each purchase takes the right kind and number of names" {
  expect parse("ask soot") == :buy(:ask(:animal(1)))
  expect parse("ask Cora") == :buy(:ask(:apprentice(3)))
  expect parse("feed w") == :buy(:feed(5))
  expect parse("tempt e q") == :buy(:tempt(5, 2))
  expect parse(each("ask", "ask s q", "feed", "tempt a")) fails Mistake.usage(_)
  expect parse("ask zed") fails Mistake.unknown_name("zed")
  expect parse("feed cora") fails Mistake.unknown_animal("cora")
  expect parse("tempt soot cora") fails Mistake.unknown_apprentice("soot")
}

test "no line can panic the parser, or get a control character echoed" (line: Text) {
  _ = parse(
    each("", "submit ", "try ", "ask ", "feed ", "tempt ", "tempt a ") + line
  ) catch mistake {
    expect not mistake.message().bytes.any(byte => byte < 32)
    return
  }
}

test "undo is read on a single day and in a term, whatever follows it" {
  expect parse(each("undo", " UNDO that", "Undo, Quill"), Term.new(each(1, 2))) == :undo
}

test "only a term has standings and next" {
  expect parse("standings", Term.new(2)) == :standings and parse("Next", Term.new(30)) == :next
  expect parse(each("standings", "next"), Term.new(1)) fails Mistake.unknown_command(_)
}
