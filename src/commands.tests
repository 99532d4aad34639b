// Reads the line as on a single day.
fn parsed(line: Str) -> Command? { parse(line, Term.new(1)) }

test "a list may have commas, capitals and initials" {
  expect parsed("submit Soot Quill Wart") == :submit([1, 2, 5])
  expect parsed("  SUBMIT s,qu , w\t") == :submit([1, 2, 5])
  expect parsed("try w s") == :try_list([5, 1]) and parsed("try") == :try_shortenings
  expect parsed(" ") is none
}

test "no two of the cast share an initial" {
  initials = animal_names.map(name => name[0]) + apprentice_names.map(name => name[0])
  expect Set.of(initials).size == 12
}

test "a bad list is refused" {
  expect parsed("submit") fails Mistake.usage(_)
  expect parsed("submit soot s") fails Mistake.named_twice(1)
  expect parsed("submit sooty") fails Mistake.unknown_animal("sooty")
  expect parsed("submit agnes") fails Mistake.unknown_animal("agnes")
}

test "each purchase takes the right kind and number of names" {
  expect parsed("ask soot") == :buy(:ask(:animal(1)))
  expect parsed("ask Cora") == :buy(:ask(:apprentice(3)))
  expect parsed("feed w") == :buy(:feed(5))
  expect parsed("tempt e q") == :buy(:tempt(5, 2))
  expect parsed(each("ask", "ask s q", "feed", "tempt a")) fails Mistake.usage(_)
  expect parsed("ask zed") fails Mistake.unknown_name("zed")
  expect parsed("feed cora") fails Mistake.unknown_animal("cora")
  expect parsed("tempt soot cora") fails Mistake.unknown_apprentice("soot")
}

test "no line can panic the parser, or get a control character echoed" (line: Text) {
  _ = parsed(
    each("", "submit ", "try ", "ask ", "feed ", "tempt ", "tempt a ") + line
  ) catch mistake {
    expect not mistake.message().bytes.any(byte => byte < 32)
    return
  }
}

test "undo is read on a single day and in a term, whatever follows it" {
  expect parse(each("undo", " UNDO that", "Undo, Quill"), Term.new(each(1, 2))) == :undo
}

test "only a term has standings and next" {
  expect parse("standings", Term.new(2)) == :standings and parse("Next", Term.new(30)) == :next
  expect parse(each("standings", "next"), Term.new(1)) fails Mistake.unknown_command(_)
}
