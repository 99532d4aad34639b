import ./cast { apprentice_names }

test "a list may have commas, capitals and initials" {
  expect parse("submit Soot Quill Wart") == :submit([1, 2, 5])
  expect parse("  SUBMIT s,qu , w\t") == :submit([1, 2, 5])
  expect parse(" ") is none
}

test "no two of the cast share an initial" {
  initials = animal_names.map(name => name[0]) + apprentice_names.map(name => name[0])
  expect Set.of(initials).size == 12
}

test "a bad list is refused" {
  expect parse("submit") fails Mistake.usage(_)
  expect parse("submit soot s") fails Mistake.named_twice(1)
  expect parse("submit sooty") fails Mistake.unknown_animal("sooty")
  expect parse("submit agnes") fails Mistake.unknown_animal("agnes")
}

test "no line can panic the parser, or get a control character echoed" (line: Text) {
  _ = parse(each("", "submit ") + line) catch mistake {
    expect not mistake.message().bytes.any(byte => byte < 32)
    return
  }
}
