// Reads the lines that the player types.
import printf
import ./cast { Animal, Apprentice, Seat, animal_names, apprentice_names, classmates, seats }
import ./purchases { Purchase, Subject }
import ./term { Term }
import ./words { list_animals, list_apprentices }

pub type Command =
  | buy(Purchase)
  | undo
  | try_list(List<Animal>)
  | try_shortenings
  | submit(List<Animal>)
  | look
  | standings
  | next
  | rules
  | help
  | quit

pub type Mistake =
  | unknown_command(word: Text)
  | unknown_animal(word: Text)
  | unknown_apprentice(word: Text)
  | unknown_name(word: Text)
  | named_twice(Animal)
  | usage(example: Text)

pub fn Mistake.message(self) -> Text {
  match self {
    :unknown_command(word) => "There's no command {quoted(word)}. Type help to see them."
    :unknown_animal(word) => "No animal is called {quoted(word)}. They are {list_animals(seats)}."
    :unknown_apprentice(word) =>
      "No classmate is called {quoted(word)}. They are {list_apprentices(classmates)}."
    :unknown_name(word) => "Nobody is called {quoted(word)}. Type look to see who's here."
    :named_twice(animal) => "{animal_names[animal]} can be on your list only once."
    :usage(example) => "Write it like this: {example}"
  }
}

fn quoted(word: Str) -> Text { "\"{printf.replace_control_chars(word)}\"" }

// Case and commas don't matter. A blank line gives none.
pub fn parse(line: Str, term: Term) -> Command? {
  plain = line.lower_ascii().replace(",", " ")
  typed = plain.words().list()
  verb = try typed.first()
  names = typed[1..]
  match verb {
    "ask" => {
      [name] = names else fail Mistake.usage("ask Soot")
      :buy(:ask(parse_subject(name)))
    }
    "feed" => {
      [name] = names else fail Mistake.usage("feed Soot")
      :buy(:feed(parse_animal(name)))
    }
    "tempt" => {
      [classmate, animal] = names else fail Mistake.usage("tempt Agnes Wart")
      :buy(:tempt(parse_apprentice(classmate), parse_animal(animal)))
    }
    "try" => if names.is_empty() { :try_shortenings } else { :try_list(parse_list(names)) }
    "submit" => :submit(parse_list(names))
    "undo" => :undo
    "look" => :look
    "standings" if not term.is_single_day() => :standings
    "next" if not term.is_single_day() => :next
    "rules" => :rules
    "help" | "?" => :help
    "quit" => :quit
    else => fail Mistake.unknown_command(verb)
  }
}

fn parse_list(names: [Str]) -> List<Animal> {
  claim if succeeds { result.size > 0 and result.all_distinct(animal => animal) }

  if names.is_empty() { fail Mistake.usage("submit Soot Quill Wart") }
  var list = List<Animal>()
  for name in names {
    animal = parse_animal(name)
    if list.has(animal) { fail Mistake.named_twice(animal) }
    list.push(animal)
  }

  list
}

fn parse_subject(word: Str) -> Subject {
  if find_name(animal_names, word) is some(animal) { return :animal(animal) }
  :apprentice(find_name(apprentice_names, word) else fail Mistake.unknown_name(word))
}

fn parse_apprentice(word: Str) -> Apprentice {
  find_name(apprentice_names, word) else fail Mistake.unknown_apprentice(word)
}

fn parse_animal(word: Str) -> Animal {
  find_name(animal_names, word) else fail Mistake.unknown_animal(word)
}

// The start of a name is enough, since no two of the cast share an initial.
fn find_name(names: [Str], word: Str) -> Seat? {
  seats.first_where(seat => names[seat].lower_ascii().starts_with(word))
}
