// Names and small phrases that several pages share.
import unicode
import ./cast { Animal, Apprentice, animal_names, apprentice_names, class_size, player, species }
import ./purchases { Subject }

// The apprentice's name as it's written in the middle of a sentence.
pub fn whom(apprentice: Apprentice) -> Str {
  if apprentice == player { "you" } else { apprentice_names[apprentice] }
}

pub fn subject_name(subject: Subject) -> Str {
  match subject {
    :apprentice(apprentice) => whom(apprentice)
    :animal(animal) => animal_names[animal]
  }
}

pub fn animal_title(animal: Animal) -> Text { "{animal_names[animal]} the {species(animal).name}" }

pub fn list_animals(list: [Animal]) -> Text { list.map(animal => animal_names[animal]).join(", ") }

pub fn list_apprentices(list: [Apprentice]) -> Text {
  list.map(apprentice => apprentice_names[apprentice]).join(", ")
}

pub fn and_list(names: [Str]) -> Text {
  if names.size <= 2 { return names.join(" and ") }
  "{names[..names.size - 1].join(", ")} and {names[names.size - 1]}"
}

expect and_list(["you"]) == "you"
expect and_list(["you", "Agnes", "Cora"]) == "you, Agnes and Cora"

pub const ordinals: [Str; class_size] = ["1st", "2nd", "3rd", "4th", "5th", "6th"]

// Lines up the rows in indented columns. The last line has no line break.
pub fn columns(rows: [List<Text>], alignments: [unicode.Align] = []) -> Text {
  unicode.format_table(rows, alignments).lines().map(line => "  {line}").join("\n")
}
