// What treats can buy, and what it costs.
import ./cast { Animal, Apprentice }

pub type Subject = apprentice(Apprentice) | animal(Animal)

pub type Purchase =
  | ask(Subject)               // Learn a ranking, and keep up with it from then on.
  | feed(Animal)               // Move up one place in the animal's ranking.
  | tempt(Apprentice, Animal)  // Move the animal up one place in a classmate's ranking.

pub table price(purchase: Purchase) -> Int {
  :ask(_)      => 1
  :feed(_)     => 2
  :tempt(_, _) => 1
}

// Whose ranking the purchase learns or sways.
pub fn subject_of(purchase: Purchase) -> Subject {
  match purchase {
    :ask(subject) => subject
    :feed(animal) => :animal(animal)
    :tempt(classmate, _) => :apprentice(classmate)
  }
}
