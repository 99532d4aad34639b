// What treats can buy, and what it costs.
import ./cast { Animal, Apprentice }

pub type Subject = apprentice(Apprentice) | animal(Animal)

pub type Purchase =
  | ask(Subject)               // Learn a ranking, and keep up with it from then on.
  | feed(Animal)               // Move up one place in the animal's ranking.
  | tempt(Apprentice, Animal)  // Move the animal up one place in a classmate's ranking.

pub const ask_price = 1
pub const feed_price = 2
const tempt_price = 1

pub table price(purchase: Purchase) -> Int {
  :ask(_)      => ask_price
  :feed(_)     => feed_price
  :tempt(_, _) => tempt_price
}

// Whose ranking the purchase learns or sways.
pub fn subject_of(purchase: Purchase) -> Subject {
  match purchase {
    :ask(subject) => subject
    :feed(animal) => :animal(animal)
    :tempt(classmate, _) => :apprentice(classmate)
  }
}
