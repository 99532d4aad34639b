// Who comes to Registration Day. Apprentices and animals are each known by their seat.

pub const class_size = 6

pub type Seat = Int where 0 <= it < class_size
pub type Apprentice = Seat
pub type Animal = Seat

pub const seats: List<Seat> = [0, 1, 2, 3, 4, 5]

pub const player: Apprentice = 0
pub const classmates: List<Apprentice> = seats.filter(seat => seat != player)

pub const apprentice_names: [Str; class_size] = ["You", "Agnes", "Briar", "Cora", "Dulcie", "Edith"]

pub const animal_names: [Str; class_size] = [
  "Mittens", "Soot", "Quill", "Vesper", "Pudding", "Wart",
]

// Contrariness is how strongly an animal leans toward the apprentices who want it least.
pub table Species | contrariness: F64 | yes: Str      | no: Str {
  cat             | 4.0               | "purred yes"  | "hissed no"
  owl             | 2.0               | "hooted yes"  | "screeched no"
  toad            | 1.0               | "croaked yes" | "burped no"
}

pub table species(animal: Animal) -> Species {
  0 or 1 => :cat
  2 or 3 => :owl
  4 or 5 => :toad
}
