// Who comes to Registration Day. Apprentices and animals are each known by their seat.

pub const class_size = 6

pub type Seat = Int where 0 <= it < class_size
pub type Apprentice = Seat
pub type Animal = Seat

pub const seats: List<Seat> = [0, 1, 2, 3, 4, 5]

// Contrariness is how strongly an animal leans toward the apprentices who want it least.
pub table Species | contrariness: F64 {
  cat             | 2.0
  owl             | 1.0
  toad            | 0.0
}

pub table species(animal: Animal) -> Species {
  0 or 1 => :cat
  2 or 3 => :owl
  4 or 5 => :toad
}
