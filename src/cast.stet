// Who comes to Registration Day. Apprentices and animals are each known by their seat.

pub const class_size = 6

pub type Seat = Int where 0 <= it < class_size
pub type Apprentice = Seat
pub type Animal = Seat

pub const seats: List<Seat> = [0, 1, 2, 3, 4, 5]
