// The chalk marks that front axles stop on. They're at whole multiples of their spacing from the
// left abutment, and go on past both ends of the deck.
import json { Json }
import ./project { End }

// In centimetres. The search and the engineer move a truck by multiples of this, which is easy to
// measure out on a deck.
pub const finest_step = 25

// With no marks, a truck may stop at any whole centimetre.
pub table Marks | spacing: Int | label: Str {
  off           | 1            | "Off"
  every_25_cm   | 25           | "0.25 m"
  every_50_cm   | 50           | "0.50 m"
  every_metre   | 100          | "1.00 m"
}

pub Marks is Json

// How far it is from one place to the next, for the search and for an arrow key.
pub fn Marks.step(self) -> Int { max(finest_step, @spacing) }

pub fn Marks.has(self, at: Int) -> Bool { at % @spacing == 0 }

// Halfway between two marks, a truck from this end takes the one that it comes to first.
pub fn Marks.nearest(self, at: Int, end: End) -> Int {
  spec beyond = (result - at) * end.direction
  claim @has(result) and -@spacing <= 2 * beyond < @spacing
  claim if self is :off { result == at }

  half = if end is :left { (@spacing - 1) / 2 } else { @spacing / 2 }
  (at + half).floor_div(@spacing) * @spacing
}
