// The chalk marks that front axles stop on. They're at whole multiples of their spacing from the
// left abutment, and go on past both ends of the deck.
import json { Json }
import ./project { End }

// With no marks, a truck may stop at any whole centimetre.
pub table Marks | spacing: Int | label: Str {
  off           | 1            | "Off"
  every_25_cm   | 25           | "0.25 m"
  every_50_cm   | 50           | "0.50 m"
  every_metre   | 100          | "1.00 m"
}

pub Marks is Json

pub fn Marks.has(self, at: Int) -> Bool { at % @spacing == 0 }

// Halfway between two marks, a truck from this end takes the one that it comes to first.
pub fn Marks.nearest(self, at: Int, end: End) -> Int {
  spec beyond = (result - at) * end.direction
  claim @has(result) and -@spacing <= 2 * beyond < @spacing
  claim if self is :off { result == at }

  half = if end is :left { (@spacing - 1) / 2 } else { @spacing / 2 }
  (at + half).floor_div(@spacing) * @spacing
}
