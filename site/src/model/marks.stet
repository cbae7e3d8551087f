// The chalk marks that front axles stop on. They're at whole multiples of their spacing from the
// left abutment, and go on past both ends of the deck.
import json { Json }

// With no marks, a truck may stop at any whole centimetre.
pub table Marks | spacing: Int | label: Str {
  off           | 1            | "Off"
  every_25_cm   | 25           | "0.25 m"
  every_50_cm   | 50           | "0.50 m"
  every_metre   | 100          | "1.00 m"
}

pub Marks is Json

pub fn Marks.has(self, at: Int) -> Bool { at % @spacing == 0 }
