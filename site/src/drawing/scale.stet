// Where things go across the drawings. The deck and the bending diagram share this, so they line
// up.

// In pixels for a centimetre. A short bridge isn't stretched further, or its trucks would be
// giants.
const largest_zoom = 0.3

pub data Scale { width: F64, origin: F64, zoom: F64 }

pub fn Scale.new(width: F64, deck_length: Int) -> Scale {
  zoom = min((width - 2.0 * max(44.0, width * 0.07)) / F64(deck_length), largest_zoom)
  Scale { width, origin: (width - F64(deck_length) * zoom) / 2.0, zoom }
}

pub fn Scale.pixels(self, centimetres: Int) -> F64 { F64(centimetres) * @zoom }

pub fn Scale.x(self, at: Int) -> F64 { @origin + @pixels(at) }

// The place along the bridge that's drawn at `x`.
pub fn Scale.place(self, x: F64) -> Int { ((x - @origin) / @zoom).round().to_int() else 0 }

// The `points` of a line or a polygon.
pub fn points(corners: [(F64, F64)]) -> Text {
  corners.map(((x, y)) => "{x.to_fixed(1)},{y.to_fixed(1)}").join(" ")
}

test "a place is found again from where it's drawn" (at: u16) {
  scale = Scale(1000.0, 7400)
  expect scale.place(scale.x(at)) == at
}

expect Scale(1000.0, 2000).x(0) == 200.0 and Scale(1000.0, 2000).x(2000) == 800.0
