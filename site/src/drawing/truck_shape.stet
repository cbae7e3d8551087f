// A truck from the side. Its wheels are to scale, and its body is only a likeness.
import ../model/placement { Placement }
import ../model/project { Truck }
import ./scale { Scale, points }

// The class that gives a truck its colour.
pub fn paint(truck_id: Size) -> Int { truck_id % 12 }

// It's drawn facing right with its front axle at the origin, and mirrored if need be.
pub view TruckShape(
  parked: Placement,
  fleet: List<Truck>,
  scale: Scale,
  road: F64,
  height: F64,
  is_pinned: Bool,
) {
  wheel = (scale.pixels(50)).clamp(2.0, height * 0.16)
  overhang = max(scale.pixels(100), 3.0)
  tail = -max(scale.pixels(parked.truck.length()), 4.0 * overhang) - overhang
  (floor, cab_back) = (-1.7 * wheel, -0.8 * overhang)
  (roof, waist) = (-0.9 * height, -0.52 * height)
  direction = F64(parked.end.direction)

  <g
    class="shape paint-{paint(parked.truck.id)}"
    transform="translate({scale.x(parked.front)} {road})"
  >
    <g transform="scale({direction} 1)">
      <rect class="chassis" x={tail} y={floor} width={overhang - tail} height={wheel * 0.7}/>
      <rect
        class="body"
        x={tail}
        y={-height}
        width={cab_back - 1.0 - tail}
        height={height + floor - 0.5}
        rx="2"
      />
      <polygon
        class="cab"
        points={points([
          (cab_back, floor),
          (cab_back, roof),
          (overhang * 0.55, roof),
          (overhang, waist),
          (overhang, floor),
        ])}
      />
      <polygon
        class="glass"
        points={points([
          (cab_back * 0.4, waist),
          (cab_back * 0.4, roof * 0.9),
          (overhang * 0.45, roof * 0.9),
          (overhang * 0.8, waist),
        ])}
      />
      for behind in parked.truck.axle_offsets() {
        <circle class="wheel" cx={-scale.pixels(behind)} cy={-wheel} r={wheel}/>
      }
    </g>
    <text x={direction * (tail + cab_back) / 2.0} y={(floor - height) / 2.0}>
      {fitted(parked.truck.name, fleet, cab_back - tail)}
    </text>
    if is_pinned {
      <g class="pin" transform="translate({direction * (tail + 3.0)} {3.0 - height})">
        <line x2="0" y2="-8"/>
        <circle cy="-8" r="4.5"/>
      </g>
    }
  </g>
}

// A name that's too long for this many pixels is cut down, unless it could then be another truck's.
fn fitted(name: Str, fleet: [Truck], pixels: F64) -> Text {
  if F64(name.char_count()) * 6.5 <= pixels { return name }
  short = shortened(name)
  is_taken = fleet.any(
    other => other.name != name and (other.name == short or shortened(other.name) == short)
  )
  if is_taken { name } else { short }
}

// Its first few initials, and its numbers.
fn shortened(name: Str) -> Text {
  if name.char_count() <= 3 { return name }
  var short = "", starts_word = true
  for letter in name.chars {
    if letter.is_digit() or (letter != ' ' and starts_word and short.char_count() < 4) {
      short.push_char(letter)
    }

    starts_word = letter == ' '
  }

  short
}

expect fitted("Tipper 12", [], 60.0) == "Tipper 12" and fitted("Tipper 12", [], 40.0) == "T12"
expect fitted("Red Volvo", [], 20.0) == "RV" and fitted("T1", [], 3.0) == "T1"
