// A truck from the side. Its axles and its length are to scale, and the rest is only a likeness.
import ../model/placement { Placement }
import ../model/project { Truck }
import ./scale { Scale, points }

// In pixels. A truck that would be too short to see or to drag gets a longer tail.
const least_length = 18.0

// The class that gives a truck its colour.
pub fn paint(truck_id: Size) -> Int { truck_id % 12 }

// It's drawn facing right with its front axle at the origin, and mirrored if need be.
pub view TruckShape(
  parked: Placement,
  fleet: List<Truck>,
  scale: Scale,
  road: F64,
  height: F64,
  is_pinned: Bool,
) {
  wheel = (scale.pixels(50)).clamp(2.0, height * 0.16)
  nose = scale.pixels(parked.truck.front_overhang.units)
  tail = min(-scale.pixels(parked.truck.to_tail()), nose - least_length)
  cab = min(max(scale.pixels(220), 5.0), 0.3 * (nose - tail))
  (floor, cab_back) = (-1.7 * wheel, nose - cab)
  (roof, waist) = (-0.9 * height, -0.52 * height)
  direction = F64(parked.end.direction)

  <g
    class="shape paint-{paint(parked.truck.id)}"
    transform="translate({scale.x(parked.front)} {road})"
  >
    <g transform="scale({direction} 1)">
      <rect class="chassis" x={tail} y={floor} width={nose - tail} height={wheel * 0.7}/>
      <rect
        class="body"
        x={tail}
        y={-height}
        width={cab_back - 1.0 - tail}
        height={height + floor - 0.5}
        rx="2"
      />
      <polygon
        class="cab"
        points={points([
          (cab_back, floor),
          (cab_back, roof),
          (nose - 0.25 * cab, roof),
          (nose, waist),
          (nose, floor),
        ])}
      />
      <polygon
        class="glass"
        points={points([
          (nose - 0.73 * cab, waist),
          (nose - 0.73 * cab, roof * 0.9),
          (nose - 0.3 * cab, roof * 0.9),
          (nose - 0.11 * cab, waist),
        ])}
      />
      for behind in parked.truck.axle_offsets() {
        <circle class="wheel" cx={-scale.pixels(behind)} cy={-wheel} r={wheel}/>
      }
    </g>
    <text x={direction * (tail + cab_back) / 2.0} y={(floor - height) / 2.0}>
      {fitted(parked.truck.name, fleet, cab_back - tail)}
    </text>
    if is_pinned {
      <g class="pin" transform="translate({direction * (tail + 3.0)} {3.0 - height})">
        <line x2="0" y2="-8"/>
        <circle cy="-8" r="4.5"/>
      </g>
    }
  </g>
}

// A name that's too long for this many pixels is cut down, unless it could then be another truck's.
fn fitted(name: Str, fleet: [Truck], pixels: F64) -> Text {
  if F64(name.char_count()) * 6.5 <= pixels { return name }
  short = shortened(name)
  is_taken = fleet.any(
    other => other.name != name and (other.name == short or shortened(other.name) == short)
  )
  if is_taken { name } else { short }
}

// Its first few initials, and its numbers.
fn shortened(name: Str) -> Text {
  if name.char_count() <= 3 { return name }
  var short = "", starts_word = true
  for letter in name.chars {
    if letter.is_digit() or (letter != ' ' and starts_word and short.char_count() < 4) {
      short.push_char(letter)
    }

    starts_word = letter == ' '
  }

  short
}

expect fitted("Tipper 12", [], 60.0) == "Tipper 12" and fitted("Tipper 12", [], 40.0) == "T12"
expect fitted("Red Volvo", [], 20.0) == "RV" and fitted("T1", [], 3.0) == "T1"
