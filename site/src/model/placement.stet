// Where a truck parks, and the room that it takes up there and on its way.
import ./beam { Influence }
import ./project { Block, End, Lane, Truck }

pub const leftmost_front = -12_000
pub const rightmost_front = 132_000

// A distance from the left abutment, which reaches a truck's length beyond the longest deck.
pub type Front = Int where leftmost_front <= it <= rightmost_front

// `front` is where the front axle is.
pub data Placement { truck: Truck, lane: Lane, end: End, front: Front }

// The stretch of a lane that a truck's body covers.
pub data Footprint { lane: Lane, end: End, low: Int, high: Int }

pub fn Footprint.new(truck: Truck, lane: Lane, end: End, front: Front) -> Footprint {
  (nose, tail) = (truck.front_overhang.units, truck.to_tail())
  match end {
    :left => Footprint { lane, end, low: front - tail, high: front + nose }
    :right => Footprint { lane, end, low: front - nose, high: front + tail }
  }
}

pub fn Placement.footprint(self) -> Footprint { Footprint(@truck, @lane, @end, @front) }

pub fn Footprint.middle(self) -> Int { (@low + @high) / 2 }

// How far a place is past the abutment at this end.
pub fn travel_to(end: End, at: Int, deck_length: Int) -> Int {
  if end is :left { at } else { deck_length - at }
}

// How far the front axle goes past the abutment that it enters by.
pub fn Placement.travel(self, deck_length: Int) -> Int { travel_to(@end, @front, deck_length) }

// Where the front axle is when it has gone this far past that abutment.
pub fn front_after(end: End, travel: Int, deck_length: Int) -> Int {
  if end is :left { travel } else { deck_length - travel }
}

pub fn Placement.last_axle(self) -> Int { @front - @end.direction * @truck.length() }

// This goes by axles, since a nose or a tail alone puts no load on the deck.
pub fn Placement.is_on_deck(self, deck_length: Int) -> Bool {
  max(@front, @last_axle()) > 0 and min(@front, @last_axle()) < deck_length
}

// Whether a truck can drive to here and stay at least `gap` from one that's parked.
pub fn Footprint.stays_clear_of(self, parked: Footprint, gap: Int) -> Bool {
  if @lane != parked.lane { return true }
  if @end is :left { @high + gap <= parked.low } else { parked.high + gap <= @low }
}

// Whether a truck here stands in the block, or had to cross it and may not.
pub fn Footprint.is_barred_by(self, block: Block) -> Bool {
  if block.lane is some(lane) and lane != @lane { return false }
  is_short_of_it = if @end is :left { @high < block.low() } else { @low > block.high() }
  is_past_it = if @end is :left { @low > block.high() } else { @high < block.low() }
  not is_short_of_it and not (is_past_it and block.can_cross)
}

// The bending from some parked trucks, in N·m.
pub fn bending_under(line: Influence, parked: [Placement]) -> Int {
  claim result == total_bending(line, parked)

  parked.sum(each => line.bending(each.truck, each.end, each.front))
}

// The rules and their check both use `bending_under`, so this says separately what it has to be.
spec fn total_bending(line: Influence, trucks: [Placement]) -> Int {
  trucks.sum(each => line.bending(each.truck, each.end, each.front))
}
