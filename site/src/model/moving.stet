// Where a truck ends up when the engineer turns it round, or moves it by a drag or a key.
import ./marks { Marks, finest_step }
import ./placement { Placement }
import ./project { End, Lane }

// A place that's pointed at. `at` is from the left abutment, and may be beyond either end.
pub data DeckPoint { at: Int, lane: Lane }

pub fn to_nearest_step(length: Int) -> Int {
  (length + finest_step / 2).floor_div(finest_step) * finest_step
}

// The same stretch of lane between its outer axles, with the truck coming from this end.
pub fn facing(parked: Placement, end: End) -> Placement {
  front = if end == parked.end { parked.front } else { parked.last_axle() }
  Placement {
    ..parked,
    end,
    front: front.clamp(placement.leftmost_front, placement.rightmost_front),
  }
}

// Moves a truck along to the nearest mark, but not so far that its last axle leaves the deck.
pub fn moved_to(parked: Placement, front: Int, deck_length: Int, marks: Marks) -> Placement {
  (length, spacing) = (parked.truck.length(), marks.spacing)
  (low, high) = if parked.end is :left { (0, deck_length + length) } else { (-length, deck_length) }

  // The search may use any mark that's on the deck, however near to its end.
  margin = if marks is :off { finest_step } else { 1 }
  (first, last) = ((low + margin).ceil_div(spacing), (high - margin).floor_div(spacing))
  Placement {
    ..parked,
    front: marks.nearest(front, parked.end).clamp(first * spacing, last * spacing),
  }
}
