// Where things go down the drawing of the deck. Lanes are stacked, with the first at the top.
import ../model/project { Lane, LaneCount }
import ./scale { Scale }

pub const lanes_top = 34.0
const girder_depth = 11.0
const pier_height = 34.0

pub data DeckLayout { scale: Scale, lanes: LaneCount, truck_height: F64 }

pub fn DeckLayout.new(scale: Scale, lanes: LaneCount) -> DeckLayout {
  DeckLayout { scale, lanes, truck_height: scale.pixels(270).clamp(20.0, 52.0) }
}

pub fn DeckLayout.lane_height(self) -> F64 { @truck_height + 11.0 }

pub fn DeckLayout.lane_top(self, lane: Int) -> F64 { lanes_top + F64(lane) * @lane_height() }

// The lane that's nearest to this height.
pub fn DeckLayout.lane_at(self, y: F64) -> Lane {
  ((y - lanes_top) / @lane_height()).floor().to_int_clamped(0, @lanes - 1)
}

pub fn DeckLayout.girder_top(self) -> F64 { @lane_top(@lanes) }

pub fn DeckLayout.girder_bottom(self) -> F64 { @girder_top() + girder_depth }

pub fn DeckLayout.height(self) -> F64 { @girder_bottom() + pier_height }
