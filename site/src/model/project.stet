// Everything that the engineer enters. The limits on counts keep a search to about fifteen seconds.
import json { Json }
import ./marks { Marks }

pub const max_spans = 8
pub const max_lanes = 4
pub const max_trucks = 12
pub const max_axles = 9
pub const max_sections = 12

pub type Metres = Decimal(2)
pub type Kilonewtons = Decimal(1)
pub type Ratio = Decimal(2)

pub type Id = Size
pub type Name = Text where not it.is_blank() and it.char_count() <= 40, "must be 1 to 40 characters"
pub type SpanLength = Metres where 2 <= it <= 150, "must be from 2 to 150 m"
pub type Stiffness = Ratio where 0.1 <= it <= 10, "must be from 0.1 to 10"
pub type AxleWeight = Kilonewtons where 1 <= it <= 1000, "must be from 1 to 1000 kN"
pub type AxleSpacing = Metres where 0.5 <= it <= 15, "must be from 0.5 to 15 m"
pub type Overhang = Metres where 0 <= it <= 10, "must be from 0 to 10 m"
pub type Gap = Metres where 1 <= it <= 100, "must be from 1 to 100 m"
pub type SampleStep = Metres where 0.25 <= it <= 5, "must be from 0.25 to 5 m"
pub type StageRise = Int where 10 <= it <= 200, "must be a whole number from 10 to 200"
pub type LaneCount = Int where 1 <= it <= max_lanes
pub type Lane = Int where 0 <= it < max_lanes

// A distance from the left abutment. A truck's front axle may stand beyond either end of the deck.
pub type Chainage = Metres where 0 <= it <= 1200, "must be from 0 to 1200 m"
pub type FrontPosition = Metres where -120 <= it <= 1320, "must be from -120 to 1320 m"

// The size of a bending moment, in kN·m.
pub type Bending = Int where 1 <= it <= 1_000_000, "must be a whole number from 1 to 1,000,000"

pub table Sense | sign: Int | label: Str {
  sagging       | 1         | "Sagging"
  hogging       | -1        | "Hogging"
}

// The end that a truck drives on from. It drives forward, so this is also which way it faces.
pub table End | direction: Int {
  left        | 1
  right       | -1
}

pub table Access | label: Str {
  both           | "Either end"
  left           | "The left end only"
  right          | "The right end only"
}

pub data Span is Json {
  length: SpanLength,
  stiffness: Stiffness = 1,
  sagging_limit: Bending,
  hogging_limit: Bending,
}

// `spacing` is the distance from the axle in front.
pub data Axle is Json { spacing: AxleSpacing, weight: AxleWeight }

// Its body runs from its nose, which is `front_overhang` ahead of the front axle, to its tail,
// which is `rear_overhang` behind the last.
pub data Truck is Json {
  key id: Id,
  name: Name,
  front_weight: AxleWeight,
  rear_axles: List<Axle>,
  front_overhang: Overhang = 0,
  rear_overhang: Overhang = 0,
} where rear_axles.size < max_axles

// A section's own limits apply as well as its span's. One with no target is only watched.
pub data Section is Json {
  key id: Id,
  name: Name,
  at: Chainage,
  sense: Sense = :sagging,
  target: Bending? = none,
  sagging_limit: Bending? = none,
  hogging_limit: Bending? = none,
}

// An area where no truck may park. With no lane, it covers the deck's whole width.
pub data Block is Json {
  key id: Id,
  from: Chainage,
  to: Chainage,
  lane: Lane? = none,
  can_cross: Bool = true,
}

// Holds a truck in one place, in the load case for the section that has this id.
pub data Pin is Json { section: Id, truck: Id, lane: Lane, end: End, front: FrontPosition }

pub data KeptHalt is Json { truck: Id, front: FrontPosition }

// A load case that's to stay as it is, with each truck's final place in the form of a pin.
// `goals` is the name that its `section_ids` are saved under. `stage_sizes` has the number of
// trucks at each reading that isn't a halt. `halts` is none if it was saved before there were any.
pub data KeptCase is Json {
  goals: List<Id>,
  arrivals: List<Pin>,
  stage_sizes: List<Size>,
  halts: List<KeptHalt>? = none,
}

pub data Project {
  name: Name,
  spans: List<Span>,
  lanes: LaneCount = 2,
  access: Access = :both,
  trucks: List<Truck> = [],
  sections: List<Section> = [],
  blocks: List<Block> = [],
  pins: List<Pin> = [],
  kept: List<KeptCase> = [],
  gap: Gap = 3,
  sample_step: SampleStep = 0.5,
  stage_rise: StageRise = 40,
  marks: Marks = :off,
  seed: u32 = 0,
}
  where 1 <= spans.size <= max_spans
    and trucks.size <= max_trucks
    and sections.size <= max_sections
    and are_distinct(trucks.map(truck => truck.id))
    and are_distinct(trucks.map(truck => truck.name))
    and are_distinct(sections.map(section => section.id))
    and are_distinct(blocks.map(block => block.id))

fn are_distinct<T: Equal>(items: [T]) -> Bool {
  for index, item in items {
    if items[..index].has(item) { return false }
  }

  true
}

pub Sense is Json
pub End is Json
pub Access is Json
pub Project is Json

// How far an axle is behind the front one, which is axle 0.
pub spec fn Truck.behind_front(self, axle: Int) -> Int {
  @rear_axles[..axle].sum(each => each.spacing.units)
}

// From the front axle to the last, in centimetres, as are all lengths that are plain Ints.
pub fn Truck.length(self) -> Int {
  claim never panics
  claim 0 <= result <= 12_000
  claim result == @behind_front(@rear_axles.size)

  @rear_axles.sum(axle => axle.spacing.units)
}

// From the front axle to the tail.
pub fn Truck.to_tail(self) -> Int { @length() + @rear_overhang.units }

// How far each axle is behind the front one.
pub fn Truck.axle_offsets(self) -> List<Int> {
  claim result.size == @rear_axles.size + 1
  claim every axle in 0..result.size { result[axle] == @behind_front(axle) }

  List.filled_by(@rear_axles.size + 1, axle => @rear_axles[..axle].sum(each => each.spacing.units))
}

pub fn Truck.weight(self) -> Kilonewtons { @front_weight + @rear_axles.sum(axle => axle.weight) }

// Supports are numbered from 0, which is the left abutment.
pub fn support_at(spans: [Span], support: Size) -> Int {
  spans[..support].sum(span => span.length.units)
}

pub fn Project.length(self) -> Int { support_at(@spans, @spans.size) }

// A block's ends may be entered in either order.
pub fn Block.low(self) -> Int { min(@from.units, @to.units) }
pub fn Block.high(self) -> Int { max(@from.units, @to.units) }

pub fn Access.allows(self, end: End) -> Bool {
  match self {
    :both => true
    :left => end is :left
    :right => end is :right
  }
}
