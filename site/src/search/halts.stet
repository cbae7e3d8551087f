// Where one truck halts on its way, so that no target's section rises too far in one stage. A list
// of bendings or levels has one for each target, in N·m and in the target's sense.
import ../model/outcome { Target }
import ../model/placement { Footprint, Front, Placement, bending_under, front_after }
import ../model/plan { max_halts }
import ../model/project { Project }
import ../model/rules
import ../model/sampling
import ../model/site { Site, per_kilo }

pub data Sample { travel: Int, bendings: List<Int> }

// `next` drives on while the others are parked. `standing` is their bending without it, and its
// last sample is at its final place. `at_marks` are the chalk marks on its way, if there are any.
pub type Drive {
  site: read Site,
  targets: [Target],
  parked: [Placement],
  next: read Placement,
  pub readonly standing: List<Int>,
  samples: List<Sample> = [],
  at_marks: List<Sample> = [],
}

// A stage that goes beyond the preferred rise. It starts at this travel with these levels read, and
// takes the sections to `peaks`.
pub data Steep { from: Int, levels: List<Int>, peaks: List<Int> }

// `levels` have been read by the last of the halts. `excess` adds up how many percent each stage
// goes beyond the preferred rise, at each section.
pub data Creep {
  halts: List<Front> = [],
  levels: List<Int>,
  steep: List<Steep> = [],
  excess: Int = 0,
  ends_steeply: Bool = false,
}

pub fn Drive.new(site: Site, targets: [Target], parked: [Placement], next: Placement) -> Drive {
  standing = targets.map(target => target.sense.sign * bending_under(target.line, parked))
  var drive = Drive { site, targets, parked, next, standing }
  (stop, marks) = (next.travel(site.project.length()), site.project.marks)
  drive.samples = (sampling.travels(site, next.truck, next.end, stop) + [stop]).map(
    travel => drive.sample(travel)
  )
  if marks is not :off {
    // Its final place is on a mark, so the others are counted back from there.
    drive.at_marks = List.filled_by(
      stop / marks.spacing + 1,
      count => drive.sample(stop % marks.spacing + count * marks.spacing),
    )
  }

  drive
}

pub fn Drive.last(self) -> read Sample { @samples[@samples.size - 1] }

// Goes as far as the rise allows in each stage, starting from these levels. It also halts at each
// of `asked_travels`, while it has halts left.
pub fn Drive.creep(self, levels: List<Int>, asked_travels: [Int]) -> Creep {
  var creep = Creep { levels }, from = 0
  loop {
    ahead = @samples[@samples.partition_point(sample => sample.travel <= from)..]
    has_halts = creep.halts.size < max_halts
    due = asked_travels.filter(travel => has_halts and travel > from).min() else @last().travel
    to = match @first_steep(ahead, due, creep.levels) {
      some(steep) if has_halts =>
        @last_gentle_halt(from, steep, creep.levels) else @first_halt(from, due) else due
      else => due
    }

    var peaks = @bendings(to)
    for sample in ahead[..ahead.partition_point(each => each.travel < to)] {
      peaks = highest(peaks, sample.bendings)
    }

    excess = @excess(creep.levels, peaks)
    if excess > 0 {
      creep.steep.push(Steep { from, levels: creep.levels, peaks })
    }

    creep.excess += excess
    if to == @last().travel { return Creep { ..creep, ends_steeply: excess > 0 } }
    creep.halts.push(@front(to))
    (creep.levels, from) = (highest(creep.levels, @bendings(to)), to)
  }
}

// The places to look for a peak where the truck could be read, in order. They're the marks, or the
// sampled positions if there are none.
pub fn Drive.clear_samples(self) -> List<Sample> {
  places = if @site.project.marks is :off { @samples[..] } else { @at_marks[..] }
  places.filter(sample => sample.travel > 0 and @is_clear(sample.travel))
}

// Whether a rise in N·m is within the preferred one, for the target with this index.
pub fn Drive.is_gentle(self, target: Size, rise: Int) -> Bool {
  excess_of(@site.project, @targets[target], rise) == 0
}

pub fn highest(one: [Int], other: [Int]) -> List<Int> {
  List.filled_by(one.size, index => max(one[index], other[index]))
}

// Where a stage that's to end at `due` would first be steep. A mark needn't be a sampled position.
fn Drive.first_steep(self, ahead: [Sample], due: Int, levels: [Int]) -> Int? {
  for sample in ahead {
    if sample.travel >= due { break }
    if @excess(levels, sample.bendings) > 0 { return sample.travel }
  }

  if @excess(levels, @bendings(due)) > 0 { due } else { none }
}

fn Drive.last_gentle_halt(self, after: Int, before: Int, levels: [Int]) -> Int? {
  for travel in reverse after + 1..before {
    if not @is_clear(travel) or @excess(levels, @bendings(travel)) > 0 { continue }
    if @may_halt(travel) { return travel }
  }

  none
}

fn Drive.first_halt(self, after: Int, before: Int) -> Int? {
  for travel in after + 1..before {
    if @is_clear(travel) and @may_halt(travel) { return travel }
  }

  none
}

pub fn Drive.may_halt(self, travel: Int) -> Bool {
  rules.refusal_to_park(@site, @parked, Placement { ..@next, front: @front(travel) }) is none
}

// This is part of `may_halt`, but is quick enough to ask of every centimetre of a long area.
fn Drive.is_clear(self, travel: Int) -> Bool {
  front = @front(travel)
  if not @site.project.marks.has(front) { return false }
  footprint = Footprint(@next.truck, @next.lane, @next.end, front)
  not @site.project.blocks.any(block => footprint.is_barred_by(block))
}

fn Drive.front(self, travel: Int) -> Front {
  front_after(@next.end, travel, @site.project.length())
}

fn Drive.sample(self, travel: Int) -> Sample { Sample { travel, bendings: @bendings(travel) } }

fn Drive.bendings(self, travel: Int) -> List<Int> {
  front = @front(travel)
  List.filled_by(@targets.size, index => {
    target = @targets[index]
    @standing[index] + target.sense.sign * target.line.bending(@next.truck, @next.end, front)
  })
}

fn Drive.excess(self, levels: [Int], bendings: [Int]) -> Int {
  var total = 0
  for index, target in @targets {
    total += excess_of(@site.project, target, bendings[index] - levels[index])
  }

  total
}

// How many percent a rise in N·m is beyond the preferred one, rounded up.
fn excess_of(project: Project, target: Target, rise: Int) -> Int {
  whole = target.bending * per_kilo
  beyond = rise * 100 - project.stage_rise * whole
  if beyond > 0 { beyond.ceil_div(whole) } else { 0 }
}
