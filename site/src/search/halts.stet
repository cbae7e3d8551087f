// Where one truck halts on its way, so that no target's section rises too far in one stage. A list
// of bendings or levels has one for each target, in N·m and in the target's sense.
import ../model/outcome { Target }
import ../model/placement { Footprint, Front, Placement, bending_under, front_after }
import ../model/plan { max_halts }
import ../model/rules
import ../model/sampling
import ../model/site { Site, per_kilo }

data Sample { travel: Int, bendings: List<Int> }

// `next` drives on while the others are parked. `standing` is their bending without it, and its
// last sample is at its final place.
pub type Drive {
  site: read Site,
  targets: [Target],
  parked: [Placement],
  next: read Placement,
  pub readonly standing: List<Int>,
  samples: List<Sample>,
}

// `levels` have been read by the last of the halts. `excess` adds up how many percent each stage
// goes beyond the preferred rise, at each section.
pub data Creep { halts: List<Front>, levels: List<Int>, excess: Int, ends_steeply: Bool }

pub fn Drive.new(site: Site, targets: [Target], parked: [Placement], next: Placement) -> Drive {
  standing = targets.map(target => target.sense.sign * bending_under(target.line, parked))
  var drive = Drive { site, targets, parked, next, standing, samples: [] }
  stop = next.travel(site.project.length())
  drive.samples = (sampling.travels(site, next.truck, next.end, stop) + [stop]).map(
    travel => Sample { travel, bendings: drive.bendings(travel) }
  )
  drive
}

pub fn Drive.final_bendings(self) -> List<Int> { @samples[@samples.size - 1].bendings }

// Goes as far as the rise allows in each stage, starting from these levels.
pub fn Drive.creep(self, levels: List<Int>) -> Creep {
  stop = @samples[@samples.size - 1].travel
  var creep = Creep { halts: [], levels, excess: 0, ends_steeply: false }, from = 0
  loop {
    ahead = @samples[@samples.partition_point(sample => sample.travel <= from)..]
    steep =
      ahead.first_where(sample => @excess(creep.levels, sample.bendings) > 0) else return creep
    to = if creep.halts.size == max_halts {
      stop
    } else {
      @last_gentle_halt(from, steep.travel, creep.levels) else @first_halt(from, stop) else stop
    }

    var peaks = @bendings(to)
    for sample in ahead[..ahead.partition_point(each => each.travel < to)] {
      peaks = highest(peaks, sample.bendings)
    }

    creep.excess += @excess(creep.levels, peaks)
    if to == stop { return Creep { ..creep, ends_steeply: true } }
    creep.halts.push(@front(to))
    (creep.levels, from) = (highest(creep.levels, @bendings(to)), to)
  }
}

pub fn highest(one: [Int], other: [Int]) -> List<Int> {
  List.filled_by(one.size, index => max(one[index], other[index]))
}

fn Drive.last_gentle_halt(self, after: Int, before: Int, levels: [Int]) -> Int? {
  for travel in reverse after + 1..before {
    if @is_blocked(travel) or @excess(levels, @bendings(travel)) > 0 { continue }
    if @may_halt(travel) { return travel }
  }

  none
}

fn Drive.first_halt(self, after: Int, before: Int) -> Int? {
  for travel in after + 1..before {
    if not @is_blocked(travel) and @may_halt(travel) { return travel }
  }

  none
}

fn Drive.may_halt(self, travel: Int) -> Bool {
  rules.refusal_to_park(@site, @parked, Placement { ..@next, front: @front(travel) }) is none
}

// This is part of `may_halt`, but is quick enough to ask of every centimetre of a long area.
fn Drive.is_blocked(self, travel: Int) -> Bool {
  footprint = Footprint(@next.truck, @next.lane, @next.end, @front(travel))
  @site.project.blocks.any(block => footprint.is_barred_by(block))
}

fn Drive.front(self, travel: Int) -> Front {
  front_after(@next.end, travel, @site.project.length())
}

fn Drive.bendings(self, travel: Int) -> List<Int> {
  front = @front(travel)
  List.filled_by(@targets.size, index => {
    target = @targets[index]
    @standing[index] + target.sense.sign * target.line.bending(@next.truck, @next.end, front)
  })
}

fn Drive.excess(self, levels: [Int], bendings: [Int]) -> Int {
  var total = 0
  for index, target in @targets {
    whole = target.bending * per_kilo
    beyond = (bendings[index] - levels[index]) * 100 - @site.project.stage_rise * whole
    if beyond > 0 { total += beyond.ceil_div(whole) }
  }

  total
}
