// How far each stage takes the targets' sections above the most that has been read there before.
import ./outcome { Target }
import ./placement { bending_under }
import ./plan { LoadCase }
import ./project { Bending, Id, Section }
import ./site { Site, per_kilo }
import ./steepness
import ./timeline { Frame }

// `bending` is how far the section goes above its level read, in N·m.
pub data Rise { section: Id, bending: Int, target: Bending }

// It's rounded up, so it's over the preferred rise just when the stage is steep.
pub fn Rise.percent(self) -> Int {
  claim (result - 1) * @target * 10 < @bending <= result * @target * 10

  (@bending * 100).ceil_div(@target * per_kilo)
}

// The steepest rise in each of a case's stages, or none if it takes no section above its level
// read. `earlier` are the cases before it.
pub fn steepest(site: Site, earlier: [LoadCase], case: LoadCase) -> List<Rise?> {
  claim result.size == case.readings.size
  claim if case.is_staged() {
    every stage, rise in result {
      steepness.is_within_percent(site, earlier, case, stage, rise?.percent() else 0)
    }
  }

  film = timeline.frames(site, case)
  by_section = site.project.sections.map(section => rises_at(site, section, earlier, case, film))
  List.filled_by(case.readings.size, stage => steepest_in(by_section, stage))
}

fn steepest_in(by_section: [List<Rise>], stage: Size) -> Rise? {
  claim every rises in by_section {
    if stage < rises.size and rises[stage].bending > 0 {
      result is some(most) and rises[stage].percent() <= most.percent()
    }
  }

  // Rises that are shown as the same percentage are told apart by their millionths.
  by_section
    .filter_map(rises => rises.get(stage))
    .filter(rise => rise.bending > 0)
    .max_by(rise => (rise.percent(), rise.bending * per_kilo / rise.target))
}

// Each stage's rise at one section. There are none if it has no target.
fn rises_at(
  site: Site,
  section: Section,
  earlier: [LoadCase],
  case: LoadCase,
  film: [Frame],
) -> List<Rise> {
  claim if section.target is some(target) {
    result.size == case.readings.size and every rise in result { rise.target == target }
  }

  claim every frame in film {
    if section.target is not none
        and frame.at.arrival < case.arrivals.size
        and frame.stage < result.size {
      bending = steepness.bending(site.project, section, case, frame.at)
      level = bending - result[frame.stage].bending
      steepness.was_read(site.project, section, earlier, case, frame.stage, level)
    }
  }

  target = Target.for_section(site.project.spans, section) else return []
  climbs(target, levels_read(target, earlier, case), case, film)
    .map(bending => Rise { section: section.id, bending, target: target.bending })
}

// A section's level read as each of a case's stages begins.
fn levels_read(target: Target, earlier: [LoadCase], case: LoadCase) -> List<Int> {
  claim result.size == case.readings.size
  claim every stage, level in result {
    level == target.outcome(earlier).bending
      or any before in 0..stage { level == target.bending_at(case, before) }
  }

  var levels = List<Int>(), level = target.outcome(earlier).bending
  for stage in 0..case.readings.size {
    levels.push(level)
    level = max(level, target.bending_at(case, stage))
  }

  levels
}

// How far each stage goes above its level, or 0.
fn climbs(target: Target, levels: [Int], case: LoadCase, film: [Frame]) -> List<Int> {
  claim result.size == levels.size
  claim every frame in film {
    latest = case.arrivals[frame.at.arrival]
    total = bending_under(target.line, case.arrivals[..frame.at.arrival])
      + target.line.bending(latest.truck, latest.end, frame.at.front)
    target.sense.sign * total - levels[frame.stage] <= result[frame.stage]
  }

  standing = case.standing_bendings(target.line)
  var most = List.filled(levels.size, 0)
  for frame in film {
    moving = case.arrivals[frame.at.arrival]
    bending =
      standing[frame.at.arrival] + target.line.bending(moving.truck, moving.end, frame.at.front)
    most[frame.stage] = max(most[frame.stage], target.sense.sign * bending - levels[frame.stage])
  }

  most
}
