// How far each stage takes the targets' sections above the most that has been read there before.
import ./outcome { Target }
import ./placement { bending_under }
import ./plan { LoadCase }
import ./project { Bending, Id, Project }
import ./site { per_kilo }
import ./timeline { Frame }

// `bending` is how far the section goes above its level read, in N·m.
pub data Rise { section: Id, bending: Int, target: Bending }

// It's rounded up, so it's over the preferred rise just when the stage is steep.
pub fn Rise.percent(self) -> Int {
  claim (result - 1) * @target * 10 < @bending <= result * @target * 10

  (@bending * 100).ceil_div(@target * per_kilo)
}

// Rises that are shown as the same percentage are told apart by their millionths.
fn Rise.is_steeper_than(self, other: Rise) -> Bool {
  (@percent(), @bending * per_kilo / @target)
    > (other.percent(), other.bending * per_kilo / other.target)
}

// The steepest rise in each of a case's stages, or none if it takes no section above its level
// read. `earlier` are the cases before it, and `film` has its frames.
pub fn steepest(
  project: Project,
  earlier: [LoadCase],
  case: LoadCase,
  film: [Frame],
) -> List<Rise?> {
  var found: List<Rise?> = List.filled(case.readings.size, none)
  for section in project.sections {
    target = Target.for_section(project.spans, section) else continue
    for stage, bending in climbs(target, levels_read(target, earlier, case), case, film) {
      rise = Rise { section: section.id, bending, target: target.bending }
      if found[stage].map(other => rise.is_steeper_than(other)) else (bending > 0) {
        found[stage] = rise
      }
    }
  }

  found
}

// A section's level read as each of a case's stages begins.
fn levels_read(target: Target, earlier: [LoadCase], case: LoadCase) -> List<Int> {
  var levels = List<Int>(), level = target.outcome(earlier).bending
  for stage in 0..case.readings.size {
    levels.push(level)
    level = max(level, target.bending_at(case, stage))
  }

  levels
}

// How far each stage goes above its level, or 0.
fn climbs(target: Target, levels: [Int], case: LoadCase, film: [Frame]) -> List<Int> {
  standing =
    List.filled_by(case.arrivals.size, count => bending_under(target.line, case.arrivals[..count]))
  var most = List.filled(levels.size, 0)
  for frame in film {
    moving = case.arrivals[frame.at.arrival]
    bending =
      standing[frame.at.arrival] + target.line.bending(moving.truck, moving.end, frame.at.front)
    most[frame.stage] = max(most[frame.stage], target.sense.sign * bending - levels[frame.stage])
  }

  most
}
