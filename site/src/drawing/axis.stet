// The vertical axis of a bending diagram. Sagging is drawn downward, on the side of
// the beam that's in tension.
import ../model/project { Project, Sense }
import ../model/review { StageReview }
import ../model/site { per_kilo }

// `hogging` and `sagging` are how much bending there's room for above and below the beam, in N·m.
pub data Axis { height: F64, hogging: Int, sagging: Int }

// The axis fits every stage of the plan, so that it stays still as they're compared.
pub fn Axis.new(height: F64, project: Project, stages: [StageReview]) -> Axis {
  (hogging, sagging) = (needed(project, stages, :hogging), needed(project, stages, :sagging))
  most = max(hogging, sagging)
  hogging_limit = (project.spans.map(span => span.hogging_limit).max() else 0) * per_kilo
  sagging_limit = (project.spans.map(span => span.sagging_limit).max() else 0) * per_kilo
  Axis {
    height,
    hogging: room(hogging, hogging_limit, most),
    sagging: room(sagging, sagging_limit, most),
  }
}

fn needed(project: Project, stages: [StageReview], sense: Sense) -> Int {
  var most = 0
  for section in project.sections {
    if section.sense == sense { most = max(most, (section.target else 0) * per_kilo) }
  }

  for stage in stages {
    for swing in stage.swings {
      most = max(most, if sense is :sagging { swing.highest } else { -swing.lowest })
    }
  }

  most
}

// A limit that's far beyond the bending is left out of sight, since it would flatten the curve.
fn room(bending: Int, limit: Int, most: Int) -> Int {
  shown = if most == 0 or limit <= 2 * most { max(bending, limit) } else { bending }
  max(shown, most / 8) + max(shown, most) / 6
}

pub fn Axis.y(self, bending: Int) -> F64 {
  @height * F64(bending + @hogging) / F64(@hogging + @sagging)
}

// Round values to rule lines at, in N·m.
pub fn Axis.ticks(self) -> List<Int> {
  var step = per_kilo
  while (@hogging + @sagging) / step > 7 {
    step = if "{step}".starts_with("2") { step * 5 / 2 } else { step * 2 }
  }

  first = -(@hogging * 9 / 10 / step)
  List.filled_by(@sagging * 9 / 10 / step - first + 1, index => (first + index) * step)
}
