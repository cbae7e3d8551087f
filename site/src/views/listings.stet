// The plan's figures as rows of text, which the screen, the field sheet and its CSV file all share.
import ../model/beam { Influence }
import ../model/placement { bending_under }
import ../model/plan { LoadCase }
import ../model/project { Project }
import ../model/review { StageReview }
import ../model/site { per_kilo }
import ./text_table { Heading, Listing }
import ./wording

pub fn words(label: Str) -> Heading { Heading { label } }

pub fn number(label: Str) -> Heading { Heading { label, is_number: true } }

// `prefix` goes before each stage's number.
pub fn predictions(project: Project, index: Size, case: LoadCase, prefix: Str = "") -> Listing {
  stages = List.filled_by(case.readings.size, stage => stage)
  var rows = List<List<Text>>()
  for at, section in project.sections {
    line = Influence(project.spans, section.at.units)
    target = section.target.map(size => wording.kilo(section.sense.sign * size * per_kilo)) else ""
    figures = stages.map(stage => wording.kilo(bending_under(line, case.stage(stage))))
    rows.push(["{wording.letter(at)}: {section.name}", target] + figures)
  }

  Listing {
    title: "Predicted bending in case {index + 1} (kN·m)",
    headings: [words("Section"), number("Target")]
      + stages.map(stage => number("{prefix}{wording.stage_number(index, stage)}")),
    rows,
  }
}

// What the engineer might not expect of a case, though it keeps every rule.
pub fn cautions(project: Project, index: Size, stages: [StageReview]) -> List<Text> {
  var found = List<Text>()
  for stage, review in stages {
    name = "Stage {wording.stage_number(index, stage)}"
    if review.rise is some(rise) and rise.percent() > project.stage_rise {
      found.push(
        "{name} rises by {wording.rise(project, rise)}, which is more than the {project.stage_rise}% that you prefer."
      )
    }

    if review.unchecked is some(peak) {
      found.push(
        "{name} reaches {wording.usage(peak)}, which is between checked sections. Add a section there, or lower the span's limit."
      )
    }
  }

  found
}
