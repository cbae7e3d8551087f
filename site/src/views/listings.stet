// The plan's figures as rows of text, which the screen, the field sheet and its CSV file all share.
import ../model/beam { Influence }
import ../model/placement { bending_under }
import ../model/plan { LoadCase }
import ../model/project { Project }
import ../model/review { StageReview, Usage }
import ../model/rise { Rise }
import ../model/site { per_kilo }
import ./text_table { Heading, Listing }
import ./wording

// The pixels that are left for a section's name, which may wrap.
const name_width = 90

pub fn words(label: Str) -> Heading { Heading { label } }

pub fn number(label: Str) -> Heading { Heading { label, is_number: true } }

// `prefix` goes before each stage's number.
pub fn predictions(project: Project, index: Size, case: LoadCase, prefix: Str = "") -> Listing {
  stages = List.filled_by(case.readings.size, stage => stage)
  var rows = List<List<Text>>()
  for at, section in project.sections {
    line = Influence(project.spans, section.at.units)
    target = section.target.map(size => wording.kilo(section.sense.sign * size * per_kilo)) else ""
    figures = stages.map(stage => wording.kilo(bending_under(line, case.stage(stage))))
    rows.push(["{wording.letter(at)}: {section.name}", target] + figures)
  }

  Listing {
    title: "Predicted bending in case {index + 1} (kN·m)",
    headings: [words("Section"), number("Target")]
      + stages.map(stage => number("{prefix}{wording.stage_number(index, stage)}")),
    rows,
  }
}

// Divides predictions among as many tables as it takes to fit this many pixels. Each has the
// section and the target, and some of the stages.
pub fn in_parts(whole: Listing, width: Int) -> List<Listing> {
  longest = whole.rows.flat_map(row => row[1..].map(cell => cell.char_count())).max() else 0
  column_width = 8 * max(longest, 5) + 14
  room = max((width - name_width) / column_width - 1, 1)
  stages = whole.headings.size - 2
  each = stages.ceil_div(stages.ceil_div(room))
  List.filled_by(stages.ceil_div(each), part => {
    (from, to) = (2 + part * each, 2 + min((part + 1) * each, stages))
    Listing {
      title: if part == 0 {
        whole.title
      } else {
        "{whole.title}, from stage {whole.headings[from].label}"
      },
      headings: whole.headings[..2] + whole.headings[from..to],
      rows: whole.rows.map(row => row[..2] + row[from..to]),
    }
  })
}

// What the engineer might not expect of a case, though it keeps every rule.
pub fn cautions(project: Project, index: Size, stages: [StageReview]) -> List<Text> {
  claim every stage, review in stages {
    if review.rise is some(rise) and rise.percent() > project.stage_rise {
      result.has(steep_caution(project, index, stage, rise))
    }
  }

  claim every stage, review in stages {
    if review.peak_over_limit is some(peak) { result.has(peak_caution(index, stage, peak)) }
  }

  var found = List<Text>()
  for stage, review in stages {
    if review.rise is some(rise) and rise.percent() > project.stage_rise {
      found.push(steep_caution(project, index, stage, rise))
    }

    if review.peak_over_limit is some(peak) { found.push(peak_caution(index, stage, peak)) }
  }

  found
}

fn peak_caution(index: Size, stage: Size, peak: Usage) -> Text {
  "Stage {wording.stage_number(index, stage)} reaches {wording.usage(peak)}, which is between checked sections. Add a section there, or lower the span's limit."
}

fn steep_caution(project: Project, index: Size, stage: Size, rise: Rise) -> Text {
  "Stage {wording.stage_number(index, stage)} rises by {wording.rise(project, rise)}, which is more than the {project.stage_rise}% that you prefer."
}
