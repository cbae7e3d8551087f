// The field sheet's tables and sentences.
import csv
import ../model/outcome { Target }
import ../model/plan { LoadCase }
import ../model/project { Block, Metres, Project }
import ../model/review { StageReview }
import ../model/site { check_at }
import ../views/listings { number, words }
import ../views/text_table { Listing }
import ../views/wording

pub fn sections(project: Project, cases: [LoadCase]) -> Listing {
  Listing {
    title: "Sections and targets",
    headings: [
      words("Section"),
      number("From left (m)"),
      number("Sagging limit (kN·m)"),
      number("Hogging limit (kN·m)"),
      words("Target (kN·m)"),
      words("Achieved"),
    ],
    rows: List.filled_by(project.sections.size, index => section_row(project, cases, index)),
  }
}

fn section_row(project: Project, cases: [LoadCase], index: Size) -> List<Text> {
  section = project.sections[index]
  check = check_at(project, section.at.units)
  limits = [check.sagging_limit, check.hogging_limit].map(limit => {
    if section.at.units > project.length() { "" } else { wording.kilo(limit) }
  })

  row = ["{wording.letter(index)}: {section.name}", "{section.at}"] + limits
  target = Target.for_section(project.spans, section) else return row + ["None", ""]
  outcome = target.outcome(cases)
  row + [
    "{target.bending.with_commas()} {section.sense.name}",
    "{outcome.percent}%. {wording.verdict(section, outcome, project.length())}",
  ]
}

pub fn trucks(project: Project) -> Listing {
  Listing {
    title: "Trucks",
    headings: [
      words("Truck"),
      number("Gross (kN)"),
      words("Axles, front first (kN)"),
      words("Spacings (m)"),
      number("Front overhang (m)"),
      number("Rear overhang (m)"),
    ],
    rows: project.trucks.map(truck => [
      "{truck.name}",
      "{truck.weight()}",
      (["{truck.front_weight}"] + truck.rear_axles.map(axle => "{axle.weight}")).join(" · "),
      truck.rear_axles.map(axle => "{axle.spacing}").join(" · "),
      "{truck.front_overhang}",
      "{truck.rear_overhang}",
    ]),
  }
}

// `prefix` goes before each stage's number.
pub fn moves(
  project: Project,
  index: Size,
  case: LoadCase,
  stages: [StageReview],
  prefix: Str = "",
) -> Listing {
  var rows: List<List<Text>> = [empty_deck("Start", "Take a zero reading")]
  for at in case.stops() {
    (stage, standing) = (case.stage_of(at), case.latest(at))
    review = stages[stage]
    place: List<Text> = [
      "{prefix}{wording.stage_number(index, stage)}",
      "{standing.truck.name}",
      standing.end.name,
      "{standing.lane + 1}",
      "{Metres.units(standing.front)}",
      "{Metres.units(standing.last_axle())}",
    ]
    then: List<Text> = if case.readings[stage] == at {
      [
        if case.is_final(at) { "Take readings" } else { "Halt for readings" },
        wording.rise(project, review.rise),
        wording.usage(review.tightest),
      ]
    } else {
      ["Next truck", "", ""]
    }

    rows.push(place + then)
  }

  order_out = wording.truck_names(case.arrivals.reversed())
  rows.push(empty_deck("End", "Back out {order_out}, and read the empty deck"))
  Listing {
    title: "Loading order for case {index + 1}",
    headings: [
      words("Stage"),
      words("Truck"),
      words("From"),
      words("Lane"),
      number("Front axle (m)"),
      number("Last axle (m)"),
      words("Then"),
      words("Steepest rise"),
      words("Nearest to a limit in this stage"),
    ],
    rows,
  }
}

// A row of the loading order that isn't a stage.
fn empty_deck(when: Str, then: Str) -> List<Text> { [when, "", "", "", "", "", then, "", ""] }

// What the plan rests on, and what the crew has to keep to.
pub fn assumptions(project: Project) -> List<Text> {
  var lines: List<Text> = [
    "Positions are from the left abutment. Sagging is positive, and all bending is what the trucks add.",
    "Each case starts from an empty deck. Trucks drive on forward, one at a time, and back out in the reverse order.",
    "After a halt for readings, a truck goes on forward in its lane. The next starts once it's in its final place.",
    "A stage's rise is how far it takes a section above its highest earlier reading, in any case, as a share of its target.",
    "Keep at least {project.gap} m between the bodies of trucks in a lane, parked and on the way.",
    "Limits were checked at each section and tenth point, every {project.sample_step} m of each drive and whenever an axle stands on any of those places.",
  ]
  if project.marks is not :off {
    lines.insert(
      1,
      "Front axles stop on marks every {wording.metres(project.marks.spacing)} from the left abutment.",
    )
  }

  for index, span in project.spans {
    limits = "{span.sagging_limit.with_commas()} kN·m sagging and {span.hogging_limit.with_commas()} hogging"
    lines.push(
      "Span {index + 1} is {span.length} m, with a relative stiffness of {span.stiffness} and limits of {limits}."
    )
  }

  lines + project.blocks.map(describe_block)
}

fn describe_block(block: Block) -> Text {
  rule = if block.can_cross { "No parking" } else { "No parking or driving" }
  lanes = block.lane.map(lane => "lane {lane + 1}") else "any lane"
  "{rule} from {wording.metres(block.low())} to {wording.metres(block.high())} in {lanes}."
}

// A spreadsheet only reads a number that has no commas and a plain minus sign.
pub fn to_csv(title: Str, listings: [Listing], notes: [Text]) -> Text {
  var writer = csv.Writer.for_people(',')
  writer.write_row([title])
  for listing in listings {
    writer.write_row([""])
    writer.write_row([listing.title])
    writer.write_row(listing.headings.map(heading => heading.label))
    for row in listing.rows {
      for index, cell in row {
        writer.write_cell(
          if listing.headings[index].is_number {
            cell.replace(",", "").replace("−", "-")
          } else {
            cell
          }
        )
      }

      writer.end_row()
    }
  }

  writer.write_row([""])
  for note in notes { writer.write_row([note]) }

  "\u{feff}{writer.take_text()}"
}
