// How figures and places are put into words, on the screen and on the field sheet.
import ../model/outcome { Outcome }
import ../model/placement { Placement }
import ../model/plan { LoadCase }
import ../model/project { Id, Metres, Project, Section }
import ../model/review { Usage }
import ../model/rise { Rise }
import ../model/rules { Refusal }
import ../model/site { check_at, per_kilo }
import ../search/pins { BrokenPin }

// Whole kN·m, rounded toward zero so that a near miss never reads as its target.
pub fn kilo(bending: Int) -> Text { (bending / per_kilo).with_commas().replace("-", "−") }

pub fn metres(centimetres: Int) -> Text { "{Metres.units(centimetres)} m" }

// Sections are lettered in the order that they're listed.
pub fn letter(index: Size) -> Text { "{Char(u8(65 + index))}" }

pub fn stage_number(case: Size, stage: Size) -> Text { "{case + 1}.{stage + 1}" }

pub fn placement(parked: Placement) -> Text {
  "{parked.truck.name} in lane {parked.lane + 1} from the {parked.end.name}, front axle at {metres(parked.front)}"
}

pub fn truck_names(trucks: [Placement]) -> Text {
  trucks.map(parked => parked.truck.name).join(", ")
}

pub fn usage(share: Usage) -> Text {
  "{share.percent()}% of the {share.sense.name} limit at {metres(share.at)}"
}

pub fn rise(project: Project, steepest: Rise?) -> Text {
  steepest.map(most => "{most.percent()}% at {section_name(project, most.section)}") else "0%"
}

pub fn verdict(section: Section, outcome: Outcome, deck_length: Int) -> Text {
  if section.at.units > deck_length { return "Not reached: it's off the deck" }
  best = outcome.best else return "Not reached"
  stage = stage_number(best.case, best.stage)
  first = outcome.reached_at else return "Not reached: best at stage {stage}"
  later = if best == first { "" } else { ", best at stage {stage}" }
  "Reached at stage {stage_number(first.case, first.stage)}{later}"
}

pub fn section_name(project: Project, id: Id) -> Text {
  project.sections.first_where(section => section.id == id)?.name else "a removed section"
}

pub fn case_title(project: Project, case: LoadCase) -> Text {
  project.sections
    .filter(section => case.section_ids.has(section.id))
    .map(section => section.name)
    .join(" + ")
}

// What's wrong with a section as it's entered, which no search could get round.
pub fn section_problem(project: Project, section: Section) -> Text? {
  if section.at.units > project.length() {
    return "This is off the deck, which ends at {metres(project.length())}."
  }

  target = try section.target
  limit = check_at(project, section.at.units).limit(section.sense)
  if target * per_kilo <= limit { return none }
  "This target is above the {section.sense.name} limit here, which is {kilo(limit)} kN·m."
}

pub fn broken_pin(project: Project, broken: BrokenPin) -> Text {
  pin = broken.pin
  truck = project.trucks.first_where(each => each.id == pin.truck)?.name else "A truck"
  mark = project.marks.nearest(pin.front.units, pin.end)
  rounded = if mark == pin.front.units { "" } else { " (the mark at {metres(mark)})" }
  place = "{pin.front} m{rounded} in lane {pin.lane + 1}"
  "The pin for {truck} at {place}, for {section_name(project, pin.section)}, isn't used: {refusal(broken.reason)}."
}

fn refusal(reason: Refusal) -> Text {
  match reason {
    :not_in_fleet => "there's no such truck"
    :no_such_lane => "there's no such lane"
    :end_closed => "trucks can't drive on from that end"
    :off_deck => "that's off the deck"
    :between_marks => "that's between two chalk marks"
    :blocked => "a blocked area is in the way"
    :already_on => "that truck is pinned twice"
    :too_close(other) => "it's too close to {other}, or can't get past it"
    :overload(at, sense) =>
      "parking or driving there would exceed the {sense.name} limit at {metres(at)}"
  }
}

expect kilo(2_399_999) == "2,399" and kilo(-1_500_000) == "−1,500" and kilo(-400) == "0"
