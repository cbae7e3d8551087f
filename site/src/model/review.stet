// What each stage of a load case does to the deck, for the drawing and the field sheet.
import ./placement { bending_under }
import ./plan { LoadCase }
import ./project { Sense }
import ./site { Check, Site }
import ./timeline { Frame }

// The extremes of bending at a check while a stage's trucks drive on and park, in N·m.
pub data Swing { at: Int, lowest: Int, highest: Int }

// How much of a limit is used. It's rounded up, so that the margin is never overstated.
pub data Usage { at: Int, sense: Sense, percent: Int }

pub data StageReview { swings: List<Swing>, tightest: Usage }

pub fn Usage.new(check: Check, bending: Int) -> Usage {
  sense = if bending < 0 { Sense.hogging } else { Sense.sagging }
  Usage { at: check.at(), sense, percent: (bending.abs() * 100).ceil_div(check.limit(sense)) }
}

pub fn review_stages(site: Site, case: LoadCase) -> List<StageReview> {
  film = timeline.frames(site.project, case)
  List.filled_by(case.stage_sizes.size, stage => {
    review(site, case, film.filter(frame => frame.stage == stage))
  })
}

fn review(site: Site, case: LoadCase, film: [Frame]) -> StageReview {
  swings = site.checks.map(check => swing(check, case, film))
  var tightest = Usage(site.checks[0], 0), most = 0.0
  for index, check in site.checks {
    for bending in [swings[index].lowest, swings[index].highest] {
      usage = Usage(check, bending)
      share = F64(bending.abs()) / F64(check.limit(usage.sense))
      if share > most { (tightest, most) = (usage, share) }
    }
  }

  StageReview { swings, tightest }
}

fn swing(check: Check, case: LoadCase, film: [Frame]) -> Swing {
  standing =
    List.filled_by(case.arrivals.size, count => bending_under(check.line, case.arrivals[..count]))
  var lowest = standing[film[0].arrival], highest = standing[film[0].arrival]
  for frame in film {
    moving = case.arrivals[frame.arrival]
    bending = standing[frame.arrival] + check.line.bending(moving.truck, moving.end, frame.front)
    (lowest, highest) = (min(lowest, bending), max(highest, bending))
  }

  Swing { at: check.at(), lowest, highest }
}
