// A load case as a film, whose frames are the positions at which the limits are checked.
import ./placement { front_after, travel_to }
import ./plan { LoadCase, Position }
import ./sampling
import ./site { Site }
import ./steepness { is_checked_in_stage, is_standing_or_sampled }

pub data Frame { at: Position, stage: Size, is_reading: Bool }

pub fn frames(site: Site, case: LoadCase) -> List<Frame> {
  claim if case.is_staged() {
    every stage in 0..case.readings.size {
      every at: Position {
        if is_checked_in_stage(site, case, stage, at) {
          any frame in result { frame.at == at and frame.stage == stage }
        }
      }
    }
  }

  var positions = List<Position>()
  for arrival in 0..case.arrivals.size {
    invariant every at: Position {
      if at.arrival < arrival and is_standing_or_sampled(site, case, at) { positions.has(at) }
    }

    positions += drive(site, case, arrival)
  }

  positions.map(at => {
    stage = case.stage_of(at)
    Frame { at, stage, is_reading: case.readings[stage] == at }
  })
}

// A truck's sampled positions, halts and final place, in the order that it comes to them.
fn drive(site: Site, case: LoadCase, arrival: Size) -> List<Position> {
  claim every at: Position {
    if at.arrival == arrival and is_standing_or_sampled(site, case, at) { result.has(at) }
  }

  (next, length) = (case.arrivals[arrival], site.project.length())
  travels = sampling.travels(site, next.truck, next.end, next.travel(length))
  sampled =
    travels.map(travel => Position { arrival, front: front_after(next.end, travel, length) })
  prove every at: Position {
    travel = travel_to(next.end, at.front, length)
    if at.arrival == arrival and travels.has(travel) { sampled.has(at) }
  }

  between = case.halts(arrival).filter(halt => not sampled.has(halt))
  (sampled + between + [case.final_place(arrival)]).sorted_by(at => next.end.direction * at.front)
}
