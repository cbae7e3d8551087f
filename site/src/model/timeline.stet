// A load case as a film, whose frames are the positions at which the limits are checked.
import ./placement { front_after }
import ./plan { LoadCase, Position }
import ./sampling
import ./site { Site }

pub data Frame { at: Position, stage: Size, is_reading: Bool }

pub fn frames(site: Site, case: LoadCase) -> List<Frame> {
  var film = List<Frame>()
  for arrival in 0..case.arrivals.size {
    for at in drive(site, case, arrival) {
      stage = case.stage_of(at)
      film.push(Frame { at, stage, is_reading: case.readings[stage] == at })
    }
  }

  film
}

// A truck's sampled positions, halts and final place, in the order that it comes to them.
fn drive(site: Site, case: LoadCase, arrival: Size) -> List<Position> {
  (next, length) = (case.arrivals[arrival], site.project.length())
  sampled = sampling.travels(site, next.truck, next.end, next.travel(length))
    .map(travel => Position { arrival, front: front_after(next.end, travel, length) })
  between = case.halts(arrival).filter(halt => not sampled.has(halt))
  (sampled + between + [case.final_place(arrival)]).sorted_by(at => next.end.direction * at.front)
}
