// A load case as a film, whose frames are the positions at which the limits are checked.
import ./placement { Front, Placement, front_after }
import ./plan { LoadCase }
import ./project { Id }
import ./sampling
import ./site { Site }

// One moment: the truck with this place in the order has its front axle at `front`, and those
// before it have parked. At a reading, it has parked too and is the last of its stage.
pub data Frame { arrival: Size, front: Front, stage: Size, is_reading: Bool }

pub fn frames(site: Site, case: LoadCase) -> List<Frame> {
  length = site.project.length()
  var film = List<Frame>()
  for arrival, next in case.arrivals {
    stage = case.stage_of(arrival)
    for travel in sampling.travels(site, next.truck, next.end, next.travel(length)) {
      film.push(Frame {
        arrival,
        front: front_after(next.end, travel, length),
        stage,
        is_reading: false,
      })
    }

    film.push(Frame {
      arrival,
      front: next.front,
      stage,
      is_reading: case.stage_sizes.has(arrival + 1),
    })
  }

  film
}

// The trucks that are on the deck, with the moving one last.
pub fn Frame.trucks(self, case: LoadCase) -> List<Placement> {
  case.arrivals[..@arrival] + [Placement { ..case.arrivals[@arrival], front: @front }]
}

pub fn Frame.moving_truck(self, case: LoadCase) -> Id? {
  latest = case.arrivals[@arrival]
  if latest.front == @front { none } else { latest.truck.id }
}
