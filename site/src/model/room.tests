import random
import ./audit
import ./drawn
import ./fixtures { from_left, from_right, span, van }
import ./pinning { at_mark }

test "a spare truck goes on a mark" {
  site = Site(Project { name: "Test", spans: [span(20)], trucks: [van(1)], marks: :every_metre })
  expect free_place(site, [], van(1), 1060) == from_left(van(1), 1100)
}

test "a spare truck goes in the nearest free place, if there is one" {
  site = Site(Project { name: "Test", spans: [span(20)], lanes: 1, trucks: [van(1), van(2)] })
  expect free_place(site, [from_left(van(1), 1000)], van(2), 1000) == from_right(van(2), 1300)
  expect free_place(
    Site(Project { ..site.project, gap: 50 }),
    [from_left(van(1), 1000)],
    van(2),
    1000,
  ) is none
}

// Every centimetre from well before the deck to well beyond it, in the order that ties go.
fn places_with_room(project: Project, others: [Placement], truck: Truck) -> List<Placement> {
  var found = List<Placement>()
  for front in -3500..project.length() + 3500 {
    for lane in 0..project.lanes {
      for end in [End.left, End.right] {
        place = Placement { truck, lane, end, front }
        if audit.has_room(project, others, place) { found.push(place) }
      }
    }
  }

  found
}

test "a spare truck takes the nearest of all the places that the audit finds room in" {
  set_time_limit(2m)
  var rng = random.new(1), refused = 0, overhanging = 0
  for _ in 0..150 {
    var project = drawn.project(edit rng, has_marks: rng.chance(0.5))
    project.spans.truncate(rng.between(1, 2))
    project.lanes = rng.between(1, 2)
    var others = List<Placement>()
    for _ in 0..20 {
      other = drawn.placement(project, edit rng)
      parked = at_mark(other, project.marks)
      is_new = other.truck.id != 0 and others.all(each => each.truck.id != other.truck.id)
      if is_new and audit.has_room(project, others, parked) { others.push(parked) }
    }

    (spare, at) = (project.trucks[0], rng.below(project.length()))
    nearest = places_with_room(project, others, spare).min_by(place => (place.front - at).abs())
    expect free_place(Site(project), others, spare, at) == nearest
    match nearest {
      some(place) => if not 0 < place.front < project.length() { overhanging += 1 }
      none => refused += 1
    }
  }

  expect refused >= 5 and overhanging >= 5
}

test "of two places that are as near, a spare truck takes the left, then the first lane and end" {
  bridge = Project { name: "Test", spans: [span(20)], trucks: [van(1)], marks: :every_50_cm }
  expect free_place(Site(bridge), [], van(1), 1025) == from_left(van(1), 1000)
  blocks: List<project.Block> = [project.Block { id: 1, from: 7, to: 8, lane: 0 }]
  expect free_place(Site(Project { ..bridge, blocks }), [], van(1), 1025)
    == from_right(van(1), 1000)
}
