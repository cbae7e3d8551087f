// The changes to a project that take more than setting a field.
import unicode
import ./examples
import ./project { Axle, Block, Id, Lane, Metres, Project, Section, Truck, support_at }

fn unused_id(used: [Id]) -> Id {
  var id: Id = 1
  while used.has(id) { id += 1 }

  id
}

// A new span is like the last one.
pub fn add_span(edit project: Project) { project.spans.push(project.spans[project.spans.size - 1]) }

// The field sheet tells trucks apart by name alone, so capitals and spaces aren't enough.
pub fn reads_the_same(name: Str, other: Str) -> Bool { spoken(name) == spoken(other) }

fn spoken(name: Str) -> Text {
  var letters = ""
  for letter in unicode.name_key(name).chars { letters.add(unicode.trim("{letter}")) }

  letters
}

// A new truck is like the last one, since a test's trucks are mostly hired as a set.
pub fn add_truck(edit project: Project) {
  like = project.trucks.last() else examples.tipper(1, 68, 96)
  id = unused_id(project.trucks.map(truck => truck.id))
  var number = id
  while project.trucks.any(truck => reads_the_same(truck.name, "T{number}")) { number += 1 }

  project.trucks.push(Truck { ..like, id, name: "T{number}" })
}

pub fn add_axle(edit truck: Truck) {
  truck.rear_axles.push(Axle {
    spacing: 1.35,
    weight: truck.rear_axles.last()?.weight else truck.front_weight,
  })
}

// A new section goes at the first midspan or pier that has none, with 70% of its limit as a target.
pub fn add_section(edit project: Project) {
  id = unused_id(project.sections.map(section => section.id))
  var usual = List<Section>()
  for index, span in project.spans {
    start = support_at(project.spans, index)
    if index > 0 {
      target = max(span.hogging_limit * 7 / 10, 1)
      usual.push(Section {
        id,
        name: "Pier {index}",
        at: Metres.units(start),
        sense: :hogging,
        target,
      })
    }

    middle = Metres.units(start + span.length.units / 2)
    usual.push(Section {
      id,
      name: "Span {index + 1}",
      at: middle,
      target: max(span.sagging_limit * 7 / 10, 1),
    })
  }

  free = usual.first_where(each => not project.sections.any(section => section.at == each.at))
  project.sections.push(free
    else Section { id, name: "Section {id}", at: Metres.units(usual[0].at.units / 2) })
}

pub fn add_block(edit project: Project, from: Int, to: Int, lane: Lane?) {
  id = unused_id(project.blocks.map(block => block.id))
  project.blocks.push(Block { id, from: Metres.units(from), to: Metres.units(to), lane })
}

// Pins go with their truck or their target, so that a new one that gets the same id starts clean.
pub fn drop_stale_pins(edit project: Project) {
  trucks = project.trucks.map(truck => truck.id)
  targets =
    project.sections.filter(section => section.target is not none).map(section => section.id)
  project.pins.retain(pin => trucks.has(pin.truck) and targets.has(pin.section))
}
