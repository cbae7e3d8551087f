import ../model/fixtures { span, tipper }
import ../model/marks { Marks }
import ../model/project { Project, Span }
import ../testing/catalogs { catalog_for }

fn one_tipper_on(spans: List<Span>, marks: Marks) -> Catalog {
  catalog_for(Project { name: "Test", spans, trucks: [tipper(1)], marks, sample_step: 5 })
}

test "a route has every mark at which its truck is on the deck" {
  routes = one_tipper_on([span(20.3)], :every_metre).routes
  expect routes[0].berths.map(berth => berth.front)
    == List.filled_by(25, index => 100 + 100 * index)
  expect routes[1].berths.map(berth => berth.front)
    == List.filled_by(26, index => 2000 - 100 * index)
}

test "on the shortest deck and a long one, each berth is on a mark and is found again from its truck's middle" {
  spans = each(List.filled(1, span(2.01)), List.filled(3, span(149.37)))
  catalog = one_tipper_on(spans, each(Marks.all))
  for route, way in catalog.routes {
    for berth in 0..way.berths.size {
      choice = catalog.choose(route, berth, 0)
      parked = catalog.placement(choice)
      expect parked.front % catalog.site.project.marks.spacing == 0
      expect parked.is_on_deck(catalog.site.project.length())
      expect catalog.choose_near(route, choice.footprint.middle(), 0) == choice
    }
  }
}
