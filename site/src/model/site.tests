import ./fixtures { span }

fn two_spans(sections: List<Section>) -> Project {
  left = Span { length: 10, sagging_limit: 900, hogging_limit: 400 }
  right = Span { length: 20, sagging_limit: 700, hogging_limit: 600 }
  Project { name: "Test", spans: [left, right], sections }
}

fn limits_at(project: Project, at: Int) -> (Int, Int) {
  check = Site(project).checks.first_where(check => check.at() == at) else panic("not checked")
  (check.sagging_limit, check.hogging_limit)
}

test "the tenth points and the sections are checked, once each and in order" {
  sections: List<Section> = [
    Section { id: 1, name: "A", at: 2.5 },
    Section { id: 2, name: "B", at: 5 },
  ]
  site = Site(Project { name: "Test", spans: [span(10)], sections })
  expect site.checks.map(check => check.at())
    == [0, 100, 200, 250, 300, 400, 500, 600, 700, 800, 900, 1000]
}

test "a pier has the tighter of its two spans' limits" {
  expect limits_at(two_spans([]), 500) == (900_000, 400_000)
  expect limits_at(two_spans([]), 1000) == (700_000, 400_000)
  expect limits_at(two_spans([]), 2000) == (700_000, 600_000)
}

test "a section's own limit can tighten its span's, but not loosen it" {
  section = Section { id: 1, name: "A", at: 4.2, sagging_limit: 300, hogging_limit: 5000 }
  expect limits_at(two_spans([section]), 420) == (300_000, 400_000)
}
