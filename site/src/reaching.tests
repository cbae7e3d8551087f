// The stage that's named as reaching a target, as the engineer sees it.
import test_tabs { BrowserTab, css }
import ./model/fixtures { pin }
import ./model/project { Pin, Project, Section }
import ./testing/page { csv_rows, open_project, predictions, verdicts }
import ./testing/projects { one_roller }

with test_tabs

// Each target is given by its percentage and its verdict.
fn expect_achieved(tab: BrowserTab, targets: [(Str, Str)]) {
  expect verdicts(tab).chunks(2).map(card => (card[0][..], card[1][..])) == targets
  expected = targets.map(((percent, verdict)) => "{percent}. {verdict}")
  tab.click("Field sheet")
  expect tab.texts(css("table[aria-label^=Sections] td:last-child")) == expected
  expect csv_rows(tab).filter_map(row => row.last()).filter(cell => cell.contains("at stage"))
    == expected
}

test "a target is reached at the first reading that has all of it, and its card shows the best" {
  tab = open_project(one_roller(target: 200))
  expect predictions(tab) == List.filled_by(10, stage => "{50 * (stage + 1)}")
  expect tab.texts(css(".amount")) == ["500 of 200 kN·m sagging"]
  tab.click("Stage 1.1")
  tab.click("S1: 250% of its target")
  expect tab.texts(css(".moment")) == ["Stage 1.10: hold for readings"]
  expect_achieved(tab, [("250%", "Reached at stage 1.4, best at stage 1.10")])
}

test "that reading may be in another target's case, and exactly the target counts" {
  (target, percent, verdict) = each(
    (250, "150%", "Reached at stage 1.1, best at stage 2.1"),
    (251, "149%", "Reached at stage 2.1"),
    (376, "99%", "Not reached: best at stage 2.1"),
  )
  tab = open_project(Project {
    ..one_roller(stage_rise: 200),
    sections: one_roller().sections + [Section { id: 2, name: "S2", at: 5, target }],
    pins: [pin(1, 10), Pin { ..pin(1, 5), section: 2 }],
  })

  expect_achieved(tab, [("100%", "Reached at stage 1.1"), (percent, verdict)])
}
