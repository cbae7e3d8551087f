import test_tabs { css }
import ../model/project { Project }
import ../testing/page { enter, final_places, open_project, saved_project }
import ../testing/projects { full_span, pinned_span, with_halts }

with test_tabs

test "the table lists the trucks in the order that they drive on" {
  tab = open_project(Project { ..pinned_span(), stage_rise: 80 })
  expect tab.texts(css(".order tbody td:nth-child(-n + 2)"))
    == ["1.1", "T1", "1.1", "T2", "1.2", "T3"]
  expect final_places(tab) == ["14.00", "8.00", "4.00"]
}

test "a halt has a row with its axles and no field, and each reading has its rise" {
  tab = open_project(with_halts())
  expect tab.texts(css(".order tr:has(.halt) td")).chunks(8).map(row => row.join("|")) == [
    "1.1|T1|The left|1|3.33|-0.67|9% at Middle|Halt",
    "1.2|T1|The left|1|8.00|4.00|32% at Middle|Halt",
    "1.3|T2|The right|2|17.00|21.00|28% at Middle|Halt",
  ]
  expect tab.count(css(".order tr:has(.halt) :is(input, select, button)")) == 0
  expect tab.texts(css(".order tr:has(input) td:is(:nth-child(1), :nth-child(6), :nth-child(7))"))
    == ["1.3", "8.00", "", "1.4", "13.00", "50% at Middle"]
}

test "typing a position pins the truck there, and the others make up the target" {
  tab = open_project(full_span())
  enter(tab, "Front axle of T2", "6.4")
  expect saved_project(tab).pins.map(each => (each.truck, each.front)) == [(2, 6.4)]
  expect tab.count(css(".truck[aria-label^=T2][aria-label$='at 6.40 m']")) == 1
  expect tab.texts(css(".percent")) == ["100%"]
  expect tab.texts(css(".order [aria-pressed=true]")) == ["Pinned"]
  tab.click("Pin T2")
  expect saved_project(tab).pins.is_empty()
}
